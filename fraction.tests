expect "{Fraction.of(6, 27)}" == "2/9"
expect "{Fraction.of(4, 4)} {Fraction.of(0, 7)}" == "1 0"
expect Fraction.of(3, 3) == Fraction.one() and Fraction.of(0, 3) == Fraction.zero()

test "a sum prints in lowest terms, in either order" {
  (left, right, sum) = each(
    (Fraction.of(1, 6), Fraction.of(1, 10), "4/15"),
    (Fraction.of(1, 6), Fraction.of(1, 3), "1/2"),
    (Fraction.of(2, 9), Fraction.of(1, 4), "17/36"),
    (Fraction.of(5, 12), Fraction.of(7, 12), "1"),
    (Fraction.zero(), Fraction.of(2, 9), "2/9"),
    (Fraction.zero(), Fraction.zero(), "0"),
  )

  expect "{left.add(right)}" == sum and "{right.add(left)}" == sum
}

type Top = Int where 0 <= it <= 1000
type Bottom = Int where 1 <= it <= 1000

fn is_in_lowest_terms(fraction: Fraction) -> Bool {
  fraction.numerator.gcd(fraction.denominator).to_u64() == 1
}

test "arithmetic agrees with Ints, in lowest terms" (a: Top, b: Bottom, c: Top, d: Bottom) {
  left = Fraction.of(a, b)
  right = Fraction.of(c, d)
  expect left.add(right) == Fraction.of(a * d + c * b, b * d)
  expect left.mul(right) == Fraction.of(a * c, b * d)
  expect left.compare(right) == (a * d - c * b).sign()
  expect [left, left.add(right), left.mul(right)].all(is_in_lowest_terms)
}

test "a fraction stays exact far beyond 64 bits" {
  var rest = Fraction.one(), total = Fraction.zero()
  for _ in 0..100 {
    total = total.add(rest.mul(Fraction.of(1, 3)))
    rest = rest.mul(Fraction.of(2, 3))
  }

  expect rest.numerator == Nat.from_u64(2).pow(100) and rest.denominator == Nat.from_u64(3).pow(100)
  expect total.add(rest) == Fraction.one()
  expect total.compare(Fraction.one()) == -1
}

// Each pair is a top and a bottom of up to 63 bits, so a product can have hundreds.
type Factor = Int where it >= 1
type Factors = List<(Factor, Factor)> where it.size <= 8

fn product_of(factors: [(Factor, Factor)]) -> Fraction {
  var product = Fraction.one()
  for (top, bottom) in factors { product = product.mul(Fraction.of(top, bottom)) }
  product
}

fn inverse_of(factors: [(Factor, Factor)]) -> Fraction {
  product_of(factors.map(((top, bottom)) => (bottom, top)))
}

test "large fractions cancel to lowest terms" (a: Factors, b: Factors, common: Factors) {
  // These make sure that the factor to cancel is well over 64 bits.
  large = common + [(Int.max_value(), 2), (Int.max_value() - 1, 5), (1 << 62, 3)]
  left = product_of(a).mul(product_of(large))
  right = inverse_of(b).mul(inverse_of(large))
  expect left.mul(right) == product_of(a).mul(inverse_of(b))
  expect right.add(right) == right.mul(Fraction.of(2, 1))
  expect (left == right) == (left.compare(right) == 0)
  expect [left, right, left.mul(right), left.add(right), right.add(inverse_of(large))].all(
    is_in_lowest_terms
  )
}
