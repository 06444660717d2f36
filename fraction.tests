expect "{Fraction.of(6, 27)}" == "2/9"
expect "{Fraction.of(4, 4)} {Fraction.of(0, 7)}" == "1 0"
expect Fraction.of(3, 3) == Fraction.one() and Fraction.of(0, 3) == Fraction.zero()

type Top = Int where 0 <= it <= 1000
type Bottom = Int where 1 <= it <= 1000

fn is_in_lowest_terms(fraction: Fraction) -> Bool {
  fraction.numerator.gcd(fraction.denominator).to_u64() == 1
}

test "arithmetic agrees with Ints, in lowest terms" (a: Top, b: Bottom, c: Top, d: Bottom) {
  left = Fraction.of(a, b)
  right = Fraction.of(c, d)
  expect left.add(right) == Fraction.of(a * d + c * b, b * d)
  expect left.mul(right) == Fraction.of(a * c, b * d)
  expect left.compare(right) == (a * d - c * b).sign()
  expect [left, left.add(right), left.mul(right)].all(is_in_lowest_terms)
}

test "a fraction stays exact far beyond 64 bits" {
  var rest = Fraction.one(), total = Fraction.zero()
  for _ in 0..100 {
    total = total.add(rest.mul(Fraction.of(1, 3)))
    rest = rest.mul(Fraction.of(2, 3))
  }

  expect rest.numerator == Nat.from_u64(2).pow(100) and rest.denominator == Nat.from_u64(3).pow(100)
  expect total.add(rest) == Fraction.one()
  expect total.compare(Fraction.one()) == -1
}
