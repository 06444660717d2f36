// Proves that fractions stay in lowest terms, and that a value has only one such form. It all rests
// on Bézout's identity: a and b are coprime if and only if a * x + b * y == 1, for some x and y.
part of fraction

pub proof fn equal_values_are_equal_fractions(left: Fraction, right: Fraction) {
  claim (left == right) == left.is_ratio(right.top(), right.bottom())

  if left.is_ratio(right.top(), right.bottom()) {
    lowest_bottom_is_least(left.top(), left.bottom(), right.top(), right.bottom())
    lowest_bottom_is_least(right.top(), right.bottom(), left.top(), left.bottom())
    left.numerator.equals_by_value(right.numerator)
    left.denominator.equals_by_value(right.denominator)
  }
}

proof fn lowest_bottom_is_least(a: Int, b: Int, c: Int, d: Int) {
  require are_coprime(a, b), a * d == c * b, d > 0

  claim b <= d

  Weights { x, y } = bezout(a, b)
  coprimes_make_one(a, b)
  prove d == b * (c * x + d * y)  // So d is a multiple of b.
}

proof fn quotients_are_coprime(a: Int, b: Int) {
  require a >= 0, b > 0

  claim are_coprime(a / gcd(a, b), b / gcd(a, b))

  Weights { x, y } = bezout(a, b)
  only_coprimes_make_one(a / gcd(a, b), b / gcd(a, b), x, y)
}

// The product of (a * g)/(b * h) and (c * h)/(d * g), after g and h have been canceled crosswise.
proof fn canceled_product_is_coprime(a: Int, b: Int, c: Int, d: Int, g: Int, h: Int) {
  require are_coprime(a * g, b * h), are_coprime(c * h, d * g), are_coprime(a, d), are_coprime(c, b)

  claim are_coprime(a * c, d * b)

  factors_are_coprime(a, b, g, h)
  factors_are_coprime(c, d, h, g)  // Now each top is coprime to each bottom.
  tops_multiply(a, c, d)
  tops_multiply(a, c, b)  // Now their product is too.
  bottoms_multiply(a * c, d, b)
}

// The sum of a/(b * g) and c/(d * g) is (a * d + c * b)/(b * d * g). Once its top has been canceled
// against g, which gives `sum`, nothing else cancels.
proof fn canceled_sum_is_coprime(
  left: Fraction,
  right: Fraction,
  b: Int,
  d: Int,
  g: Int,
  sum: Fraction,
) {
  spec a = left.top()
  spec c = right.top()
  spec h = gcd(a * d + c * b, g)

  require left.bottom() == b * g, right.bottom() == d * g, are_coprime(b, d)
  require sum.top() * h == a * d + c * b

  claim are_coprime(sum.top(), b * (d * sum.bottom()))

  cross_sum_is_coprime(a, b, c, d, g)
  cross_sum_is_coprime(c, d, a, b, g)      // Now the top is coprime to b and d.
  factors_are_coprime(sum.top(), b, h, 1)  // It still is to b after canceling.
  factors_are_coprime(sum.top(), d, h, 1)  // The same goes for d.
  bottoms_multiply(sum.top(), d, sum.bottom())
  bottoms_multiply(sum.top(), b, d * sum.bottom())  // So it's coprime to the whole bottom.
}

proof fn cross_sum_is_coprime(a: Int, b: Int, c: Int, d: Int, g: Int) {
  require are_coprime(a, b * g), are_coprime(d, b), c >= 0

  claim are_coprime(a * d + c * b, b)

  factors_are_coprime(a, b, 1, g)  // So a is coprime to b, as d is.
  tops_multiply(a, d, b)
  Weights { x, y } = bezout(a * d, b)
  coprimes_make_one(a * d, b)
  only_coprimes_make_one(a * d + c * b, b, x, y - c * x)
}

proof fn factors_are_coprime(a: Int, b: Int, g: Int, h: Int) {
  require are_coprime(a * g, b * h), a >= 0, b > 0

  claim are_coprime(a, b)

  Weights { x, y } = bezout(a * g, b * h)
  coprimes_make_one(a * g, b * h)
  only_coprimes_make_one(a, b, g * x, h * y)
}

proof fn tops_multiply(a: Int, c: Int, b: Int) {
  require are_coprime(a, b), are_coprime(c, b)

  claim are_coprime(a * c, b)

  first = bezout(a, b)
  second = bezout(c, b)
  coprimes_make_one(a, b)
  coprimes_make_one(c, b)  // That gives two sums that equal 1.

  // Their product is a third.
  only_coprimes_make_one(a * c, b, first.x * second.x, a * first.x * second.y + first.y)
}

proof fn bottoms_multiply(a: Int, b: Int, d: Int) {
  require are_coprime(a, b), are_coprime(a, d)

  claim are_coprime(a, b * d)

  first = bezout(a, b)
  second = bezout(a, d)
  coprimes_make_one(a, b)
  coprimes_make_one(a, d)  // As above, these two sums are multiplied.
  only_coprimes_make_one(a, b * d, first.x + b * first.y * second.x, first.y * second.y)
}

spec data Weights { x: Int, y: Int }

// The extended Euclidean algorithm.
spec fn bezout(a: Int, b: Int) -> Weights {
  decreases b

  claim a * result.x + b * result.y == gcd(a, b)

  if b <= 0 { return Weights { x: 1, y: 0 } }
  next = bezout(b, a % b)
  Weights { x: next.y, y: next.x - a / b * next.y }
}

proof fn coprimes_make_one(a: Int, b: Int) {
  require are_coprime(a, b)

  claim a * bezout(a, b).x + b * bezout(a, b).y == 1

  prove divides_both(gcd(a, b), a, b)
}

proof fn only_coprimes_make_one(a: Int, b: Int, x: Int, y: Int) {
  require a >= 0, b > 0, a * x + b * y == 1

  claim are_coprime(a, b)

  prove every divisor in 2..=b { not divides_both(divisor, a, b) } by {
    prove if divides_both(divisor, a, b) { divisor * (a / divisor * x + b / divisor * y) == 1 }
  }
}
