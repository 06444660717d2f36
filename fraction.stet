// Exact fractions of any size. A share's denominator can double with each generation, so it soon
// outgrows an Int.
import big { Nat }

part proofs/fraction, proofs/lowest_terms

// A fraction that's zero or more. It's kept in lowest terms, so `==` compares values.
pub type Fraction { pub readonly numerator: Nat, pub readonly denominator: Nat }
  claim @denominator.value() > 0
  claim are_coprime(@numerator.value(), @denominator.value())

pub Fraction is Equal

pub Fraction is Shown {
  // Writes a fraction as "2/9", and a whole number as "1".
  fn text(self) -> Text {
    claim never panics except ["deep recursion"]
    claim terminates
    claim result == @written()

    if @denominator.to_u64() == 1 { "{@numerator}" } else { "{@numerator}/{@denominator}" }
  }
}

pub fn Fraction.of(numerator: Int, denominator: Int) -> Fraction {
  require numerator >= 0, denominator > 0

  claim never panics except ["deep recursion"]
  claim terminates
  claim result.is_ratio(numerator, denominator)

  reduced(Nat.from_u64(u64(numerator)), Nat.from_u64(u64(denominator)))
}

pub fn Fraction.zero() -> Fraction {
  claim never panics
  claim terminates
  claim result.top() == 0

  Fraction { numerator: Nat.zero(), denominator: Nat.from_u64(1) }
}

pub fn Fraction.one() -> Fraction {
  claim never panics
  claim terminates
  claim result.top() == 1 and result.bottom() == 1

  Fraction { numerator: Nat.from_u64(1), denominator: Nat.from_u64(1) }
}

pub fn Fraction.add(self, other: Fraction) -> Fraction {
  claim never panics except ["deep recursion"]
  claim terminates
  claim result.is_ratio(
    @top() * other.bottom() + other.top() * @bottom(),
    @bottom() * other.bottom(),
  )

  // Only a factor that the denominators have in common can cancel. So if either is short, as a
  // share's is beside a running total's, Euclid's algorithm never runs on two long numbers.
  common = common_divisor(@denominator, other.denominator)
  left = divide(@denominator, common).quotient
  right = divide(other.denominator, common).quotient
  sum = reduced(@numerator.mul(right).add(other.numerator.mul(left)), common)
  proof quotients_are_coprime(@bottom(), other.bottom())
  proof canceled_sum_is_coprime(self, other, left.value(), right.value(), common.value(), sum)
  Fraction { numerator: sum.numerator, denominator: left.mul(right.mul(sum.denominator)) }
}

pub fn Fraction.mul(self, other: Fraction) -> Fraction {
  claim never panics except ["deep recursion"]
  claim terminates
  claim result.is_ratio(@top() * other.top(), @bottom() * other.bottom())

  // Canceling crosswise first is much faster than reducing the product, if either factor is small.
  left = reduced(@numerator, other.denominator)
  right = reduced(other.numerator, @denominator)
  proof canceled_product_is_coprime(
    left.top(),
    right.bottom(),
    right.top(),
    left.bottom(),
    gcd(@top(), other.bottom()),
    gcd(other.top(), @bottom()),
  )
  Fraction {
    numerator: left.numerator.mul(right.numerator),
    denominator: left.denominator.mul(right.denominator),
  }
}

// Returns -1, 0 or 1, as this fraction is less than, equal to or greater than the other.
pub fn Fraction.compare(self, other: Fraction) -> Int {
  claim never panics except ["deep recursion"]
  claim terminates
  claim result == (@top() * other.bottom() - other.top() * @bottom()).sign()

  @numerator.mul(other.denominator).compare(other.numerator.mul(@denominator))
}

fn reduced(numerator: Nat, denominator: Nat) -> Fraction {
  proved require denominator.value() > 0

  claim result.is_ratio(numerator.value(), denominator.value())
  claim result.top() * gcd(numerator.value(), denominator.value()) == numerator.value()
  claim result.bottom() * gcd(numerator.value(), denominator.value()) == denominator.value()

  divisor = common_divisor(numerator, denominator)
  proof quotients_are_coprime(numerator.value(), denominator.value())
  Fraction {
    numerator: divide(numerator, divisor).quotient,
    denominator: divide(denominator, divisor).quotient,
  }
}

// Euclid's algorithm. `Nat.gcd` gives the same answer, but has no claim that a proof could use.
fn common_divisor(a: Nat, b: Nat) -> Nat {
  proved require b.value() > 0

  claim result.value() == gcd(a.value(), b.value())

  var larger = b, smaller = divide(a, b).remainder
  while not smaller.is_zero() {
    invariant gcd(larger.value(), smaller.value()) == gcd(a.value(), b.value())
    decreases smaller.value()

    if larger.to_u64() is some(first) and smaller.to_u64() is some(second) {
      return Nat.from_u64(short_common_divisor(first, second))
    }

    remainder = divide(larger, smaller).remainder
    larger = replace(edit smaller, remainder)
  }

  larger
}

// The same for numbers that fit in 64 bits, whose steps needn't allocate.
fn short_common_divisor(a: u64, b: u64) -> u64 {
  claim result == gcd(a, b)

  var larger = a, smaller = b
  while smaller > 0 {
    decreases smaller

    remainder = larger % smaller
    larger = replace(edit smaller, remainder)
  }

  larger
}

internal fn divide(dividend: Nat, divisor: Nat) -> big.NatDivision {
  proved require divisor.value() > 0

  dividend.div_rem(divisor) else panic("the divisor isn't zero")
}

// The claims are written in terms of these definitions, which are never compiled.

pub spec fn Fraction.top(self) -> Int { @numerator.value() }
pub spec fn Fraction.bottom(self) -> Int { @denominator.value() }

pub spec fn Fraction.is_ratio(self, top: Int, bottom: Int) -> Bool {
  @top() * bottom == top * @bottom()
}

pub spec fn Fraction.exceeds(self, other: Fraction) -> Bool {
  @top() * other.bottom() > other.top() * @bottom()
}

pub spec fn Fraction.written(self) -> [u8] {
  opaque

  if @bottom() == 1 { decimal(@top()) } else { decimal(@top()) + "/" + decimal(@bottom()) }
}

internal spec fn add_up_to_one(fractions: [Fraction]) -> Bool {
  sum_top(fractions) == sum_bottom(fractions)
}

internal spec fn are_above_zero(fractions: [Fraction]) -> Bool {
  every fraction in fractions { fraction.top() > 0 }
}

internal spec fn have_equal_sums(left: [Fraction], right: [Fraction]) -> Bool {
  sum_top(left) * sum_bottom(right) == sum_top(right) * sum_bottom(left)
}

// The sum as it's taught at school, a/b + c/d = (ad + cb)/bd, with nothing canceled.
internal spec fn sum_top(fractions: [Fraction]) -> Int {
  decreases fractions.size

  last = fractions.last() else return 0
  rest = fractions[..fractions.size - 1]
  sum_top(rest) * last.bottom() + last.top() * sum_bottom(rest)
}

internal spec fn sum_bottom(fractions: [Fraction]) -> Int {
  decreases fractions.size

  claim result > 0

  last = fractions.last() else return 1
  sum_bottom(fractions[..fractions.size - 1]) * last.bottom()
}

// Whether a/b is in lowest terms. It doesn't mention `gcd`, so that it checks Euclid's algorithm
// too.
spec fn are_coprime(a: Int, b: Int) -> Bool {
  opaque

  claim if result { a >= 0 and b > 0 }

  a >= 0 and b > 0 and every divisor in 2..=b { not divides_both(divisor, a, b) }
}

spec fn divides_both(divisor: Int, a: Int, b: Int) -> Bool {
  divisor > 0 and a % divisor == 0 and b % divisor == 0
}

spec fn gcd(a: Int, b: Int) -> Int {
  decreases b

  claim if a >= 0 and b > 0 { result > 0 and a % result == 0 and b % result == 0 }

  if b <= 0 { a } else { gcd(b, a % b) }
}
