// Lemmas that order fractions, and turn a sum of them into a sum of weights, which are their
// numerators over a common denominator.
part of fraction

// The numerator that a fraction has over the denominator `scale`.
internal spec fn Fraction.weight(self, scale: Int) -> Int { @top() * scale / @bottom() }

internal proof fn bottom_is_common(fractions: [Fraction], index: Int) {
  require 0 <= index < fractions.size

  claim fractions[index].is_ratio(
    fractions[index].weight(sum_bottom(fractions)),
    sum_bottom(fractions),
  )

  bottom_divides(fractions, index)
}

proof fn bottom_divides(fractions: [Fraction], index: Int) {
  require 0 <= index < fractions.size
  decreases fractions.size

  claim sum_bottom(fractions) % fractions[index].bottom() == 0

  if index < fractions.size - 1 { bottom_divides(fractions[..fractions.size - 1], index) }
}

internal proof fn weights_add_up(fractions: [Fraction], scale: Int) {
  require every fraction in fractions { fraction.is_ratio(fraction.weight(scale), scale) }
  decreases fractions.size

  claim sum_top(fractions) * scale
    == fractions.sum(fraction => fraction.weight(scale)) * sum_bottom(fractions)

  if fractions.size > 0 { weights_add_up(fractions[..fractions.size - 1], scale) }
}

internal proof fn one_is_largest(a: Fraction, b: Fraction, c: Fraction) {
  claim not (b.exceeds(a) or c.exceeds(a))
    or not (a.exceeds(b) or c.exceeds(b))
    or not (a.exceeds(c) or b.exceeds(c))
}

internal proof fn weights_keep_order(
  a: Fraction,
  b: Fraction,
  first: Int,
  second: Int,
  scale: Int,
) {
  require a.is_ratio(first, scale), b.is_ratio(second, scale), scale > 0

  claim if first == second { a == b }
  claim if first >= second { not b.exceeds(a) }

  equal_values_are_equal_fractions(a, b)
}

internal proof fn equal_ratios_agree(
  fraction: Fraction,
  weight: Int,
  scale: Int,
  top: Int,
  bottom: Int,
) {
  require fraction.is_ratio(weight, scale), top * scale == weight * bottom, scale > 0

  claim fraction.is_ratio(top, bottom)
}

// Whether the fractions add up to `total` over the denominator `scale`.
internal spec fn have_total_weight(fractions: [Fraction], total: Int, scale: Int) -> Bool {
  sum_top(fractions) * scale == total * sum_bottom(fractions)
}

internal proof fn weights_make_one(
  left: [Fraction],
  right: [Fraction],
  first: Int,
  second: Int,
  scale: Int,
) {
  require have_total_weight(left, first, scale), have_total_weight(right, second, scale)
  require first + second == scale, scale > 0

  claim add_up_to_one(left + right)

  sums_join(left, right)
}

proof fn sums_join(left: [Fraction], right: [Fraction]) {
  decreases right.size

  claim sum_bottom(left + right) == sum_bottom(left) * sum_bottom(right)
  claim sum_top(left + right)
    == sum_top(left) * sum_bottom(right) + sum_top(right) * sum_bottom(left)

  if right.size > 0 { sums_join(left, right[..right.size - 1]) }
}
