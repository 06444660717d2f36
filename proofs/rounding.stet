// Proves that there are always units enough to bring everyone up to their due, and recipients
// enough to take the rest.
part of rounding

spec fn Due.is_due(self, share: Fraction, total: Int) -> Bool {
  @units == rounded_down(share, total)
    and @remainder.value() == shortfall(share, total, @units)
    and @denominator.value() == share.bottom()
}

spec fn are_dues(dues: [Due], shares: [Fraction], total: Int) -> Bool {
  dues.size == shares.size and every index, due in dues { due.is_due(shares[index], total) }
}

spec fn Due.exceeds(self, other: Due) -> Bool {
  @remainder.value() * other.denominator.value() > other.remainder.value() * @denominator.value()
}

spec fn Due.inverted(self) -> Int {
  if @remainder.value() == 0 { return 0 }
  @denominator.value() * 2.power(inverse_loss_places) / @remainder.value()
}

spec fn Due.has_inverse_loss(self, inverse: Nat?) -> Bool {
  match inverse {
    some(found) => @remainder.value() > 0 and found.value() == @inverted()
    none => @remainder.value() == 0
  }
}

spec fn Priority.is_for(self, dues: [Due]) -> Bool {
  match self {
    :by_loss(_, inverse_losses) => inverse_losses.size == dues.size
      and every index, due in dues { due.has_inverse_loss(inverse_losses[index]) }
    :by_deadline(deadlines) => deadlines.size == dues.size
  }
}

spec fn is_below(dues: [Due], amounts: [Int], index: Int) -> Bool {
  dues.get(index) is some(due) and amounts.get(index) == due.units and due.remainder.value() > 0
}

spec fn count_below(dues: [Due], amounts: [Int], end: Int) -> Int {
  range_list(0, end).count(index => is_below(dues, amounts, index))
}

spec fn is_ahead(dues: [Due], priority: Priority, a: Int, b: Int) -> Bool {
  opaque

  if not (0 <= a < dues.size and 0 <= b < dues.size) { return false }
  match priority {
    :by_loss(favored, _) => if a == favored or b == favored { return b != favored }
    :by_deadline(deadlines) => {
      first = deadlines.get(a) else return false
      second = deadlines.get(b) else return false
      if first.value() != second.value() { return first.value() < second.value() }
    }
  }

  dues[a].exceeds(dues[b]) or not dues[b].exceeds(dues[a]) and a < b
}

spec fn is_in_order(line: [Int], dues: [Due], priority: Priority) -> Bool {
  every j in 0..line.size {
    every i in 0..j { is_ahead(dues, priority, line[i], line[j]) }
  }
}

proof fn share_is_at_most_one(shares: [Fraction], index: Int) {
  require 0 <= index < shares.size
  decreases shares.size

  claim shares[index].top() * sum_bottom(shares) <= sum_top(shares) * shares[index].bottom()

  if index < shares.size - 1 { share_is_at_most_one(shares[..shares.size - 1], index) }
  sum_is_not_negative(shares[..shares.size - 1])
}

proof fn sum_is_not_negative(shares: [Fraction]) {
  decreases shares.size

  claim sum_top(shares) >= 0

  if shares.size > 0 { sum_is_not_negative(shares[..shares.size - 1]) }
}

proof fn sum_is_at_most(shares: [Fraction], total: Int, amounts: [Int]) {
  require amounts.size == shares.size
  require every index, share in shares { shortfall(share, total, amounts[index]) >= 0 }
  decreases shares.size

  claim amounts.sum() * sum_bottom(shares) <= total * sum_top(shares)

  if shares.size > 0 {
    sum_is_at_most(shares[..shares.size - 1], total, amounts[..shares.size - 1])
  }
}

// If anyone is below their due, someone else is above theirs.
proof fn shortfall_is_made_up(shares: [Fraction], total: Int, amounts: [Int], short: Int) {
  require add_up_to_one(shares), amounts.size == shares.size, amounts.sum() == total
  require 0 <= short < shares.size

  claim if shortfall(shares[short], total, amounts[short]) > 0 {
    any index, share in shares { shortfall(share, total, amounts[index]) < 0 }
  }

  if shortfall(shares[short], total, amounts[short]) > 0
      and every index, share in shares { shortfall(share, total, amounts[index]) >= 0 } {
    sum_is_less(shares, total, amounts, short)
  }
}

proof fn sum_is_less(shares: [Fraction], total: Int, amounts: [Int], short: Int) {
  require amounts.size == shares.size, 0 <= short < shares.size
  require every index, share in shares { shortfall(share, total, amounts[index]) >= 0 }
  require shortfall(shares[short], total, amounts[short]) > 0
  decreases shares.size

  claim amounts.sum() * sum_bottom(shares) < total * sum_top(shares)

  last = shares.size - 1
  sum_is_at_most(shares[..last], total, amounts[..last])
  if short < last { sum_is_less(shares[..last], total, amounts[..last], short) }
}

// Rounding everyone up would come to at least the total.
proof fn enough_are_below(shares: [Fraction], total: Int, dues: [Due], amounts: [Int]) {
  require add_up_to_one(shares), are_dues(dues, shares, total), amounts.size == shares.size
  require every index, due in dues { amounts[index] >= due.units }

  claim total <= amounts.sum() + count_below(dues, amounts, dues.size)

  raised = range_list(0, dues.size)
    .map(index => (amounts.get(index) else 0) + Int(is_below(dues, amounts, index)))
  sum_is_at_most(shares, -total, raised.map(amount => -amount))
}

// If every unit that was handed out falls due by `later`, none was paid early. If one doesn't, it
// came after everyone who needs one by then, so nobody needs more than their share of the new
// money.
proof fn keeps_up(shares: [Fraction], paid: [Int], total: Int, amounts: [Int], later: Int) {
  require add_up_to_one(shares), are_above_zero(shares)
  require paid.size == shares.size, is_rounded_running(shares, paid, total, amounts)
  require if later >= total { brought_up(shares, paid, later).sum() <= later }

  claim if later >= total { brought_up(shares, amounts, later).sum() <= later }

  if later >= total {
    before = brought_up(shares, paid, later)
    after = brought_up(shares, amounts, later)
    if range_list(0, shares.size).find_where(i => after.get(i) != before.get(i)) is some(early) {
      prove 0 <= early < shares.size and after[early] != before[early]
      prove amounts[early] == rounded_down(shares[early], total) + 1
      prove rounded_down(shares[early], later) < amounts[early]
      prove deadline(shares[early], amounts[early]) > later
      prove every index, share in shares {
        shortfall(share, later - total, after[index] - amounts[index]) >= 0
      } by {
        needs_only_its_share(share, total, amounts[index], later)
      }

      more = range_list(0, shares.size).map(i => (after.get(i) else 0) - (amounts.get(i) else 0))
      prove more.sum() == after.sum() - amounts.sum()
      sum_is_at_most(shares, later - total, more)
    } else {
      prove after == before  // No unit was paid early.
    }
  }
}

proof fn needs_only_its_share(share: Fraction, total: Int, amount: Int, later: Int) {
  require share.top() > 0, later >= total
  require shortfall(share, total, amount) <= 0 or deadline(share, amount + 1) > later

  claim shortfall(share, later - total, max(amount, rounded_down(share, later)) - amount) >= 0
}

internal proof fn empty_account_keeps_up(shares: [Fraction], paid: [Int]) {
  require add_up_to_one(shares), are_above_zero(shares)
  require paid.size == shares.size, every amount in paid { amount == 0 }

  claim can_keep_up(shares, paid, 0)

  prove every later: Int {
    if later >= 0 { brought_up(shares, paid, later).sum() <= later }
  } by {
    if later >= 0 {
      sum_is_at_most(shares, later, brought_up(shares, paid, later))
    }
  }
}

proof fn losses_set_the_order(
  shares: [Fraction],
  total: Int,
  dues: [Due],
  priority: Priority,
  favored: Size?,
) {
  require are_dues(dues, shares, total), priority is :by_loss(named, _) and named == favored

  claim every a, first in dues {
    every b, second in dues {
      if a != favored
          and first.remainder.value() > 0
          and (second.remainder.value() == 0 or is_ahead(dues, priority, a, b)) {
        if b == favored { second.remainder.value() == 0 } else { lost_more(shares, total, a, b) }
      }
    }
  }
}

proof fn deadlines_set_the_order(shares: [Fraction], total: Int, dues: [Due], priority: Priority) {
  require are_dues(dues, shares, total), priority.is_for(dues)
  require priority is :by_deadline(deadlines) and every index, due in dues {
    deadlines[index].value() == deadline(shares[index], due.units + 1)
  }

  claim every a in 0..dues.size {
    every b in 0..dues.size {
      if is_ahead(dues, priority, a, b) { is_sooner(shares, total, a, b) }
    }
  }
}

// A larger loss never has a larger inverse.
proof fn inverse_follows_loss(a: Due, b: Due) {
  claim if b.remainder.value() > 0 and not b.exceeds(a) { a.inverted() <= b.inverted() }

  if b.remainder.value() > 0 and not b.exceeds(a) {
    prove a.remainder.value() > 0
    prove a.inverted() * a.remainder.value() <= a.denominator.value() * (1 << 32)
    prove a.inverted() * b.remainder.value() <= b.denominator.value() * (1 << 32)
  }
}

proof fn being_ahead_is_an_order(dues: [Due], priority: Priority) {
  claim every a in 0..dues.size {
    every b in 0..dues.size {
      every c in 0..dues.size {
        if is_ahead(dues, priority, a, b) and is_ahead(dues, priority, b, c) {
          is_ahead(dues, priority, a, c)
        }
      }
    }
  }
}

// Once the favored recipient's amount is settled, there's only one way to round the others'.
internal proof fn others_are_rounded_alike(
  shares: [Fraction],
  total: Int,
  favored: Int,
  named: [Int],
  plain: [Int],
) {
  require is_rounded_once(shares, total, plain)
  require is_rounded_once(shares, total, named)
    or is_rounded_favoring(shares, total, favored, named)
  require named.get(favored) == plain.get(favored)

  claim named == plain

  // If one recipient gained a unit and another lost one, each would be ahead of the other. So any
  // differences go one way, and since the sums are equal, there are none.
  if any index in 0..shares.size { named[index] > plain[index] } {
    prove every index in 0..shares.size { plain[index] <= named[index] }
  }
}
