// Turns exact shares of an amount into whole units. Each function takes shares that add up to one,
// and knows a recipient by the index of theirs.
import big { Nat }
import ./fraction { Fraction, add_up_to_one, are_above_zero, divide, sum_bottom, sum_top }

part proofs/rounding

// A whole number of units, such as cents.
pub type Amount = Int where 0 <= it <= 1_000_000_000_000_000_000

// Rounds each due down, and gives the units left over to those who lost most by that. The `favored`
// recipient goes first, if they lost anything.
internal fn round_once(shares: [Fraction], total: Amount, favored: Size?) -> List<Amount> {
  proved require add_up_to_one(shares), are_above_zero(shares)
  proved require if favored is some(index) { index < shares.size }

  claim never panics except ["deep recursion"]
  claim terminates
  claim are_close(shares, total, result)
  claim match favored {
    some(index) => is_rounded_favoring(shares, total, index, result)
    none => is_rounded_once(shares, total, result)
  }

  dues = dues_on(total, shares)
  var amounts = dues.map(due => due.units)
  priority = Priority.by_loss(favored, dues.map(inverse_loss))
  proof sum_is_at_most(shares, total, amounts)
  proof enough_are_below(shares, total, dues, amounts)
  hand_out_rest(edit amounts, total, dues, priority)
  prove every a in 0..dues.size {
    every b in 0..dues.size {
      if a != favored and amounts[a] > dues[a].units and amounts[b] == dues[b].units {
        if b == favored { dues[b].remainder.value() == 0 } else { lost_more(shares, total, a, b) }
      }
    }
  } by {
    losses_set_the_order(shares, total, dues, priority, favored)
  }

  prove if favored is some(index) { shortfall(shares[index], total, amounts[index]) <= 0 } by {
    if favored is some(index) { shortfall_is_made_up(shares, total, amounts, index) }
  }

  amounts
}

// Returns what everyone has in all, once a payment has brought an account up to `total`.
//
// A unit can't be taken back, so one that's paid early could leave a later payment too small to
// bring everyone up to their due. Serving the soonest deadline first is what prevents that.
internal fn round_running(shares: [Fraction], paid: [Amount], total: Amount) -> List<Amount> {
  proved require add_up_to_one(shares), are_above_zero(shares)
  proved require paid.size == shares.size, paid.sum() <= total
  proved require are_close(shares, paid.sum(), paid), can_keep_up(shares, paid, paid.sum())

  claim never panics except ["deep recursion"]
  claim terminates
  claim are_close(shares, total, result)
  claim every index, amount in result { amount >= paid[index] }
  claim is_rounded_running(shares, paid, total, result)
  claim can_keep_up(shares, result, total)

  dues = dues_on(total, shares)
  var amounts = List.filled_by(dues.size, index => Amount(max(paid[index], dues[index].units)))
  deadlines = List.filled_by(dues.size, index => falls_due_at(dues[index].units + 1, shares[index]))
  priority = Priority.by_deadline(deadlines)
  prove amounts == brought_up(shares, paid, total)
  proof enough_are_below(shares, total, dues, amounts)
  hand_out_rest(edit amounts, total, dues, priority)
  proof deadlines_set_the_order(shares, total, dues, priority)
  prove every a in 0..dues.size {
    every b in 0..dues.size {
      if amounts[a] > brought_up(shares, paid, total)[a]
          and shortfall(shares[b], total, amounts[b]) > 0 {
        is_below(dues, amounts, b) and is_ahead(dues, priority, a, b)
      }
    }
  }

  prove is_rounded_running(shares, paid, total, amounts)
  prove every later: Int {
    if later >= total { brought_up(shares, amounts, later).sum() <= later }
  } by {
    keeps_up(shares, paid, total, amounts, later)
  }

  amounts
}

// The lowest whole total at which a share's due reaches `units`. For a small share, that can be far
// past the largest amount.
fn falls_due_at(units: Int, share: Fraction) -> Nat {
  proved require units >= 0, share.top() > 0

  claim result.value() == deadline(share, units)

  big.NatDivision { quotient, remainder } = divide(times(share.denominator, units), share.numerator)
  if remainder.is_zero() { quotient } else { quotient.add(Nat.from_u64(1)) }
}

// Returns -1, 0 or 1, as an amount is below, at or above a share's exact due on the total.
internal fn compare_with_due(amount: Amount, share: Fraction, total: Amount) -> Int {
  claim result == -shortfall(share, total, amount).sign()

  times(share.denominator, amount).compare(times(share.numerator, total))
}

// An exact share of a total, which is `units` and `remainder / denominator` of one more.
type Due { units: Amount, remainder: Nat, denominator: Nat }
  claim @remainder.value() < @denominator.value()

fn dues_on(total: Amount, shares: [Fraction]) -> List<Due> {
  proved require add_up_to_one(shares), are_above_zero(shares)

  claim never panics except ["deep recursion"]
  claim are_dues(result, shares, total)

  List.filled_by(shares.size, index => {
    proof share_is_at_most_one(shares, index)
    due_on(total, shares[index])
  })
}

fn due_on(total: Amount, share: Fraction) -> Due {
  proved require share.top() <= share.bottom()

  claim never panics except ["deep recursion"]
  claim result.is_due(share, total)

  big.NatDivision { quotient, remainder } = divide(times(share.numerator, total), share.denominator)
  units = quotient.to_u64() else panic("no share is more than the whole")
  Due { units: Int(units), remainder, denominator: share.denominator }
}

// Whether rounding down takes more from this due than from the other.
fn Due.loses_more_than(self, other: Due) -> Bool {
  claim result == @exceeds(other)

  // Most ties are between equal shares, and this spares them two long multiplications.
  if @denominator == other.denominator { return @remainder.compare(other.remainder) > 0 }
  @remainder.mul(other.denominator).compare(other.remainder.mul(@denominator)) > 0
}

// Who goes first in line for the units left over. Each list has an item for every recipient.
type Priority =
  // The person named, if any, and then whoever lost most by rounding down. The inverse losses only
  // make that quicker to tell.
  | by_loss(favored: Size?, inverse_losses: List<Nat?>)
  // Whoever's next unit falls due at the lowest total, and then whoever lost most.
  | by_deadline(deadlines: List<Nat>)

// How many binary places an inverse loss keeps. These tell nearly all unequal losses apart. Any
// other number would give the same order, since losses with equal inverses are compared exactly.
const inverse_loss_places = 32

// One over the part of a unit that a due loses by rounding down, or none if it loses nothing. For
// shares with long terms, these are much quicker to compare than the losses. They're inverted
// because a deep tree's losses can be too small to show in that many places.
fn inverse_loss(due: Due) -> Nat? {
  claim due.has_inverse_loss(result)

  if due.remainder.is_zero() { return none }
  divide(due.denominator.shl(inverse_loss_places), due.remainder).quotient
}

// Brings `amounts` up to `total`, given that each is already at least its due, rounded down. Those
// who are still below their exact due line up by `priority`, and get one unit each, from the front,
// until none is left.
fn hand_out_rest(edit amounts: List<Amount>, total: Amount, dues: [Due], priority: Priority) {
  proved require dues.size > 0, amounts.size == dues.size, priority.is_for(dues)
  proved require amounts.sum() <= total <= amounts.sum() + count_below(dues, amounts, dues.size)

  claim never panics except ["deep recursion"]
  claim terminates
  claim amounts.size == dues.size and amounts.sum() == total
  claim every index, before in old amounts {
    amounts[index] == before or amounts[index] == before + 1 and is_below(dues, old amounts, index)
  }

  claim every a in 0..dues.size {
    every b in 0..dues.size {
      if amounts[a] > (old amounts)[a] and is_below(dues, amounts, b) {
        is_ahead(dues, priority, a, b)
      }
    }
  }

  line = line_up(dues, amounts, priority, 0, dues.size)
  left_over = total - amounts.sum()
  for served, index in line[..left_over] {
    invariant amounts.size == dues.size and amounts.sum() == (old amounts).sum() + served
    invariant every place, waiting in line {
      amounts[waiting] == (old amounts)[waiting] + Int(place < served)
    }

    invariant every other in 0..dues.size {
      amounts[other] == (old amounts)[other] or line.has(other)
    }

    amounts[index] += 1
  }
}

// Returns those in `start..end` who are below their due, in order of priority, and in a tie, as
// they're listed. It's a merge sort of its own, because `sort_with` can't be proved to sort by a
// comparison that multiplies Nats.
fn line_up(
  dues: [Due],
  amounts: [Amount],
  priority: Priority,
  start: Size,
  end: Size,
) -> List<Size> {
  proved require amounts.size == dues.size, priority.is_for(dues), start < end <= dues.size
  decreases end - start

  claim never panics except ["deep recursion"]
  claim terminates
  claim result.size == count_below(dues, amounts, end) - count_below(dues, amounts, start)
  claim every index in result { start <= index < end and is_below(dues, amounts, index) }
  claim every index in start..end {
    if is_below(dues, amounts, index) { result.has(index) }
  }

  claim is_in_order(result, dues, priority)

  if end - start == 1 {
    is_waiting = amounts[start] == dues[start].units and not dues[start].remainder.is_zero()
    return if is_waiting { [start] } else { [] }
  }

  middle = (start + end) / 2

  // allow(deep-input): the range halves with each call, so a million recipients take 20 levels.
  earlier = line_up(dues, amounts, priority, start, middle)
  later = line_up(dues, amounts, priority, middle, end)
  merged(earlier, later, dues, priority)
}

fn merged(earlier: [Size], later: [Size], dues: [Due], priority: Priority) -> List<Size> {
  proved require priority.is_for(dues)
  proved require (every a in earlier { a < dues.size }), every b in later { b < dues.size }
  proved require every a in earlier {
    every b in later { a < b }
  }

  proved require is_in_order(earlier, dues, priority), is_in_order(later, dues, priority)

  claim never panics except ["deep recursion"]
  claim result.size == earlier.size + later.size
  claim every index in result { earlier.has(index) or later.has(index) }
  claim every index in earlier { result.has(index) }
  claim every index in later { result.has(index) }
  claim is_in_order(result, dues, priority)

  proof being_ahead_is_an_order(dues, priority)
  var line = List<Size>(), i = 0, j = 0
  line.reserve(earlier.size + later.size)
  while i < earlier.size or j < later.size {
    invariant 0 <= i <= earlier.size and 0 <= j <= later.size and line.size == i + j
    invariant every k in 0..i { line.has(earlier[k]) }
    invariant every k in 0..j { line.has(later[k]) }

    // The line so far is in order, and all of it is ahead of everyone who's still to join.
    invariant is_in_order(line, dues, priority)
    invariant every index in line {
      every k in i..earlier.size { is_ahead(dues, priority, index, earlier[k]) }
    }

    invariant every index in line {
      every k in j..later.size { is_ahead(dues, priority, index, later[k]) }
    }

    decreases earlier.size - i + later.size - j

    if i == earlier.size or j < later.size and overtakes(dues, priority, later[j], earlier[i]) {
      line.push(later[j])
      j += 1
    } else {
      line.push(earlier[i])
      i += 1
    }
  }

  line
}

// Whether recipient `a` goes ahead of `b`, who is listed earlier.
fn overtakes(dues: [Due], priority: Priority, a: Size, b: Size) -> Bool {
  proved require priority.is_for(dues), b < a < dues.size

  claim result == is_ahead(dues, priority, a, b)
  claim result != is_ahead(dues, priority, b, a)

  order = match priority {
    :by_loss(favored, inverse_losses) => {
      if a == favored or b == favored { return a == favored }
      proof inverse_follows_loss(dues[a], dues[b])
      if inverse_losses[a] is some(first) and inverse_losses[b] is some(second) {
        first.compare(second)
      } else {
        0
      }
    }
    :by_deadline(deadlines) => deadlines[a].compare(deadlines[b])
  }

  order < 0 or order == 0 and dues[a].loses_more_than(dues[b])
}

fn times(number: Nat, factor: Int) -> Nat { number.mul(Nat.from_u64(u64(factor))) }

// The claims are written in terms of these definitions, which are never compiled.

// How far an amount is below a share's exact due on a total, where `share.bottom()` is one unit.
internal spec fn shortfall(share: Fraction, total: Int, amount: Int) -> Int {
  total * share.top() - amount * share.bottom()
}

// The amounts come to the total, and each is less than one unit from its exact due.
internal spec fn are_close(shares: [Fraction], total: Int, amounts: [Int]) -> Bool {
  amounts.size == shares.size and amounts.sum() == total and every index, share in shares {
    -share.bottom() < shortfall(share, total, amounts[index]) < share.bottom()
  }
}

spec fn rounded_down(share: Fraction, total: Int) -> Int {
  opaque

  claim 0 <= shortfall(share, total, result) < share.bottom()

  (total * share.top()).floor_div(share.bottom())
}

// The lowest whole total at which a share's due reaches `units`.
spec fn deadline(share: Fraction, units: Int) -> Int {
  opaque

  claim if share.top() > 0 {
    shortfall(share, result, units) >= 0 and shortfall(share, result - 1, units) < 0
  }

  if share.top() > 0 { (units * share.bottom()).ceil_div(share.top()) } else { 0 }
}

// Whether recipient `a` loses more than `b` by rounding down, or as much and is listed first.
spec fn lost_more(shares: [Fraction], total: Int, a: Int, b: Int) -> Bool {
  first = shares.get(a) else return false
  second = shares.get(b) else return false
  lead = shortfall(first, total, rounded_down(first, total)) * second.bottom()
    - shortfall(second, total, rounded_down(second, total)) * first.bottom()
  lead > 0 or lead == 0 and a < b
}

// Whether recipient `a`'s next unit falls due before `b`'s, or at the same total and they lost
// more.
spec fn is_sooner(shares: [Fraction], total: Int, a: Int, b: Int) -> Bool {
  opaque

  first = shares.get(a) else return false
  second = shares.get(b) else return false
  lead = deadline(second, rounded_down(second, total) + 1)
    - deadline(first, rounded_down(first, total) + 1)
  lead > 0 or lead == 0 and lost_more(shares, total, a, b)
}

// Everyone has their due rounded down, or one more if they're ahead of all who don't.
internal spec fn is_rounded_once(shares: [Fraction], total: Int, amounts: [Int]) -> Bool {
  amounts.size == shares.size and amounts.sum() == total and every a, share in shares {
    amounts[a] == rounded_down(share, total)
      or amounts[a] == rounded_down(share, total) + 1 and every b, other in shares {
        if amounts[b] == rounded_down(other, total) { lost_more(shares, total, a, b) }
      }
  }
}

// The favored recipient has their due rounded up. Each of the others has theirs rounded down, or
// one more if they're ahead of all the others who don't.
internal spec fn is_rounded_favoring(
  shares: [Fraction],
  total: Int,
  favored: Int,
  amounts: [Int],
) -> Bool {
  amounts.size == shares.size and amounts.sum() == total and every a, share in shares {
    if a == favored {
      -share.bottom() < shortfall(share, total, amounts[a]) <= 0
    } else {
      amounts[a] == rounded_down(share, total)
        or amounts[a] == rounded_down(share, total) + 1 and every b, other in shares {
          if b != favored and amounts[b] == rounded_down(other, total) {
            lost_more(shares, total, a, b)
          }
        }
    }
  }
}

// Everyone has been brought up to their due rounded down. Anyone with one more was still below
// their due, and is ahead of all who are below theirs now.
internal spec fn is_rounded_running(
  shares: [Fraction],
  paid: [Int],
  total: Int,
  amounts: [Int],
) -> Bool {
  amounts.size == shares.size
    and amounts.sum() == total
    and every a, start in brought_up(shares, paid, total) {
      amounts[a] == start
        or amounts[a] == start + 1
          and shortfall(shares[a], total, start) > 0
          and every b, other in shares {
            if shortfall(other, total, amounts[b]) > 0 { is_sooner(shares, total, a, b) }
          }
    }
}

// What everyone has after they're brought up to their due on a total, rounded down.
spec fn brought_up(shares: [Fraction], paid: [Int], total: Int) -> [Int] {
  opaque

  claim result.size == shares.size
  claim every index, share in shares {
    result[index] == max(paid.get(index) else 0, rounded_down(share, total))
  }

  range_list(0, shares.size).map(index => {
    max(
      paid.get(index) else 0,
      if shares.get(index) is some(share) { rounded_down(share, total) } else { 0 },
    )
  })
}

// Whatever the next payment is, it's enough to bring everyone up to their due, rounded down.
internal spec fn can_keep_up(shares: [Fraction], paid: [Int], total: Int) -> Bool {
  every later: Int {
    if later >= total { brought_up(shares, paid, later).sum() <= later }
  }
}
