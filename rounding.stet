// Turns exact shares of an amount into whole units. Each function takes shares that add up to one,
// and knows a recipient by the index of theirs.
import big { Nat }
import ./fraction { Fraction, divide }

internal type Amount = Int where 0 <= it <= 1_000_000_000_000_000_000

// Rounds each due down, and gives the units left over to those who lost most by that.
internal fn round_once(shares: [Fraction], total: Amount) -> List<Amount> {
  dues = shares.map(share => due_on(total, share))
  var amounts = dues.map(due => due.units)
  hand_out_rest(edit amounts, total, dues, dues.map(rank_by_loss))
  amounts
}

// Returns what everyone has in all, once a payment has brought an account up to `total`.
//
// A unit can't be taken back, so one that's paid early could leave a later payment too small to
// bring everyone up to their due. Serving the soonest deadline first is what prevents that.
internal fn round_running(shares: [Fraction], paid: [Amount], total: Amount) -> List<Amount> {
  dues = shares.map(share => due_on(total, share))
  var amounts = List.filled_by(dues.size, index => Amount(max(paid[index], dues[index].units)))
  deadlines = List.filled_by(dues.size, index => falls_due_at(dues[index].units + 1, shares[index]))
  hand_out_rest(edit amounts, total, dues, deadlines)
  amounts
}

// The lowest whole total at which a share's due reaches `units`. For a small share, that can be far
// past the largest amount.
fn falls_due_at(units: Int, share: Fraction) -> Nat {
  big.NatDivision { quotient, remainder } = divide(times(share.denominator, units), share.numerator)
  if remainder.is_zero() { quotient } else { quotient.add(Nat.from_u64(1)) }
}

// Returns -1, 0 or 1, as an amount is below, at or above a share's exact due on the total.
internal fn compare_with_due(amount: Amount, share: Fraction, total: Amount) -> Int {
  times(share.denominator, amount).compare(times(share.numerator, total))
}

// An exact share of a total, which is `units` and `remainder / denominator` of one more.
type Due { units: Amount, remainder: Nat, denominator: Nat }

fn due_on(total: Amount, share: Fraction) -> Due {
  big.NatDivision { quotient, remainder } = divide(times(share.numerator, total), share.denominator)
  units = quotient.to_u64() else panic("no share is more than the whole")
  Due { units: Int(units), remainder, denominator: share.denominator }
}

// Whether rounding down takes more from this due than from the other.
fn Due.loses_more_than(self, other: Due) -> Bool {
  // Most ties are between equal shares, and this spares them two long multiplications.
  if @denominator == other.denominator { return @remainder.compare(other.remainder) > 0 }
  @remainder.mul(other.denominator).compare(other.remainder.mul(@denominator)) > 0
}

// A larger loss never has a higher rank, so ranks don't change who goes first. But they tell nearly
// all unequal losses apart, and for shares with long terms, they're much quicker to compare.
fn rank_by_loss(due: Due) -> Nat {
  if due.remainder.is_zero() { return Nat.zero() }  // They aren't in line.
  divide(times(due.denominator, 1 << 32), due.remainder).quotient
}

// Returns, in order, those whose amount is their due rounded down, and less than their exact due.
fn below_their_dues(dues: [Due], amounts: [Amount]) -> List<Size> {
  var line = List<Size>()
  for index, due in dues {
    if amounts[index] == due.units and not due.remainder.is_zero() { line.push(index) }
  }

  line
}

// Gives one unit each to those below their due, until the amounts come to the total. The lowest
// rank goes first, then the largest loss, and then whoever is listed first.
fn hand_out_rest(edit amounts: List<Amount>, total: Amount, dues: [Due], ranks: [Nat]) {
  var line = below_their_dues(dues, amounts)
  line.sort_with((a, b) => {
    order = ranks[a].compare(ranks[b])
    order < 0 or order == 0 and dues[a].loses_more_than(dues[b])
  })

  left_over = total - amounts.sum()
  for index in line[..left_over] { amounts[index] += 1 }
}

fn times(number: Nat, factor: Int) -> Nat { number.mul(Nat.from_u64(u64(factor))) }
