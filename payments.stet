// Pays a distribution's shares out in whole units, such as cents.
part of shares

// What one recipient is paid.
pub data Allotment { recipient: Text, amount: Amount, is_fallback: Bool }

// All that's been paid of a total. Each recipient is less than one unit from their exact due.
pub type Payout {
  pub readonly total: Amount,

  // One for each recipient, in the order of the shares.
  pub readonly allotments: List<Allotment>,

  payees: Frozen<Payees>,
}
  claim divides(@allotments, @total, @payees.distribution.shares)
  claim are_close(fractions_of(@payees.distribution.shares), @total, amounts_in(@allotments))

// Each case holds the number that was refused.
pub type PaymentError = amount_out_of_range(Int) | total_too_large(Int) | places_out_of_range(Int)

pub PaymentError is Shown {
  fn text(self) -> Text {
    claim never panics
    claim terminates

    match self {
      :amount_out_of_range(amount) => "an amount has to be from 0 to 10^18, and {amount} isn't"
      :total_too_large(amount) => "a payment of {amount} would take the running total past 10^18"
      :places_out_of_range(places) => "decimal places have to be from 0 to 18, and {places} isn't"
    }
  }
}

// A name that's neither a member's nor the fallback's. It isn't a case of PaymentError, so that
// callers who name nobody don't have to match it.
pub data UnknownName { name: Text }

pub UnknownName is Shown {
  fn text(self) -> Text {
    claim never panics
    claim terminates

    "{printable(@name)} is neither a member of the tree as it was distributed, nor the fallback"
  }
}

// Pays an amount once. Everyone gets their due rounded down, and the units left over go one each to
// those who lost most by that, or in a tie, to whoever is listed first.
pub fn Distribution.pay(self, amount: Int) -> Payout fails PaymentError {
  claim never panics except ["deep recursion"]
  claim terminates
  claim succeeds == (0 <= amount <= 10.power(18))
  claim if fails { fails :amount_out_of_range(culprit) and culprit == amount }
  claim if succeeds {
    result.total == amount and identical(result.payees.distribution, self)
  }

  claim if succeeds {
    is_rounded_once(fractions_of(@shares), amount, amounts_in(result.allotments))
  }

  total = Amount.of(amount) else fail :amount_out_of_range(amount)
  @pay_once(total, favored: none)
}

// Pays an amount as `pay` does, but with a member or the fallback first in line for the units left
// over. They still get one at most, and none if they have no share or their due is a whole number.
pub fn Distribution.pay_favoring(self, amount: Int, name: Str) -> Payout
    fails PaymentError | UnknownName {
  claim never panics except ["deep recursion"]
  claim terminates
  claim if amount < 0 or amount > 10.power(18) {
    fails PaymentError.amount_out_of_range(culprit) and culprit == amount
  } else if not @tree.has(name) and @fallback != name {
    fails UnknownName { name: culprit } and culprit == name
  } else {
    succeeds and result.total == amount and identical(result.payees.distribution, self)
  }

  claim if succeeds { result.favors(name) }

  total = Amount.of(amount) else fail PaymentError.amount_out_of_range(amount)
  if not @knows(name) { fail UnknownName { name } }
  @pay_once(total, favored: name)
}

// The person named is never paid less than they would be with nobody named. Unless they're paid
// more, nobody's amount changes.
pub proof fn favoring_does_no_harm(distribution: Distribution, amount: Amount, name: Str) {
  require distribution.tree.has(name) or distribution.fallback == name

  claim distribution.pay_favoring(amount, name).amount_of(name) is some(paid)
    and distribution.pay(amount).amount_of(name) is some(usual)
    and paid >= usual
    and if paid == usual {
      distribution.pay_favoring(amount, name).allotments == distribution.pay(amount).allotments
    }

  compare_payouts(distribution.pay_favoring(amount, name), distribution.pay(amount), name)
}

// If every due is a whole number, so that nothing is left over, a name changes no amount.
pub proof fn favoring_needs_a_unit_left_over(
  distribution: Distribution,
  amount: Amount,
  name: Str,
) {
  require distribution.tree.has(name) or distribution.fallback == name
  require every share in distribution.shares {
    amount * share.fraction.top() % share.fraction.bottom() == 0
  }

  claim distribution.pay_favoring(amount, name).allotments == distribution.pay(amount).allotments

  whole_dues_are_paid_alike(distribution.pay_favoring(amount, name), distribution.pay(amount))
}

fn Distribution.pay_once(self, total: Amount, favored: Str?) -> Payout {
  payees = Frozen.of(Payees.new(self))
  index: Size? = if favored is some(name) { payees.indexes.get(name) } else { none }
  Payout { total, allotments: payees.allot(round_once(payees.fractions(), total, index)), payees }
}

// Returns zero for a member or a fallback who has no share, and none for any other name.
pub fn Payout.amount_of(self, name: Str) -> Int? {
  claim never panics
  claim terminates
  claim is_amount_of(result, name, @allotments, @payees.distribution)

  @payees.amount_of(name, @allotments)
}

// A distribution, with an index of its shares by name.
type Payees { distribution: Distribution, indexes: Map<Text, Size> }
  claim every index, share in @distribution.shares { @indexes.get(share.recipient) == index }
  claim every name, index in @indexes {
    index < @distribution.shares.size and @distribution.shares[index].recipient == name
  }

fn Payees.new(distribution: Distribution) -> Payees {
  claim identical(result.distribution, distribution)

  var indexes = Map<Text, Size>()
  for index, share in distribution.shares {
    proof distribution.recipient_is_new(index)
    indexes[share.recipient] = index
  }

  Payees { distribution, indexes }
}

fn Payees.fractions(self) -> List<Fraction> { @distribution.shares.map(share => share.fraction) }

fn Payees.allot(self, amounts: [Amount]) -> List<Allotment> {
  proved require amounts.size == @distribution.shares.size

  claim lists_recipients(result, @distribution.shares) and amounts_in(result) == amounts

  List.filled_by(amounts.size, index => Allotment {
    recipient: @distribution.shares[index].recipient,
    amount: amounts[index],
    is_fallback: @distribution.shares[index].is_fallback,
  })
}

fn Payees.amount_of(self, name: Str, allotments: [Allotment]) -> Int? {
  proved require lists_recipients(allotments, @distribution.shares)

  claim is_amount_of(result, name, allotments, @distribution)

  if @indexes.get(name) is some(index) { return allotments[index].amount }
  if @distribution.knows(name) { 0 } else { none }
}

// The claims are written in terms of these definitions, which are never compiled.

spec fn amounts_in(allotments: [Allotment]) -> [Int] {
  allotments.map(allotment => Int(allotment.amount))
}

spec fn lists_recipients(allotments: [Allotment], shares: [Share]) -> Bool {
  allotments.size == shares.size and every index, share in shares {
    allotments[index].recipient == share.recipient
      and allotments[index].is_fallback == share.is_fallback
  }
}

// An amount is handed out exactly, only to those with a share, and nobody's part is negative.
spec fn divides(allotments: [Allotment], amount: Int, shares: [Share]) -> Bool {
  lists_recipients(allotments, shares)
    and amounts_in(allotments).sum() == amount
    and every allotment in allotments { allotment.amount >= 0 }
}

// Naming someone who has no share is like naming nobody.
spec fn Payout.favors(self, name: Str) -> Bool {
  shares = @payees.distribution.shares
  match shares.find_where(share => share.recipient == name) {
    some(index) => is_rounded_favoring(fractions_of(shares), @total, index, amounts_in(@allotments))
    none => is_rounded_once(fractions_of(shares), @total, amounts_in(@allotments))
  }
}

spec fn is_amount_of(
  answer: Int?,
  name: Str,
  allotments: [Allotment],
  distribution: Distribution,
) -> Bool {
  if any allotment in allotments { allotment.recipient == name } {
    every allotment in allotments {
      if allotment.recipient == name { answer == Int(allotment.amount) }
    }
  } else if distribution.tree.has(name) or distribution.fallback == name {
    answer == 0
  } else {
    answer is none
  }
}
