// Pays a distribution's shares out in whole units, such as cents.
part of shares

// What one recipient is paid.
pub data Allotment { recipient: Text, amount: Amount, is_fallback: Bool }

// All that's been paid of a total. Everyone has less than one unit more or less than their due.
pub type Payout {
  pub readonly total: Amount,

  // One for each recipient, in the order of the shares.
  pub readonly allotments: List<Allotment>,

  payees: Frozen<Payees>,
}

// Each case holds the number that was refused.
pub type PaymentError = amount_out_of_range(Int) | total_too_large(Int) | places_out_of_range(Int)

pub PaymentError is Shown {
  fn text(self) -> Text {
    match self {
      :amount_out_of_range(amount) => "an amount has to be from 0 to 10^18, and {amount} isn't"
      :total_too_large(amount) => "a payment of {amount} would take the running total past 10^18"
      :places_out_of_range(places) => "decimal places have to be from 0 to 18, and {places} isn't"
    }
  }
}

// Pays an amount once. Everyone gets their due rounded down, and the units left over go one each to
// those who lost most by that, or in a tie, to whoever is listed first.
pub fn Distribution.pay(self, amount: Int) -> Payout fails PaymentError {
  total = Amount.of(amount) else fail :amount_out_of_range(amount)
  payees = Frozen.of(Payees.new(self))
  Payout { total, allotments: payees.allot(round_once(payees.fractions(), total)), payees }
}

// Returns zero for a member or a fallback who has no share, and none for any other name.
pub fn Payout.amount_of(self, name: Str) -> Int? { @payees.amount_of(name, @allotments) }

// A distribution, with an index of its shares by name.
type Payees { distribution: Distribution, indexes: Map<Text, Size> }

fn Payees.new(distribution: Distribution) -> Payees {
  var indexes = Map<Text, Size>()
  for index, share in distribution.shares { indexes[share.recipient] = index }
  Payees { distribution, indexes }
}

fn Payees.fractions(self) -> List<Fraction> { @distribution.shares.map(share => share.fraction) }

fn Payees.allot(self, amounts: [Amount]) -> List<Allotment> {
  List.filled_by(amounts.size, index => Allotment {
    recipient: @distribution.shares[index].recipient,
    amount: amounts[index],
    is_fallback: @distribution.shares[index].is_fallback,
  })
}

fn Payees.amount_of(self, name: Str, allotments: [Allotment]) -> Int? {
  if @indexes.get(name) is some(index) { return allotments[index].amount }
  if @distribution.tree.has(name) or @distribution.fallback == name { 0 } else { none }
}
