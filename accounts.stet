// Running accounts, which round on the total so far, so that nobody loses the odd unit every time.
part of shares

// `paid` has the running total, and what each recipient has been paid of it.
pub type Account { pub readonly paid: Payout }

// How one payment into an account was divided.
pub type Payment {
  pub readonly amount: Amount,

  // One for each recipient, in the order of the shares.
  pub readonly allotments: List<Allotment>,

  payees: Frozen<Payees>,
}

// Opens an account on these shares, with nothing paid.
pub fn Distribution.open_account(self) -> Account {
  payees = Frozen.of(Payees.new(self))
  allotments = payees.allot(List.filled(@shares.size, Amount(0)))
  Account { paid: Payout { total: 0, allotments, payees } }
}

// Takes a payment, and returns what each recipient gets from it. A failure changes nothing.
pub fn Account.pay(edit self, amount: Int) -> Payment fails PaymentError {
  added = Amount.of(amount) else fail :amount_out_of_range(amount)
  total = Amount.of(@paid.total + added) else fail :total_too_large(amount)
  payees = @paid.payees
  before = @paid.allotments.map(allotment => allotment.amount)
  after = round_running(payees.fractions(), before, total)
  parts = List.filled_by(after.size, index => Amount(after[index] - before[index]))
  payment = Payment { amount: added, allotments: payees.allot(parts), payees }
  @paid = Payout { total, allotments: payees.allot(after), payees }
  payment
}

// Returns zero for a member or a fallback who has no share, and none for any other name.
pub fn Payment.amount_of(self, name: Str) -> Int? { @payees.amount_of(name, @allotments) }
