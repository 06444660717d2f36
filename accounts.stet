// Running accounts, which round on the total so far, so that nobody loses the odd unit every time.
part of shares

// `paid` has the running total, and what each recipient has been paid of it.
pub type Account { pub readonly paid: Payout }
  claim can_keep_up(
    fractions_of(@paid.payees.distribution.shares),
    amounts_in(@paid.allotments),
    @paid.total,
  )

// How one payment into an account was divided.
pub type Payment {
  pub readonly amount: Amount,

  // One for each recipient, in the order of the shares.
  pub readonly allotments: List<Allotment>,

  payees: Frozen<Payees>,
}
  claim divides(@allotments, @amount, @payees.distribution.shares)

// Opens an account on these shares, with nothing paid.
pub fn Distribution.open_account(self) -> Account {
  claim never panics
  claim terminates
  claim result.paid.total == 0 and identical(result.paid.payees.distribution, self)

  proof empty_account_keeps_up(fractions_of(@shares), List.filled(@shares.size, 0))
  payees = Frozen.of(Payees.new(self))
  allotments = payees.allot(List.filled(@shares.size, Amount(0)))
  Account { paid: Payout { total: 0, allotments, payees } }
}

// Takes a payment, and returns what each recipient gets from it. A failure changes nothing.
pub fn Account.pay(edit self, amount: Int) -> Payment fails PaymentError {
  spec earlier = old @paid
  spec distribution = earlier.payees.distribution

  claim never panics except ["deep recursion"]
  claim terminates
  claim if amount < 0 or amount > 10.power(18) {
    fails :amount_out_of_range(culprit) and culprit == amount
  } else if earlier.total + amount > 10.power(18) {
    fails :total_too_large(culprit) and culprit == amount
  } else {
    succeeds and result.amount == amount and @paid.total == earlier.total + amount
  }

  claim if fails { identical(self, old self) }
  claim identical(@paid.payees.distribution, distribution)
  claim if succeeds { identical(result.payees.distribution, distribution) }
  claim if succeeds {
    every index, allotment in result.allotments {
      @paid.allotments[index].amount == earlier.allotments[index].amount + allotment.amount
    }
  }

  claim if succeeds {
    is_rounded_running(
      fractions_of(distribution.shares),
      amounts_in(earlier.allotments),
      @paid.total,
      amounts_in(@paid.allotments),
    )
  }

  added = Amount.of(amount) else fail :amount_out_of_range(amount)
  total = Amount.of(@paid.total + added) else fail :total_too_large(amount)
  payees = @paid.payees
  before = @paid.allotments.map(allotment => allotment.amount)
  after = round_running(payees.fractions(), before, total)
  prove after.size == before.size
  prove every index in 0..after.size { after[index] >= before[index] }
  parts = List.filled_by(after.size, index => Amount(after[index] - before[index]))
  payment = Payment { amount: added, allotments: payees.allot(parts), payees }
  @paid = Payout { total, allotments: payees.allot(after), payees }
  payment
}

// Returns zero for a member or a fallback who has no share, and none for any other name.
pub fn Payment.amount_of(self, name: Str) -> Int? {
  claim never panics
  claim terminates
  claim is_amount_of(result, name, @allotments, @payees.distribution)

  @payees.amount_of(name, @allotments)
}
