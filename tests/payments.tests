// Paying in whole units, as a caller sees it.
import shares { Allotment, PaymentError, Rule }
import /samples { family, outline }

const most = 1_000_000_000_000_000_000

fn amounts_in(allotments: [Allotment]) -> List<Int> { allotments.map(paid => paid.amount) }

fn once(rule: Rule, amount: Int) -> List<Int> {
  amounts_in(shares.distribute(family(), rule).pay(amount).allotments)
}

// By branch, Ben has 1/2 and the others have 1/8 each.
fn half_and_eighths() -> shares.Distribution {
  tree = outline("Ada\n  Ben*\n  Eve\n    Flo*\n    Gus*\n    Ivy*\n    Jo*")
  shares.distribute(tree, :by_branch)
}

expect once(:by_generation, 25000000) == [8333333, 5555556, 5555556, 5555555]
expect once(:by_branch, 100) == [33, 33, 17, 17]
expect once(:by_branch, 0) == [0, 0, 0, 0]
expect amounts_in(half_and_eighths().pay(5).allotments) == [2, 1, 1, 1, 0]

expect once(:by_generation, most)
  == [333333333333333334, 222222222222222222, 222222222222222222, 222222222222222222]

test "a payout lists every recipient in order, even those paid nothing" {
  payout = shares.distribute(family(), :by_branch).pay(2)
  expect payout.total == 2
  expect payout.allotments.map(paid => (paid.recipient, paid.amount, paid.is_fallback))
    == [("Ben", 1, false), ("Dee", 1, false), ("Flo", 0, false), ("Gus", 0, false)]
}

test "a payout marks the fallback" {
  payout = shares.distribute(outline("Ada\n  Ben"), each(Rule.all), "the library").pay(705)
  expect payout.allotments
    == [Allotment { recipient: "the library", amount: 705, is_fallback: true }]
  expect payout.amount_of("the library") == 705 and payout.amount_of("Ben") == 0
}

test "one name can be looked up in a payout" {
  payout = shares.distribute(family(), :by_generation, fallback: "State").pay(25000000)
  expect payout.amount_of("Flo") == 5555556 and payout.amount_of("Gus") == 5555555
  expect payout.amount_of(each("Ada", "Kit", "Hal", "State")) == 0
  expect payout.amount_of("Zed") is none
}

test "an amount out of range isn't paid" {
  amount = each(-1, most + 1, Int.min_value(), Int.max_value())
  expect once(:by_generation, amount) fails :amount_out_of_range(amount)
}

expect "{PaymentError.amount_out_of_range(-1)}"
  == "an amount has to be from 0 to 10^18, and -1 isn't"
