// Paying in whole units, as a caller sees it.
import shares { Account, Allotment, PaymentError, Rule, Tree }
import ./helpers/limits { most }
import ./helpers/payouts { amounts_in, last_line }
import ./helpers/samples { family, outline }

fn once(rule: Rule, amount: Int) -> List<Int> {
  amounts_in(shares.distribute(family(), rule).pay(amount).allotments)
}

// By branch, Ben has 1/2 and the others have 1/8 each.
fn half_and_eighths() -> shares.Distribution {
  tree = outline("Ada\n  Ben*\n  Eve\n    Flo*\n    Gus*\n    Ivy*\n    Jo*")
  shares.distribute(tree, :by_branch)
}

expect once(:by_generation, 25000000) == [8333333, 5555556, 5555556, 5555555]
expect once(:by_branch, 100) == [33, 33, 17, 17]
expect once(:by_branch, 0) == [0, 0, 0, 0]
expect amounts_in(half_and_eighths().pay(5).allotments) == [2, 1, 1, 1, 0]

expect once(:by_generation, most)
  == [333333333333333334, 222222222222222222, 222222222222222222, 222222222222222222]

test "a payout lists every recipient in order, even those paid nothing" {
  payout = shares.distribute(family(), :by_branch).pay(2)
  expect payout.total == 2
  expect payout.allotments.map(paid => (paid.recipient, paid.amount, paid.is_fallback))
    == [("Ben", 1, false), ("Dee", 1, false), ("Flo", 0, false), ("Gus", 0, false)]
}

test "shares are listed, and ties are broken, in the order that members were added" {
  var tree = Tree.new("Ada", can_receive: false)
  tree.add("Eve", parent: "Ada", can_receive: false)
  tree.add("Gus", parent: "Eve", can_receive: true)
  tree.add("Ben", parent: "Ada", can_receive: true)
  tree.add("Flo", parent: "Eve", can_receive: true)
  found = shares.distribute(tree, :by_head)
  expect found.shares.map(share => "{share.recipient} {share.fraction}")
    == ["Gus 1/3", "Ben 1/3", "Flo 1/3"]
  expect amounts_in(found.pay(100).allotments) == [34, 33, 33]
  expect amounts_in(found.pay(101).allotments) == [34, 34, 33]
}

test "a payout marks the fallback" {
  payout = shares.distribute(outline("Ada\n  Ben"), each(Rule.all), "the library").pay(705)
  expect payout.allotments
    == [Allotment { recipient: "the library", amount: 705, is_fallback: true }]
  expect payout.amount_of("the library") == 705 and payout.amount_of("Ben") == 0
}

test "one name can be looked up in a payout" {
  payout = shares.distribute(family(), :by_generation, fallback: "State").pay(25000000)
  expect payout.amount_of("Flo") == 5555556 and payout.amount_of("Gus") == 5555555
  expect payout.amount_of(each("Ada", "Kit", "Hal", "State")) == 0
  expect payout.amount_of("Zed") is none
}

test "an amount out of range isn't paid" {
  amount = each(-1, most + 1, Int.min_value(), Int.max_value())
  expect once(:by_generation, amount) fails :amount_out_of_range(amount)
}

expect "{PaymentError.amount_out_of_range(-1)}"
  == "an amount has to be from 0 to 10^18, and -1 isn't"

test "a payout adds a line to a recipient's explanation" {
  payout = shares.distribute(family(), :by_generation).pay(25000000)
  expect payout.explain("Gus", places: 2) == """
    Gus receives 2/9 by generation.
      Ada passes down the whole.
      Eve passes down 1/3, from 1 split 3 ways.
      Gus takes 2/9, from 2 pooled portions of 1/3 split 3 ways.
    Gus is paid 55555.55 of 250000.00, rounded down.
    """

  expect last_line(payout.explain("Flo", 2)) == "Flo is paid 55555.56 of 250000.00, rounded up."
}

test "a recipient who's paid nothing is told so" {
  found = shares.distribute(family(), :by_branch)
  expect last_line(found.pay(2).explain("Gus", 2)) == "Gus is paid 0.00 of 0.02, rounded down."
  expect last_line(found.pay(0).explain("Gus", 0)) == "Gus is paid 0 of 0, exactly."
}

test "a payout explains anyone without a share as the distribution does" {
  found = shares.distribute(family(), :by_generation, fallback: "State")
  payout = found.pay(25000000)
  expect payout.explain("Kit", 2) == "Kit receives nothing, because Ben takes their branch."
  for name in ["Ada", "Hal", "State"] { expect payout.explain(name, 2) == found.explain(name) }
  expect payout.explain("Zed", 2) is none
}

test "a payout explains the fallback who receives" {
  payout = shares.distribute(outline("Ada\n  Ben"), each(Rule.all), "the library").pay(705)
  expect payout.explain("the library", 2) == """
    the library receives the whole as the fallback, because nobody in the tree can receive.
    the library is paid 7.05 of 7.05, exactly.
    """
}

test "an explanation can have 18 decimal places" {
  found = shares.distribute(family(), :by_generation)
  expect last_line(found.pay(most).explain("Ben", 18))
    == "Ben is paid 0.333333333333333334 of 1.000000000000000000, rounded up."
  expect last_line(found.pay(3).explain("Ben", 18))
    == "Ben is paid 0.000000000000000001 of 0.000000000000000003, exactly."
}

test "decimal places out of range are refused, whoever is asked about" {
  places = each(-1, 19, Int.min_value(), Int.max_value())
  payout = shares.distribute(family(), :by_generation).pay(most)
  expect payout.explain(each("Ben", "Kit", "Zed"), places) fails :places_out_of_range(places)
}

expect "{PaymentError.places_out_of_range(19)}"
  == "decimal places have to be from 0 to 18, and 19 isn't"

fn pay(edit account: Account, amount: Int) -> List<Int> {
  amounts_in(account.pay(amount).allotments)
}

test "an account opens with nothing paid" {
  account = shares.distribute(family(), each(Rule.all)).open_account()
  expect account.paid.total == 0 and amounts_in(account.paid.allotments) == [0, 0, 0, 0]
  expect last_line(account.explain("Ben", 2)) == "Ben is paid 0.00 of 0.00, exactly."
}

test "an account passes the odd unit around, even if the tree changes" {
  var tree = family()
  var account = shares.distribute(tree, :by_generation).open_account()
  expect pay(edit account, 100) == [34, 22, 22, 22]
  if each(false, true) { tree.mark("Ben", can_receive: false) }
  expect pay(edit account, 100) == [33, 23, 22, 22]
  expect pay(edit account, 100) == [33, 22, 23, 22]
  expect account.paid.total == 300 and amounts_in(account.paid.allotments) == [100, 67, 67, 66]
  expect last_line(account.explain("Ben", 2)) == "Ben is paid 1.00 of 3.00, exactly."
}

test "if next units fall due together, whoever is further below goes first" {
  var account = shares.distribute(family(), :by_branch).open_account()
  expect pay(edit account, 100) == [33, 33, 17, 17]
  expect pay(edit account, 100) == [34, 34, 16, 16]
  expect pay(edit account, 100) == [33, 33, 17, 17]
}

test "the next unit to fall due goes first, so a first payment can differ from paying once" {
  var account = half_and_eighths().open_account()
  expect pay(edit account, 5) == [3, 1, 1, 0, 0]
  expect pay(edit account, 1) == [0, 0, 0, 1, 0]
  expect pay(edit account, 2) == [1, 0, 0, 0, 1]
}

test "an account refuses what's out of range, and is unchanged by that" {
  var account = shares.distribute(family(), :by_head).open_account()
  expect pay(edit account, 1) == [1, 0, 0, 0]
  for amount in [-1, most + 1, Int.min_value(), Int.max_value()] {
    expect account.pay(amount) fails :amount_out_of_range(amount)
  }

  expect account.pay(most) fails :total_too_large(most)
  expect account.explain("Ben", 19) fails :places_out_of_range(19)
  expect account.paid.total == 1
  expect pay(edit account, 0) == [0, 0, 0, 0]
  expect pay(edit account, 1) == [0, 1, 0, 0]
  _ = account.pay(most - 2)
  expect amounts_in(account.paid.allotments) == List.filled(4, 250000000000000000)
  expect account.pay(1) fails :total_too_large(1)
  expect pay(edit account, 0) == [0, 0, 0, 0]
}

expect "{PaymentError.total_too_large(1)}"
  == "a payment of 1 would take the running total past 10^18"

test "one name can be looked up in a payment, and in the totals so far" {
  var account = shares.distribute(family(), :by_generation, fallback: "State").open_account()
  first = account.pay(100)
  second = account.pay(100)
  expect first.amount == 100 and first.amount_of("Dee") == 22 and second.amount_of("Dee") == 23
  expect account.paid.amount_of("Dee") == 45
  for name in ["Kit", "State"] {
    expect second.amount_of(name) == 0 and account.paid.amount_of(name) == 0
  }

  expect second.amount_of("Zed") is none and account.paid.amount_of("Zed") is none
}

test "an account marks the fallback" {
  var account = shares.distribute(outline("Ada"), each(Rule.all), "State").open_account()
  _ = account.pay(3)
  expect account.pay(4).allotments
    == [Allotment { recipient: "State", amount: 4, is_fallback: true }]
  expect account.paid.allotments == [Allotment { recipient: "State", amount: 7, is_fallback: true }]
}

test "a copy of an account goes its own way" {
  var original = shares.distribute(family(), :by_generation).open_account()
  _ = original.pay(100)
  var copied = copy original
  expect pay(edit copied, 200) == [66, 45, 45, 44]
  expect original.paid.total == 100 and amounts_in(original.paid.allotments) == [34, 22, 22, 22]
  expect pay(edit original, 100) == [33, 23, 22, 22]
  expect copied.paid.total == 300
}

test "an account is restored by repeating its payments, and not by paying their sum" {
  found =
    shares.distribute(outline("Ada\n  Ben*\n  Cy*\n  Eve\n    Flo*\n    Gus*\n    Jo*"), :by_branch)
  var in_turn = found.open_account(), at_once = found.open_account()
  for amount in [3, 1] { _ = in_turn.pay(amount) }
  expect amounts_in(in_turn.paid.allotments) == [2, 1, 1, 0, 0]
  expect pay(edit at_once, 4) == [2, 2, 0, 0, 0]
}

test "a larger amount can pay someone less if it's paid once, but not in an account" {
  tree = outline("Ada\n  Ben*\n  Cy*\n  Eve\n    Flo*\n    Gus*\n    Ivy*")
  found = shares.distribute(tree, :by_branch)
  expect amounts_in(found.pay(1003).allotments) == [334, 334, 112, 112, 111]
  expect amounts_in(found.pay(1004).allotments) == [335, 335, 112, 111, 111]

  var account = found.open_account()
  expect pay(edit account, 1003) == [335, 335, 111, 111, 111]
  expect pay(edit account, 1) == [0, 0, 1, 0, 0]
}
