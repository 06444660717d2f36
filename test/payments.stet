// A payment should take time in step with the number of recipients, whatever the amount, and
// however many payments came before it.
import shares { Allotment, Distribution, Payout, Tree }
import /tests/helpers/limits { most }
import /tests/helpers/scripts { add_growing_branches, check }

// A line of descent that loses two thirds at each generation, and then has `branches` branches, of
// which the nth has n takers. The branches take turns in the list, so that it's far from sorted.
fn spread(generations: Int, branches: Int) -> Distribution {
  var tree = Tree.new("0", can_receive: false)
  for n in 1..=generations {
    for name in ["left {n}", "right {n}"] { tree.add(name, parent: "{n - 1}", can_receive: true) }
    tree.add("{n}", parent: "{n - 1}", can_receive: false)
  }

  add_growing_branches(edit tree, "{generations}", branches, :in_turns)
  shares.distribute(tree, :by_branch)
}

fn sum_of(allotments: [Allotment]) -> Int { allotments.sum(paid => Int(paid.amount)) }

// Each payment should take a few seconds at most, and so should looking everyone up.
fn check_many_recipients(found: Distribution) {
  var account = found.open_account()
  for amount in [777_777, most - 777_777] {
    start = Clock.monotonic()
    payout = found.pay(amount)
    payment = account.pay(amount)
    check(sum_of(payout.allotments) == amount, "the amount is paid out")
    check(sum_of(payment.allotments) == amount, "the payment is paid out")
    for index, share in found.shares {
      name = share.recipient
      check(payout.amount_of(name) == payout.allotments[index].amount, "the payout has {name}")
      check(payment.amount_of(name) == payment.allotments[index].amount, "the payment has {name}")
    }

    check(Clock.monotonic() - start < 60s, "paying both ways takes under a minute")
    check_favoring(found, payout)
  }

  check(sum_of(account.paid.allotments) == most, "the account has paid out its total")
}

// Names the recipient who's listed last, and whose share is the smallest.
fn check_favoring(found: Distribution, plain: Payout) {
  last = found.shares.size - 1
  start = Clock.monotonic()
  payout = found.pay_favoring(plain.total, found.shares[last].recipient)
  check(Clock.monotonic() - start < 30s, "paying with a name takes under half a minute")
  check(sum_of(payout.allotments) == plain.total, "the amount is paid out with a name")
  check(payout.allotments[last].amount >= plain.allotments[last].amount, "being named is no loss")
  check(payout.allotments[last].amount > 0, "even the smallest due is rounded up")
}

// This should take about a second. It would take hours if a payment went over the earlier ones, or
// over the members who have no share.
fn check_long_history(payments: Int) {
  var tree = Tree.new("root", can_receive: false)
  for n in 0..200_000 { tree.add("{n}", parent: "root", can_receive: n < 3) }
  var account = shares.distribute(tree, :by_head).open_account()
  start = Clock.monotonic()
  for n in 0..payments {
    odd_one = account.pay(most / payments).allotments[n % 3]
    check(odd_one.amount == most / payments / 3 + 1, "the odd unit goes to each in turn")
    check(Clock.monotonic() - start < 60s, "all the payments take under a minute")
  }

  check(account.paid.total == most, "every payment is counted")
}

fn main() {
  check_many_recipients(spread(0, 1415))      // About a million recipients.
  check_many_recipients(spread(10_000, 100))  // Denominators of thousands of digits.
  check_long_history(1_000_000)
}
