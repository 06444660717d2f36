// Compares payments with a slow, plain model of the rules for paying in NOTES.md. It starts from
// the package's shares, which model.tests checks. It never divides or sorts: it finds each number
// by searching, and hands out units one at a time.
import big { Integer }
import shares { Allotment, Distribution, Rule, Tree }
import ./helpers/drawing { drawn_rows, tree_of }
import ./helpers/limits { most }

// A share, as `weight` parts of a `whole` that's the same for everyone.
data Stake { weight: Integer, whole: Integer }

fn stakes_in(distribution: Distribution) -> List<Stake> {
  var whole = big.Nat.from_u64(1)
  for bottom in Set.of(distribution.shares.map(share => share.fraction.denominator)) {
    whole = whole.mul(bottom)
  }

  distribution.shares.map(share => {
    weight = lowest_where(n => {
      n.magnitude.mul(share.fraction.denominator).compare(whole.mul(share.fraction.numerator)) >= 0
    })

    Stake { weight, whole: whole.to_integer() }
  })
}

// The lowest whole number that passes a test, which every higher one passes too.
fn lowest_where(passes: fn(Integer) -> Bool) -> Integer {
  var bits = 0
  while not passes(Integer.from_int(1).shl(bits)) { bits += 1 }
  var failing = Integer.from_int(-1)
  for bit in reverse 0..=bits {
    next = failing.add(Integer.from_int(1).shl(bit))
    if not passes(next) { failing = next }
  }

  failing.add_int(1)
}

// How far an amount is below the due on a total, in parts of a unit.
fn Stake.below(self, amount: Int, total: Int) -> Integer {
  @weight.mul_int(total).sub(@whole.mul_int(amount))
}

fn Stake.due_rounded_down(self, total: Int) -> Int {
  too_much = lowest_where(n => @whole.mul(n).compare(@weight.mul_int(total)) > 0)
  (too_much.to_int() else panic("it's near the total")) - 1
}

fn Stake.next_unit_at(self, amount: Int) -> Integer {
  lowest_where(total => @weight.mul(total).compare(@whole.mul_int(amount + 1)) >= 0)
}

fn model_once(stakes: [Stake], total: Int, named: Int? = none) -> List<Int> {
  var paid = stakes.map(stake => stake.due_rounded_down(total))

  // What's left over goes to the person named, for as long as they're below their due.
  if named is some(index) {
    while paid.sum() < total and stakes[index].below(paid[index], total).sign() > 0 {
      paid[index] += 1
    }
  }

  while paid.sum() < total {
    var first = 0
    for index, stake in stakes {
      lost = stake.below(paid[index], total)
      if lost.compare(stakes[first].below(paid[first], total)) > 0 { first = index }
    }

    paid[first] += 1
  }

  paid
}

fn model_running(stakes: [Stake], before: [Int], total: Int) -> List<Int> {
  var paid = copy before
  for index, stake in stakes {
    if paid[index] < stake.due_rounded_down(total) { paid[index] = stake.due_rounded_down(total) }
  }

  next_at = List.filled_by(stakes.size, index => stakes[index].next_unit_at(paid[index]))
  while paid.sum() < total {
    var first: Int? = none
    for index, stake in stakes {
      below = stake.below(paid[index], total)
      if below.sign() <= 0 { continue }
      if first is some(rival) {
        lateness = next_at[index].compare(next_at[rival])
        if lateness > 0 { continue }
        if lateness == 0 and below.compare(stakes[rival].below(paid[rival], total)) <= 0 {
          continue
        }
      }

      first = index
    }

    paid[first else panic("someone is below their due")] += 1
  }

  paid
}

// Puts the point in by counting digits.
fn model_amount(amount: Int, places: Int) -> Text {
  digits = "{amount}".pad_start(places + 1, '0')
  point = digits.size - places
  "{digits[..point]}.{digits[point..]}".trim_suffix(".")
}

fn expect_allotted(found: Distribution, allotments: [Allotment], amounts: [Int], sum: Int) {
  expect allotments.map(paid => (paid.recipient, paid.is_fallback))
    == found.shares.map(share => (share.recipient, share.is_fallback))
  expect allotments.map(paid => Int(paid.amount)) == amounts
  expect amounts.sum() == sum and amounts.all(amount => amount >= 0)
}

fn expect_true_payout(found: Distribution, stakes: [Stake], payout: shares.Payout, paid: [Int]) {
  expect_allotted(found, payout.allotments, paid, payout.total)
  for index, share in found.shares {
    name = share.recipient
    below = stakes[index].below(paid[index], payout.total)
    expect below.abs().compare(stakes[index].whole) < 0
    expect payout.amount_of(name) == paid[index]

    places = (payout.total + index) % 19
    amounts = "{model_amount(paid[index], places)} of {model_amount(payout.total, places)}"
    verdict = ["rounded up", "exactly", "rounded down"][below.sign() + 1]
    expect payout.explain(name, places)
      == "{found.explain(name) else ""}\n{name} is paid {amounts}, {verdict}."
  }
}

// Pays each amount once, and into one account.
fn expect_agreement(found: Distribution, amounts: [Int]) {
  stakes = stakes_in(found)
  var account = found.open_account(), paid = List.filled(stakes.size, 0), total = 0
  for amount in amounts {
    payout = found.pay(amount)
    expect payout.total == amount
    expect_true_payout(found, stakes, payout, model_once(stakes, amount))
    if total + amount > most {
      expect account.pay(amount) fails :total_too_large(amount)
    } else {
      total += amount
      after = model_running(stakes, paid, total)
      parts = List.filled_by(stakes.size, index => after[index] - paid[index])
      expect_allotted(found, account.pay(amount).allotments, parts, amount)
      paid = after
    }

    expect account.paid.total == total
    expect_true_payout(found, stakes, account.paid, paid)
  }
}

fn expect_named_agreement(found: Distribution, amount: Int, name: Str) {
  stakes = stakes_in(found)
  named = found.shares.find_where(share => share.recipient == name)
  payout = found.pay_favoring(amount, name)
  expect payout.total == amount
  expect_true_payout(found, stakes, payout, model_once(stakes, amount, named))
  expect (try payout.amount_of(name)) >= (try found.pay(amount).amount_of(name))
}

// Each of the root's successors has this many of their own, who can receive.
fn branches_of(sizes: [Int]) -> Tree {
  var tree = Tree.new("root", can_receive: false)
  for branch, size in sizes {
    tree.add("{branch}", parent: "root", can_receive: false)
    for n in 0..size {
      tree.add("{branch}.{n}", parent: "{branch}", can_receive: true)
    }
  }

  tree
}

// Uneven shares and small payments are what make an early unit hard to make up for.
test "every three payments of up to four units agree with the model" {
  tree = branches_of(each([1, 4], [5, 1, 1], [2, 3, 1], [3, 0, 2], []))
  found = shares.distribute(tree, :by_branch, fallback: "State")
  expect_agreement(found, [each(1..=4), each(0..=4), each(1..=4), 1, 1, 1])
}

test "naming anyone for up to twelve units agrees with the model" {
  tree = branches_of(each([1, 4], [5, 1, 1], [2, 3, 1], [3, 0, 2], []))
  found = shares.distribute(tree, :by_branch, fallback: "State")
  amount = each(0..=12)
  for name in ["root", "State"] { expect_named_agreement(found, amount, name) }
  for share in found.shares { expect_named_agreement(found, amount, share.recipient) }
}

type Picks = List<(u8, u8)> where it.size <= 24
type Drawn = small(u8) | large(u64)
type Payments = List<Drawn> where it.size <= 8

fn amount_of(drawn: Drawn) -> Int {
  match drawn {
    :small(n) => Int(n) % 12
    :large(n) => Int(n % (most + 1))
  }
}

test "generated payments agree with the model" (picks: Picks, rule: Rule, payments: Payments) {
  found = shares.distribute(tree_of(drawn_rows(picks, :at_the_bottom)), rule, fallback: "State")
  expect_agreement(found, payments.map(amount_of))
}

test "generated payments with a name agree with the model" (
  picks: Picks,
  rule: Rule,
  drawn: Drawn,
) {
  found = shares.distribute(tree_of(drawn_rows(picks, :at_the_bottom)), rule, fallback: "State")
  for member in 0..=picks.size { expect_named_agreement(found, amount_of(drawn), "{member}") }
}

// The last shares here are so small that their first units fall due far past the largest total.
test "shares whose terms outgrow an Int agree with the model" {
  var tree = Tree.new("0", can_receive: false)
  for n in 1..=45 {
    tree.add("taker {n}", parent: "{n - 1}", can_receive: true)
    for name in ["{n}", "aside {n}"] { tree.add(name, parent: "{n - 1}", can_receive: false) }
    tree.add("below {n}", parent: "aside {n}", can_receive: n % 9 != 0)
  }

  found = shares.distribute(tree, each(Rule.by_branch, Rule.by_generation))
  expect_agreement(found, [1, 7, most / 3, 2, most - most / 3 - 10])
  for amount in [1, most] { expect_named_agreement(found, amount, "taker 45") }
}
