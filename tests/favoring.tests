// Naming who gets the odd unit, as a caller sees it.
import shares { Allotment, Distribution, PaymentError, Payout, Rule, UnknownName }
import ./helpers/limits { most }
import ./helpers/payouts { amounts_in, last_line }
import ./helpers/samples { family, outline }

// The amounts for Ben, Dee, Flo and Gus.
fn favoring(name: Str, rule: Rule, amount: Int) -> List<Int> {
  amounts_in(shares.distribute(family(), rule).pay_favoring(amount, name).allotments)
}

test "the person named goes ahead of whoever lost most, and the payout says so" {
  payout = shares.distribute(family(), :by_generation).pay_favoring(100, "Gus")
  expect amounts_in(payout.allotments) == [33, 22, 22, 23] and payout.amount_of("Gus") == 23
  expect last_line(payout.explain("Gus", 2)) == "Gus is paid 0.23 of 1.00, rounded up."
  expect last_line(payout.explain("Ben", 2)) == "Ben is paid 0.33 of 1.00, rounded down."
}

test "the name counts for one payout alone" {
  found = shares.distribute(family(), :by_generation)
  _ = found.pay_favoring(100, "Gus")
  expect amounts_in(found.pay(100).allotments) == [34, 22, 22, 22]
  expect amounts_in(found.pay_favoring(100, "Ben").allotments) == [34, 22, 22, 22]
  var account = found.open_account()
  expect amounts_in(account.pay(100).allotments) == [34, 22, 22, 22]
}

test "the person named goes ahead of whoever is listed first" {
  found = shares.distribute(family(), :by_head)
  expect amounts_in(found.pay_favoring(1001, "Flo").allotments) == [250, 250, 251, 250]
  expect amounts_in(found.pay(1001).allotments) == [251, 250, 250, 250]
}

expect favoring("Gus", :by_branch, 1) == [0, 0, 0, 1]
expect favoring("Gus", :by_branch, 0) == [0, 0, 0, 0]

expect favoring("Dee", :by_generation, most)
  == [333333333333333333, 222222222222222223, 222222222222222222, 222222222222222222]

test "a name changes nothing if nothing is left over" {
  payout = shares.distribute(family(), :by_branch).pay_favoring(600, "Gus")
  expect amounts_in(payout.allotments) == [200, 200, 100, 100]
  expect last_line(payout.explain("Gus", 0)) == "Gus is paid 100 of 600, exactly."
}

test "of several units left over, the person named gets one, and the rest go as usual" {
  expect favoring("Ben", :by_generation, 4) == [2, 1, 1, 0]
  expect favoring("Gus", :by_head, 1003) == [251, 251, 250, 251]
  expect favoring("Dee", :by_branch, 100) == [33, 34, 17, 16]
}

test "someone whose due is a whole number gets just that, even if they're named" {
  expect favoring("Ben", :by_generation, 3) == [1, 1, 1, 0]
}

test "someone with no share can be named, but is paid nothing" {
  name = each("Ada", "Kit", "Cy", "Hal", "State")
  found = shares.distribute(family(), :by_generation, fallback: "State")
  payout = found.pay_favoring(100, name)
  expect payout.allotments == found.pay(100).allotments
  expect payout.amount_of(name) == 0 and payout.explain(name, 2) == found.explain(name)
}

test "a fallback who is in the tree is named as a member" {
  taking = shares.distribute(family(), :by_head, fallback: "Gus").pay_favoring(1001, "Gus")
  expect amounts_in(taking.allotments) == [250, 250, 250, 251]
  expect not taking.allotments.any(paid => paid.is_fallback)

  left_out = shares.distribute(family(), :by_head, fallback: "Kit").pay_favoring(1001, "Kit")
  expect amounts_in(left_out.allotments) == [251, 250, 250, 250] and left_out.amount_of("Kit") == 0
  expect left_out.explain("Kit", 2) == "Kit receives nothing, because Ben takes their branch."
}

test "the fallback who receives is paid everything, whoever is named" {
  found = shares.distribute(outline("Ada\n  Ben"), each(Rule.all), "the library")
  expect found.pay_favoring(705, each("the library", "Ben")).allotments
    == [Allotment { recipient: "the library", amount: 705, is_fallback: true }]
}

test "any other name is refused, even if nothing is left over or it's added to the tree later" {
  var tree = family()
  found = shares.distribute(tree, :by_generation)
  if each(false, true) { tree.add("Zed", parent: "Ada", can_receive: true) }
  name = each("Zed", "gus", "")
  expect found.pay_favoring(each(0, 100, 900), name) fails UnknownName { name }
}

expect "{UnknownName { name: "Zed" }}"
  == "Zed is neither a member of the tree as it was distributed, nor the fallback"

test "an amount out of range is refused for that, whoever is named" {
  amount = each(-1, most + 1, Int.min_value(), Int.max_value())
  expect favoring(each("Gus", "Zed"), :by_generation, amount) fails :amount_out_of_range(amount)
}

// This would stop compiling if `pay` gained a type of failure.
fn pay_plainly(found: Distribution, amount: Int) -> Payout fails PaymentError { found.pay(amount) }

test "a caller who names nobody has no other failure to handle" {
  found = shares.distribute(family(), :by_head)
  refused: Int = pay_plainly(found, -1).total catch e {
    match e {
      :amount_out_of_range(number) | :total_too_large(number) | :places_out_of_range(number) =>
        number
    }
  }

  expect refused == -1
}
