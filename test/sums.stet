// Adding up a million shares, one at a time, should take seconds in any order.
import random
import shares { Fraction, Rule, Tree }
import /tests/helpers/scripts { Order, add_growing_branches }

fn check_sum(tree: Tree, rule: Rule, what: Str, time_limit: Duration = 10s) {
  found = shares.distribute(tree, rule)
  start = Clock.monotonic()
  var total = Fraction.zero()
  for share in found.shares {
    total = total.add(share.fraction)
    if Clock.monotonic() - start > time_limit {
      panic("adding took over {time_limit}: {what}, {rule.title}")
    }
  }

  if total != Fraction.one() {
    panic("the shares don't add up to one: {what}, {rule.title}")
  }
}

// Branch n has n takers. Unless they're listed together, the total's denominator soon has every
// branch's size as a factor, and hundreds of digits.
fn check_mixed_branches(branches: Int) {
  for order in [Order.in_turns, :shuffled] {
    var tree = Tree.new("root", can_receive: false)
    add_growing_branches(edit tree, "root", branches, order)
    check_sum(tree, :by_branch, order.name)
  }
}

// Draws a tree that divides at `generations` generations. Its takers hang in groups of random sizes
// from 1,000 members who pass down, so there are about a million, and they're entered in any order.
fn drawn_tree(generations: Int, edit rng: random.Rng) -> Tree {
  width = 1000 / (generations - 1)
  var tree = Tree.new("0", can_receive: false), parents = List<Int>()
  for n in 1..=width * (generations - 1) {
    in_earlier_generations = (n - 1) / width * width
    parent = if n <= width { 0 } else { in_earlier_generations - rng.below(width) }
    tree.add("{n}", parent: "{parent}", can_receive: false)
    parents.grow_by(rng.below(2000), n)
  }

  rng.shuffle(edit parents)
  for n, parent in parents { tree.add("taker {n}", parent: "{parent}", can_receive: true) }
  tree
}

fn main() {
  check_mixed_branches(1415)  // 1,001,820 recipients.

  var rng = random.new(2)
  for generations in [2, 5, 20] {
    tree = drawn_tree(generations, edit rng)
    time_limit = if generations < 20 { 10s } else { 30s }  // The deepest has far longer shares.
    for rule in Rule.all {
      check_sum(tree, rule, "{generations} generations", time_limit)
    }
  }
}
