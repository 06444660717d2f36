// Adding up a million shares, one at a time, should take seconds in any order.
import random
import shares { Fraction, Rule, Tree }

const time_limit = 10s

fn check_sum(tree: Tree, rule: Rule, what: Str) {
  found = shares.distribute(tree, rule)
  start = Clock.monotonic()
  var total = Fraction.zero()
  for share in found.shares {
    total = total.add(share.fraction)
    if Clock.monotonic() - start > time_limit {
      panic("adding took over {time_limit}: {what}, {rule.title}")
    }
  }

  if total != Fraction.one() {
    panic("the shares don't add up to one: {what}, {rule.title}")
  }
}

// The root has `branches` successors. Each item of `parents` adds a taker under that one.
fn two_generations(branches: Int, parents: [Int]) -> Tree {
  var tree = Tree.new("0", can_receive: false)
  for branch in 1..=branches { tree.add("{branch}", parent: "0", can_receive: false) }
  for n, parent in parents { tree.add("taker {n}", parent: "{parent}", can_receive: true) }
  tree
}

// Branch n has n takers. Unless they're listed together, the total's denominator soon has every
// branch's size as a factor, and hundreds of digits.
fn check_mixed_branches(branches: Int) {
  var parents = List<Int>()
  for n in 1..=branches {
    for branch in n..=branches { parents.push(branch) }
  }

  check_sum(two_generations(branches, parents), :by_branch, "entered in turns")

  var rng = random.new(1)
  rng.shuffle(edit parents)
  check_sum(two_generations(branches, parents), :by_branch, "shuffled")
}

fn main() {
  check_mixed_branches(1415)  // 1,001,820 recipients.
}
