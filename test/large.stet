// Runs very wide and very deep trees through the package, which has no limit on either.
import big { Nat }
import shares { Fraction, Rule, Tree }
import /tests/helpers/scripts { add_growing_branches, check }

fn check_totals(tree: Tree, recipients: Int) {
  comparison = shares.compare(tree)
  check(comparison.rows.size == recipients, "there are {recipients} recipients")
  for rule in Rule.all {
    var total = Fraction.zero()
    for row in comparison.rows { total = total.add(row.under(rule)) }
    check(total == Fraction.one(), "the shares {rule.title} add up to one")
  }
}

fn check_wide(branches: Int) {
  var tree = Tree.new("root", can_receive: false)
  add_growing_branches(edit tree, "root", branches, :branch_by_branch)
  check_totals(tree, branches * (branches + 1) / 2)
}

// One line of descent, on which only the last can receive.
fn check_chain(generations: Int) {
  var tree = Tree.new("0", can_receive: false)
  for n in 1..=generations {
    tree.add("{n}", parent: "{n - 1}", can_receive: n == generations)
  }

  check_totals(tree, 1)

  found = shares.distribute(tree, :by_generation)
  check(found.path_of("{generations}")?.size == generations + 1, "the path is complete")
  check(found.explain("{generations}")?.count("\n") == generations + 1, "each step is explained")
}

// Each generation has one taker and one who passes down, except that both take in the last.
fn comb(generations: Int) -> Tree {
  var tree = Tree.new("0", can_receive: false)
  for n in 1..=generations {
    tree.add("taker {n}", parent: "{n - 1}", can_receive: true)
    tree.add("{n}", parent: "{n - 1}", can_receive: n == generations)
  }

  tree
}

// By branch and by generation, a comb's shares keep halving.
fn check_comb(generations: Int) {
  tree = comb(generations)
  check_totals(tree, generations + 1)
  last = shares.distribute(tree, :by_branch).share_of("{generations}")
  check(last?.denominator == Nat.from_u64(2).pow(generations), "the smallest share is exact")
}

// By head, each of a comb's branches has a different count. Finding them should take about a
// second, and would take many minutes if each taker were counted once for every ancestor.
fn check_comb_by_head(generations: Int) {
  tree = comb(generations)
  start = Clock.monotonic()
  found = shares.distribute(tree, :by_head)
  check(Clock.monotonic() - start < 60s, "distributing by head takes under a minute")

  takers = generations + 1
  path = found.path_of("{generations}") else panic("expected that the last member takes")
  check(path.size == generations + 1, "the path is complete")
  for n, step in path {
    check(step.portion == Fraction.of(takers - n, takers), "each step has its branch's total")
  }

  check(found.explain("{generations}")?.count(" takers below ") == generations, "each step divides")
}

// The root takes, so everyone else is told so in one short sentence. That should take about a
// second in all, and would take half an hour if each call walked up the line.
fn check_closed_chain(generations: Int) {
  var tree = Tree.new("0", can_receive: true)
  for n in 1..=generations { tree.add("{n}", parent: "{n - 1}", can_receive: true) }
  found = shares.distribute(tree, :by_branch)
  start = Clock.monotonic()
  for n in 1..=generations {
    check(found.explain("{n}") == "{n} receives nothing, because 0 takes their branch.", "0 took")
    check(Clock.monotonic() - start < 60s, "everyone is told within a minute")
  }
}

fn main() {
  check_wide(1415)  // About a million recipients.
  check_chain(1_000_000)
  check_comb(10_000)
  check_comb_by_head(1_000_000)
  check_closed_chain(1_000_000)
}
