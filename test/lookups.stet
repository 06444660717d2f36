// A call that's about one member should cost about as much as its answer, however large the tree
// is. So making it for every member takes seconds, where a walk or a search in each would take many
// minutes.
import shares { Fraction, Rule, Tree }

const size = 500_000

// Between them, these have each standing both far down and far along.
type Shape = line | fan | two_lines
type Recipients = nobody | everyone | second_half | last

fn tree_of(shape: Shape, recipients: Recipients) -> Tree {
  var tree = Tree.new("0", can_receive: false)
  for n in 1..size {
    parent = match shape {
      :line => n - 1
      :fan => 0
      :two_lines => max(n - 2, 0)
    }

    tree.add("{n}", parent: "{parent}", can_receive: false)
  }

  first = match recipients {
    :nobody => size
    :everyone => 0
    :second_half => size / 2
    :last => size - 1
  }

  for n in first..size { tree.mark("{n}", can_receive: true) }
  tree
}

fn look_everyone_up(shape: Shape, recipients: Recipients, rule: Rule) {
  start = Clock.monotonic()
  found = shares.distribute(tree_of(shape, recipients), rule, fallback: "State")
  for n in 0..size {
    name = "{n}"
    takes = found.standing_of(name) == :takes
    has_share = found.share_of(name) != Fraction.zero()
    has_path = found.path_of(name) is not none
    if has_share != takes or has_path != takes or found.explain(name)?.has('\n') != takes {
      panic("the lookups disagree about {name}: {shape}, {recipients}, {rule}")
    }

    if Clock.monotonic() - start > 60s {
      panic("the lookups took over a minute: {shape}, {recipients}, {rule}")
    }
  }
}

fn main() {
  for recipients in Recipients.all {
    look_everyone_up(:line, recipients, :by_branch)
    look_everyone_up(:fan, recipients, :by_head)
    look_everyone_up(:two_lines, recipients, :by_head)
    look_everyone_up(:two_lines, recipients, :by_generation)
  }
}
