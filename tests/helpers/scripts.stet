// Helpers for the scripts in test/.
import random
import shares { Tree }

pub fn check(holds: Bool, what: Str) {
  if not holds { panic("expected that {what}") }
}

// The order in which several branches' takers are added, and so in which their shares are listed.
pub type Order = branch_by_branch | in_turns | shuffled

// Adds branches under `parent`, of which the nth has n takers. So by branch, each one's shares have
// a different denominator.
pub fn add_growing_branches(edit tree: Tree, parent: Str, branches: Int, order: Order) {
  for branch in 1..=branches { tree.add("branch {branch}", parent, can_receive: false) }
  for n, branch in branch_of_each_taker(branches, order) {
    tree.add("taker {n}", parent: "branch {branch}", can_receive: true)
  }
}

fn branch_of_each_taker(branches: Int, order: Order) -> List<Int> {
  var listed = List<Int>()
  for turn in 1..=branches {
    for branch in turn..=branches { listed.push(branch) }
  }

  match order {
    :branch_by_branch => listed.sort()
    :in_turns => {}
    :shuffled => {
      var rng = random.new(1)
      rng.shuffle(edit listed)
    }
  }

  listed
}
