// Lemmas about the number of takers in a branch, and the weight that the branch gets by head.
part of rule

// Whether a member is joined to `head`, using only the links that those from position `from` on
// have to their parents.
spec fn is_joined(members: [Member], position: Int, head: Int, from: Int) -> Bool {
  decreases position

  claim if result { head <= position }

  if position == head { return true }
  parent = parent_of(members, position)
  position >= from and 0 <= parent < position and is_joined(members, parent, head, from)
}

spec fn count_joined(members: [Member], head: Int, from: Int) -> Int {
  range_list(0, members.size).count(i => takes(members, i) and is_joined(members, i, head, from))
}

// The counts, once those from position `from` on have added theirs to their parents'.
spec fn are_counted_from(members: [Member], counts: [Size], from: Int) -> Bool {
  counts.size == members.size and every head, n in counts { n == count_joined(members, head, from) }
}

proof fn counts_join_parent(members: [Member], next: Int) {
  require is_tree(members), 0 <= next < members.size

  claim every head in 0..members.size {
    count_joined(members, head, next)
      == count_joined(members, head, next + 1)
        + if head == parent_of(members, next) { count_joined(members, next, next + 1) } else { 0 }
  } by {
    prove every i in 0..members.size { joins_once(members, i, head, next) } by {
      member_joins_parent(members, i, head, next)
    }
  }
}

// With the link from `next`, a member is joined either as before or through that link, never both.
spec fn joins_once(members: [Member], position: Int, head: Int, next: Int) -> Bool {
  before = is_joined(members, position, head, next + 1)
  through = head == parent_of(members, next) and is_joined(members, position, next, next + 1)
  is_joined(members, position, head, next) == (before or through) and not (before and through)
}

proof fn member_joins_parent(members: [Member], position: Int, head: Int, next: Int) {
  require is_tree(members), 0 <= next < members.size, 0 <= position < members.size, head >= 0
  decreases position

  claim joins_once(members, position, head, next)

  if position > 0 {
    member_joins_parent(members, parent_of(members, position), head, next)
  }
}

proof fn counting_ends_with_branch(members: [Member], head: Int) {
  claim count_joined(members, head, 0) == count_takers_in(members, head)

  prove every i in 0..members.size {
    is_joined(members, i, head, 0) == is_in_branch(members, i, head)
  }
}

proof fn someone_takes(members: [Member], head: Int) {
  require is_tree(members), 0 <= head < members.size

  claim if gets_portion(members, head) { count_takers_in(members, head) > 0 }

  if gets_portion(members, head) { portion_ends_at_taker(members, head) }
}

proof fn taker_counts_alone(members: [Member], taker: Int) {
  require 0 <= taker < members.size, takes(members, taker)

  claim count_takers_in(members, taker) == 1

  count_differs_at(
    range_list(0, members.size),
    taker,
    i => takes(members, i) and is_in_branch(members, i, taker),
    _ => false,
  )
}

// A member's weight is to the whole as their branch's takers are to all takers, since the counts in
// between cancel.
proof fn weight_follows_heads(members: [Member], weights: [Int], position: Int) {
  require are_weights(members, :by_head, weights)
  require 0 <= position < members.size, gets_portion(members, position)
  decreases position

  claim at(weights, position) * count_takers_in(members, 0)
    == at(weights, 0) * count_takers_in(members, position)

  if position > 0 {
    parent = parent_of(members, position)
    portion_comes_from_parent(members, position)
    weight_follows_heads(members, weights, parent)
    someone_takes(members, parent)
  }
}

proof fn taker_gets_one_head(members: [Member], weights: [Int], taker: Int) {
  require are_weights(members, :by_head, weights), 0 <= taker < members.size, takes(members, taker)

  claim at(weights, taker) * count_takers_in(members, 0) == at(weights, 0)

  weight_follows_heads(members, weights, taker)
  taker_counts_alone(members, taker)
}

proof fn heads_get_branch(members: [Member], weights: [Int], head: Int) {
  require are_weights(members, :by_head, weights)
  require 0 <= head < members.size, gets_portion(members, head)

  claim taken_in_branch(members, weights, head) == at(weights, head)

  heads = count_takers_in(members, 0)
  someone_takes(members, 0)
  weight_follows_heads(members, weights, head)
  prove every position in 0..members.size {
    if takes(members, position) { at(weights, position) * heads == at(weights, 0) }
  } by {
    taker_gets_one_head(members, weights, position)
  }

  sum_of_equals(
    range_list(0, members.size),
    i => takes(members, i) and is_in_branch(members, i, head),
    i => at(weights, i),
    heads,
    at(weights, 0),
  )
  prove taken_in_branch(members, weights, head)
    == range_list(0, members.size)
      .sum(i => if takes(members, i) and is_in_branch(members, i, head) {
        at(weights, i)
      } else {
        0
      })
}
