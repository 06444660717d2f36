// Proves the claims of fairness.stet for weights, which are whole numbers, as in total.stet.
part of rule

internal proof fn siblings_are_even(members: [Member], weights: [Int], a: Int, b: Int) {
  require are_weights(members, :by_branch, weights), 0 < a < members.size, 0 < b < members.size
  require gets_portion(members, a), gets_portion(members, b)
  require parent_of(members, a) == parent_of(members, b)

  claim at(weights, a) == at(weights, b)

  someone_shares_the_split(members, :by_branch, a)
}

// A member's weight if they're in the branch, and otherwise zero.
spec fn weight_in_branch(members: [Member], weights: [Int], head: Int, position: Int) -> Int {
  if is_in_branch(members, position, head) { at(weights, position) } else { 0 }
}

internal spec fn taken_in_branch(members: [Member], weights: [Int], head: Int) -> Int {
  range_list(0, members.size)
    .sum(i => if takes(members, i) { weight_in_branch(members, weights, head, i) } else { 0 })
}

// By branch and by head, all that reaches a branch's head is taken within that branch.
internal proof fn branch_takes_its_weight(
  members: [Member],
  rule: Rule,
  weights: [Int],
  head: Int,
) {
  require rule is not :by_generation, are_weights(members, rule, weights)
  require 0 <= head < members.size, gets_portion(members, head)

  claim taken_in_branch(members, weights, head) == at(weights, head)

  if rule is :by_head {
    heads_get_branch(members, weights, head)
  } else {
    pools_pass_on_branch(members, weights, head)
  }
}

// By branch, each of the pools within a branch balances.
proof fn pools_pass_on_branch(members: [Member], weights: [Int], head: Int) {
  require are_weights(members, :by_branch, weights), 0 <= head < members.size
  require gets_portion(members, head)

  claim taken_in_branch(members, weights, head) == at(weights, head)

  prove every pool in 0..members.size {
    passed_in_branch(members, weights, head, pool) == drawn_in_branch(members, weights, head, pool)
  } by {
    branch_pool_balances(members, weights, head, pool)
  }

  sum_by_group(
    members.size,
    i => is_reached_below(members, head, i),
    i => parent_of(members, i),
    i => at(weights, i),
    pool => passed_in_branch(members, weights, head, pool),
  )
  taken_or_passed_in_branch(members, weights, head, members.size)
}

spec fn is_reached_below(members: [Member], head: Int, position: Int) -> Bool {
  position != head and is_in_branch(members, position, head) and gets_portion(members, position)
}

spec fn passed_in_branch(members: [Member], weights: [Int], head: Int, pool: Int) -> Int {
  if passes_down(members, pool) { weight_in_branch(members, weights, head, pool) } else { 0 }
}

spec fn drawn_in_branch(members: [Member], weights: [Int], head: Int, pool: Int) -> Int {
  range_list(0, members.size)
    .sum(i => if is_reached_below(members, head, i) and parent_of(members, i) == pool {
      at(weights, i)
    } else {
      0
    })
}

proof fn branch_pool_balances(members: [Member], weights: [Int], head: Int, pool: Int) {
  require are_weights(members, :by_branch, weights), 0 <= head, 0 <= pool < members.size

  claim passed_in_branch(members, weights, head, pool)
    == drawn_in_branch(members, weights, head, pool)

  everyone = range_list(0, members.size)
  if is_in_branch(members, pool, head) {
    pool_balances(members, :by_branch, weights, pool)
    sum_differs_at(
      everyone,
      pool,
      i => if passes_into(members, :by_branch, pool, i) { at(weights, i) } else { 0 },
      _ => 0,
    )
    sum_same(
      everyone,
      i => if draws_from(members, :by_branch, pool, i) { at(weights, i) } else { 0 },
      i => if is_reached_below(members, head, i) and parent_of(members, i) == pool {
        at(weights, i)
      } else {
        0
      },
    )
  } else {
    prove every i in 0..members.size {
      not (is_reached_below(members, head, i) and parent_of(members, i) == pool)
    }
  }
}

proof fn taken_or_passed_in_branch(members: [Member], weights: [Int], head: Int, end: Int) {
  require gets_portion(members, head), head >= 0, end >= 0
  decreases end

  claim (if head < end { at(weights, head) } else { 0 })
      + range_list(0, end)
        .sum(i => if is_reached_below(members, head, i) { at(weights, i) } else { 0 })
    == range_list(0, end)
        .sum(i => if takes(members, i) { weight_in_branch(members, weights, head, i) } else { 0 })
      + range_list(0, end).sum(i => passed_in_branch(members, weights, head, i))

  if end > 0 { taken_or_passed_in_branch(members, weights, head, end - 1) }
}

internal proof fn heads_are_even(members: [Member], weights: [Int], a: Int, b: Int) {
  require are_weights(members, :by_head, weights), 0 <= a < members.size, 0 <= b < members.size
  require takes(members, a), takes(members, b)

  claim at(weights, a) == at(weights, b)

  taker_gets_one_head(members, weights, a)
  taker_gets_one_head(members, weights, b)  // So both have the whole over the number of takers.
  someone_takes(members, 0)
}

internal proof fn later_gets_no_more(members: [Member], weights: [Int], earlier: Int, later: Int) {
  require are_weights(members, :by_generation, weights), every weight in weights { weight >= 0 }
  require 0 <= earlier < members.size, gets_portion(members, earlier)
  require 0 <= later < members.size, gets_portion(members, later)
  decreases later

  claim if generation_of(members, earlier) <= generation_of(members, later) {
    at(weights, earlier) >= at(weights, later)
  }

  generation_is_even(members, weights, earlier, later)
  if generation_of(members, earlier) < generation_of(members, later) {
    parent = parent_of(members, later)
    portion_comes_from_parent(members, later)
    later_gets_no_more(members, weights, earlier, parent)
    pool_is_split_no_fewer_ways(members, generation_of(members, parent))
    someone_shares_the_split(members, :by_generation, later)
    prove is_split(members, :by_generation, weights, later)
    prove at(weights, later) <= at(weights, parent)
  }
}

// What's taken by those before position `end`, in a generation and all later ones.
internal spec fn taken_from(members: [Member], weights: [Int], generation: Int, end: Int) -> Int {
  range_list(0, end).sum(i => if takes(members, i) and generation_of(members, i) >= generation {
    at(weights, i)
  } else {
    0
  })
}

internal spec fn reaching(members: [Member], weights: [Int], generation: Int, end: Int) -> Int {
  range_list(0, end)
    .sum(i => if is_reached_in(members, generation, i) { at(weights, i) } else { 0 })
}

spec fn is_reached_in(members: [Member], generation: Int, position: Int) -> Bool {
  gets_portion(members, position) and generation_of(members, position) == generation
}

internal proof fn rest_is_divided_evenly(members: [Member], weights: [Int], taker: Int) {
  require are_weights(members, :by_generation, weights)
  require 0 <= taker < members.size, takes(members, taker)

  spec generation = generation_of(members, taker)

  claim taken_from(members, weights, generation, members.size)
    == at(weights, taker) * count_reached_in(members, generation, members.size)

  all_that_reaches_is_taken(members, weights, generation)
  prove every i in 0..members.size {
    if is_reached_in(members, generation, i) { at(weights, i) == at(weights, taker) }
  } by {
    generation_is_even(members, weights, i, taker)
  }

  sum_of_equals(
    range_list(0, members.size),
    i => is_reached_in(members, generation, i),
    i => at(weights, i),
    1,
    at(weights, taker),
  )
}

// All that reaches a generation is taken there or later, since each pool from there on balances.
proof fn all_that_reaches_is_taken(members: [Member], weights: [Int], generation: Int) {
  require are_weights(members, :by_generation, weights), 0 <= generation <= members.size
  decreases members.size - generation

  claim taken_from(members, weights, generation, members.size)
    == reaching(members, weights, generation, members.size)

  if generation < members.size {
    all_that_reaches_is_taken(members, weights, generation + 1)
    pool_balances(members, :by_generation, weights, generation)
    taken_or_pooled(members, weights, generation, members.size)
    sum_same(
      range_list(0, members.size),
      i => if draws_from(members, :by_generation, generation, i) { at(weights, i) } else { 0 },
      i => if is_reached_in(members, generation + 1, i) { at(weights, i) } else { 0 },
    )
  }
}

proof fn taken_or_pooled(members: [Member], weights: [Int], generation: Int, end: Int) {
  require end >= 0
  decreases end

  claim reaching(members, weights, generation, end)
      + taken_from(members, weights, generation + 1, end)
    == taken_from(members, weights, generation, end)
      + range_list(0, end).sum(i => if passes_into(members, :by_generation, generation, i) {
        at(weights, i)
      } else {
        0
      })

  if end > 0 { taken_or_pooled(members, weights, generation, end - 1) }
}

// Everyone who passes a portion into a pool has at least one successor who draws from it.
proof fn pool_is_split_no_fewer_ways(members: [Member], generation: Int) {
  require is_tree(members), generation >= 0

  claim count_passing_in(members, generation, members.size)
    <= count_reached_in(members, generation + 1, members.size)

  prove every head in 0..members.size {
    if passes_down(members, head) {
      any position in 0..members.size {
        parent_of(members, position) == head and gets_portion(members, position)
      }
    }
  } by {
    portion_goes_to_successor(members, head)
  }

  count_of_image(
    members.size,
    i => gets_portion(members, i) and generation_of(members, i) == generation + 1,
    i => parent_of(members, i),
    range_list(0, members.size)
      .filter(i => passes_down(members, i) and generation_of(members, i) == generation),
  )
}

// If a function takes the items that pass a test to all of some different targets, there are at
// least as many of those items as targets.
proof fn count_of_image(
  end: Int,
  is_in: fn(Int) -> Bool,
  target_of: fn(Int) -> Int,
  targets: [Int],
) {
  require every a in 0..targets.size {
    every b in a + 1..targets.size { targets[a] < targets[b] }
  }

  require every target in targets {
    any i in 0..end { is_in(i) and target_of(i) == target }
  }

  decreases end

  claim targets.size <= range_list(0, end).count(is_in)

  if end > 0 {
    rest = if is_in(end - 1) and targets.find(target_of(end - 1)) is some(index) {
      targets.without(index)
    } else {
      targets
    }

    count_of_image(end - 1, is_in, target_of, rest)
  }
}
