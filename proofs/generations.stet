// Proves that under every rule, the weights that reach a generation are what the earlier ones left.
part of rule

internal proof fn generation_gets_what_is_left(
  members: [Member],
  rule: Rule,
  weights: [Int],
  generation: Int,
) {
  require are_weights(members, rule, weights), generation >= 0

  claim reaching(members, weights, generation, members.size)
      + taken_before(members, weights, generation, members.size)
    == at(weights, 0)

  if rule is :by_head {
    heads_get_all(members, weights)
  } else {
    pools_pass_on_all(members, rule, weights)
  }

  if rule is not :by_generation {
    branches_take_generation(members, rule, weights, generation)
  } else if generation < members.size {
    all_that_reaches_is_taken(members, weights, generation)
  }

  taken_before_or_from(members, weights, generation, members.size)
}

// What's taken by those before position `end`, in the generations before this one.
internal spec fn taken_before(members: [Member], weights: [Int], generation: Int, end: Int) -> Int {
  range_list(0, end).sum(i => if takes(members, i) and generation_of(members, i) < generation {
    at(weights, i)
  } else {
    0
  })
}

proof fn taken_before_or_from(members: [Member], weights: [Int], generation: Int, end: Int) {
  require end >= 0
  decreases end

  claim taken_before(members, weights, generation, end)
      + taken_from(members, weights, generation, end)
    == range_list(0, end).sum(i => if takes(members, i) { at(weights, i) } else { 0 })

  if end > 0 { taken_before_or_from(members, weights, generation, end - 1) }
}

// Each taker from a generation on is in exactly one of the branches that start there.
proof fn branches_take_generation(members: [Member], rule: Rule, weights: [Int], generation: Int) {
  require rule is not :by_generation, are_weights(members, rule, weights), generation >= 0

  claim taken_from(members, weights, generation, members.size)
    == reaching(members, weights, generation, members.size)

  prove every head in 0..members.size {
    taken_through(members, weights, generation, head)
      == if is_reached_in(members, generation, head) { at(weights, head) } else { 0 }
  } by {
    branch_takes_its_part(members, rule, weights, generation, head)
  }

  sum_by_group(
    members.size,
    i => takes(members, i) and generation_of(members, i) >= generation,
    i => ancestor_in(members, generation, i),
    i => at(weights, i),
    head => if is_reached_in(members, generation, head) { at(weights, head) } else { 0 },
  )
}

// A member's ancestor in a generation, or the member if they aren't below it.
spec fn ancestor_in(members: [Member], generation: Int, position: Int) -> Int {
  decreases position

  claim if position >= 0 { 0 <= result <= position }

  parent = parent_of(members, position)
  is_below = generation_of(members, position) > generation and 0 <= parent < position
  if is_below { ancestor_in(members, generation, parent) } else { position }
}

spec fn descends_through(members: [Member], generation: Int, head: Int, position: Int) -> Bool {
  generation_of(members, position) >= generation
    and ancestor_in(members, generation, position) == head
}

spec fn taken_through(members: [Member], weights: [Int], generation: Int, head: Int) -> Int {
  range_list(0, members.size)
    .sum(i => if takes(members, i) and descends_through(members, generation, head, i) {
      at(weights, i)
    } else {
      0
    })
}

proof fn branch_takes_its_part(
  members: [Member],
  rule: Rule,
  weights: [Int],
  generation: Int,
  head: Int,
) {
  require rule is not :by_generation, are_weights(members, rule, weights)
  require generation >= 0, 0 <= head < members.size

  claim taken_through(members, weights, generation, head)
    == if is_reached_in(members, generation, head) { at(weights, head) } else { 0 }

  prove every i in 0..members.size {
    if takes(members, i) {
      descends_through(members, generation, head, i)
        == (is_reached_in(members, generation, head) and is_in_branch(members, i, head))
    }
  } by {
    ancestor_heads_branch(members, generation, head, i)
    if is_in_branch(members, i, head) { portion_comes_through_head(members, i, head) }
  }

  if is_reached_in(members, generation, head) {
    branch_takes_its_weight(members, rule, weights, head)
  }
}

proof fn ancestor_heads_branch(members: [Member], generation: Int, head: Int, position: Int) {
  require is_tree(members), generation >= 0, 0 <= position < members.size
  decreases position

  claim descends_through(members, generation, head, position)
    == (generation_of(members, head) == generation and is_in_branch(members, position, head))

  if position > 0 {
    ancestor_heads_branch(members, generation, head, parent_of(members, position))
  }
}
