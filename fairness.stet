// What makes each rule fair. These claims only compare the shares that a distribution lists, and
// don't mention the formulas in rule.stet, so they'd catch a mistake that's in both code and
// formula.
part of shares

// By branch, the branches with a taker under one parent get the same in total. `a` and `b` are the
// positions of their heads.
pub proof fn by_branch_is_fair(distribution: Distribution, a: Int, b: Int) {
  require distribution.rule is :by_branch
  require 0 < a < distribution.tree.members.size, 0 < b < distribution.tree.members.size
  require distribution.tree.members[a].parent == distribution.tree.members[b].parent
  require distribution.shares_in_branch(a).size > 0, distribution.shares_in_branch(b).size > 0

  claim have_equal_sums(distribution.shares_in_branch(a), distribution.shares_in_branch(b))

  members = distribution.tree.members
  distribution.branch_shares_make_its_weight(a)
  distribution.branch_shares_make_its_weight(b)
  siblings_are_even(members, distribution.weights(), a, b)
}

// By head, all takers get the same.
pub proof fn by_head_is_fair(distribution: Distribution, a: Share, b: Share) {
  require distribution.rule is :by_head, distribution.shares.has(a), distribution.shares.has(b)

  claim a.fraction == b.fraction

  if anyone_can_receive(distribution.tree.members) {
    distribution.share_is_weight(a)
    distribution.shares_compare_as_weights(a, b)
    heads_are_even(
      distribution.tree.members,
      distribution.weights(),
      distribution.recipient_of(a),
      distribution.recipient_of(b),
    )
  }
}

// By generation, the takers of one generation get the same, and never less than those of a later
// one.
pub proof fn by_generation_is_fair(distribution: Distribution, a: Share, b: Share) {
  require distribution.rule is :by_generation
  require distribution.shares.has(a), distribution.shares.has(b)

  claim if distribution.generation_for(a) == distribution.generation_for(b) {
    a.fraction == b.fraction
  }

  claim if distribution.generation_for(a) < distribution.generation_for(b) {
    not b.fraction.exceeds(a.fraction)
  }

  members = distribution.tree.members
  if anyone_can_receive(members) {
    first = distribution.recipient_of(a)
    second = distribution.recipient_of(b)
    distribution.share_is_weight(a)
    distribution.shares_compare_as_weights(a, b)

    // Within one generation they're equal, and from each generation to the next they can only fall.
    generation_is_even(members, distribution.weights(), first, second)
    later_gets_no_more(members, distribution.weights(), first, second)
  }
}

// By generation, what the earlier generations left is divided evenly among the branches that start
// in a taker's generation and have a taker. Since the shares add up to one, that settles them all.
pub proof fn by_generation_divides_what_is_left(distribution: Distribution, share: Share) {
  require distribution.rule is :by_generation
  require distribution.shares.has(share), not share.is_fallback

  spec generation = distribution.generation_for(share)
  spec left = distribution.shares_from(generation)

  claim share.fraction.is_ratio(
    sum_top(left),
    sum_bottom(left) * distribution.count_branches_with_shares(generation),
  )

  members = distribution.tree.members
  taker = distribution.recipient_of(share)
  distribution.share_is_weight(share)
  distribution.shares_from_are_taken(generation)
  distribution.branches_with_shares_are_reached(generation)
  rest_is_divided_evenly(members, distribution.weights(), taker)
}

// The claims are written in terms of these definitions, which are never compiled.

// The position of a share's recipient in the tree, or -1 for the fallback.
spec fn Distribution.recipient_of(self, share: Share) -> Int {
  if @tree.position_of(share.recipient) is some(position) { position } else { -1 }
}

spec fn Distribution.generation_for(self, share: Share) -> Int {
  generation_of(@tree.members, @recipient_of(share))
}

spec fn Distribution.shares_in_branch(self, head: Int) -> [Fraction] {
  @shares
    .filter(share => is_in_branch(@tree.members, @recipient_of(share), head))
    .map(share => share.fraction)
}

// The shares of a generation and all later ones.
spec fn Distribution.shares_from(self, generation: Int) -> [Fraction] {
  @shares.filter(share => @generation_for(share) >= generation).map(share => share.fraction)
}

// How many members of a generation have a share, or someone below them who does.
spec fn Distribution.count_branches_with_shares(self, generation: Int) -> Int {
  range_list(0, @tree.members.size).count(
    head => generation_of(@tree.members, head) == generation and @shares_in_branch(head).size > 0
  )
}
