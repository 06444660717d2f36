// Lemmas that turn a distribution's shares into weights. A portion's weight is its numerator over
// `scale`, a denominator that's common to all of them, so weights add up as whole numbers.
part of shares

spec fn Distribution.scale(self) -> Int { sum_bottom(@portions) }
spec fn Distribution.weights(self) -> [Int] { weights_of(@portions) }

proof fn Distribution.share_is_portion(self, index: Int) {
  require anyone_can_receive(@tree.members), 0 <= index < @shares.size

  spec position = takers(@tree.members, @tree.members.size)[index]

  claim @recipient_of(@shares[index]) == position and @shares[index].fraction == @portions[position]

  portion_is_due(@tree.members, @rule, @splits, @portions, position)
  equal_values_are_equal_fractions(@shares[index].fraction, @portions[position])
}

proof fn Distribution.share_is_weight(self, share: Share) {
  require anyone_can_receive(@tree.members), @shares.has(share)

  spec position = @recipient_of(share)

  claim 0 <= position < @tree.members.size and takes(@tree.members, position)
  claim are_weights(@tree.members, @rule, @weights())
  claim share.fraction.is_ratio(at(@weights(), position), @scale())

  whole_reaches_root(@tree.members)
  portions_are_weights(@tree.members, @rule, @splits, @portions)
  if @shares.find(share) is some(index) { @share_is_portion(index) }

  // Without these, the proof takes a long search.
  prove 0 <= position < @portions.size and share.fraction == @portions[position]
  prove @portions[position].is_ratio(@weights()[position], @scale())
}

proof fn Distribution.shares_compare_as_weights(self, a: Share, b: Share) {
  require anyone_can_receive(@tree.members), @shares.has(a), @shares.has(b)

  spec first = at(@weights(), @recipient_of(a))
  spec second = at(@weights(), @recipient_of(b))

  claim if first == second { a.fraction == b.fraction }
  claim if first >= second { not b.fraction.exceeds(a.fraction) }

  @share_is_weight(a)
  @share_is_weight(b)
  weights_keep_order(a.fraction, b.fraction, first, second, @scale())
}

proof fn Distribution.branch_shares_make_its_weight(self, head: Int) {
  require @rule is not :by_generation,
    0 <= head < @tree.members.size,
    @shares_in_branch(head).size > 0

  spec fractions = @shares_in_branch(head)

  claim are_weights(@tree.members, @rule, @weights()) and gets_portion(@tree.members, head)
  claim sum_top(fractions) * @scale() == at(@weights(), head) * sum_bottom(fractions)

  members = @tree.members
  in_branch = @shares.filter(share => is_in_branch(members, @recipient_of(share), head))
  @share_is_weight(in_branch[0])
  portion_comes_through_head(members, @recipient_of(in_branch[0]), head)
  prove every index, fraction in fractions {
    fraction.is_ratio(fraction.weight(@scale()), @scale())
  } by {
    @share_is_weight(in_branch[index])
  }

  weights_add_up(fractions, @scale())
  @shares_are_taken(i => is_in_branch(members, i, head))
  prove fractions.sum(fraction => fraction.weight(@scale()))
    == taken_in_branch(members, @weights(), head)
  branch_takes_its_weight(members, @rule, @weights(), head)

  // Without this, the proof takes a long search.
  prove fractions.sum(fraction => fraction.weight(@scale())) == at(@weights(), head)
}

proof fn Distribution.branch_shares_make_its_portion(self, head: Int) {
  require @rule is not :by_generation, 0 <= head < @tree.members.size
  require gets_portion(@tree.members, head)

  spec fractions = @shares_in_branch(head)

  claim @portions[head].is_ratio(sum_top(fractions), sum_bottom(fractions))

  members = @tree.members
  @branch_has_shares_if_reached(head)
  @branch_shares_make_its_weight(head)
  portions_are_weights(members, @rule, @splits, @portions)
  equal_ratios_agree(
    @portions[head],
    at(@weights(), head),
    @scale(),
    sum_top(fractions),
    sum_bottom(fractions),
  )
}

proof fn Distribution.shares_from_are_taken(self, generation: Int) {
  require anyone_can_receive(@tree.members)

  spec fractions = @shares_from(generation)
  spec taken = taken_from(@tree.members, @weights(), generation, @tree.members.size)

  claim sum_top(fractions) * @scale() == taken * sum_bottom(fractions)

  members = @tree.members
  weights = @weights()
  scale = @scale()
  later = @shares.filter(share => @generation_for(share) >= generation)
  prove every index, fraction in fractions { fraction.is_ratio(fraction.weight(scale), scale) } by {
    @share_is_weight(later[index])
  }

  weights_add_up(fractions, scale)
  @shares_are_taken(i => generation_of(members, i) >= generation)
  prove fractions.sum(fraction => fraction.weight(scale)) == taken
}

// Adding up part of the tree share by share is the same as adding it up member by member.
proof fn Distribution.shares_are_taken(self, is_in: fn(Int) -> Bool) {
  require anyone_can_receive(@tree.members)

  spec members = @tree.members
  spec weights = @weights()
  spec scale = @scale()

  claim @shares
      .filter(share => is_in(@recipient_of(share)))
      .map(share => share.fraction)
      .sum(fraction => fraction.weight(scale))
    == range_list(0, members.size)
      .sum(i => if takes(members, i) and is_in(i) { at(weights, i) } else { 0 })

  prove every index, position in takers(members, members.size) {
    @recipient_of(@shares[index]) == position
      and @shares[index].fraction.weight(scale) == at(weights, position)
  } by {
    @share_is_portion(index)
  }

  filter_sum(@shares, share => is_in(@recipient_of(share)), share => share.fraction.weight(scale))
  sums_match(
    @shares,
    takers(members, members.size),
    share => if is_in(@recipient_of(share)) { share.fraction.weight(scale) } else { 0 },
    i => if is_in(i) { at(weights, i) } else { 0 },
  )
}

proof fn Distribution.branches_with_shares_are_reached(self, generation: Int) {
  require anyone_can_receive(@tree.members)

  spec members = @tree.members

  claim @count_branches_with_shares(generation)
    == count_reached_in(members, generation, members.size)

  prove every head in 0..members.size {
    (@shares_in_branch(head).size > 0) == gets_portion(members, head)
  } by {
    @branch_has_shares_if_reached(head)
  }
}

proof fn Distribution.branch_has_shares_if_reached(self, head: Int) {
  require anyone_can_receive(@tree.members), 0 <= head < @tree.members.size

  claim (@shares_in_branch(head).size > 0) == gets_portion(@tree.members, head)

  members = @tree.members
  in_branch = @shares.filter(share => is_in_branch(members, @recipient_of(share), head))
  if in_branch.size > 0 {
    @share_is_weight(in_branch[0])  // So its recipient takes.
    portion_comes_through_head(members, @recipient_of(in_branch[0]), head)
  } else if gets_portion(members, head) {
    portion_ends_at_taker(members, head)
    prove every index, position in takers(members, members.size) {
      not is_in_branch(members, position, head)
    } by {
      @share_is_portion(index)
    }

    prove every position in 0..members.size {
      if takes(members, position) { takers(members, members.size).has(position) }
    }
  }
}
