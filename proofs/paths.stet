// Lemmas about whom the paths show, and with what portions.
part of shares

proof fn Distribution.shown_is_reached(self, name: Str, position: Int, portion: Fraction) {
  require @path_shows(name, position, portion)

  claim 0 <= position < @tree.members.size and gets_portion(@tree.members, position)
  claim portion == @portions[position]
}

// Whoever is reached is on the path of a taker in their branch.
proof fn Distribution.reached_is_shown(self, head: Int) {
  require 0 <= head < @tree.members.size

  claim @is_shown(head) == gets_portion(@tree.members, head)

  members = @tree.members
  if gets_portion(members, head) {
    portion_ends_at_taker(members, head)
    everyone = range_list(0, members.size)
    if everyone.find_where(i => takes(members, i) and is_in_branch(members, i, head))
        is some(taker) {
      prove @tree.position_of(members[taker].name) is some(found) and found == taker
      if @path_of(members[taker].name) is some(path) {
        @path_has_ancestor(path, taker, path.size - 1, head)
      }

      prove @path_shows(members[taker].name, head, @portion_at(head))
    }
  }
}

proof fn Distribution.path_has_ancestor(self, path: [Step], taker: Size, index: Int, head: Int) {
  require @is_path_to(path, taker), 0 <= index < path.size
  require @tree.position_of(path[index].name) is some(position)
    and is_in_branch(@tree.members, position, head)
  decreases index

  claim any step in path {
    @tree.position_of(step.name) is some(found) and found == head
  }

  if index > 0 and @tree.position_of(path[index].name) is some(position) and position != head {
    @path_has_ancestor(path, taker, index - 1, head)
  }
}

proof fn Distribution.shown_is_reaching(self, generation: Int) {
  require anyone_can_receive(@tree.members)

  spec members = @tree.members
  spec shown = @shown_in(generation)
  spec weights = @weights()
  spec scale = @scale()

  claim have_total_weight(shown, reaching(members, weights, generation, members.size), scale)

  whole_reaches_root(members)
  portions_are_weights(members, @rule, @splits, @portions)
  prove every i in 0..members.size { @portion_at(i).weight(scale) == at(weights, i) }
  prove every i in 0..members.size { @portion_at(i).is_ratio(at(weights, i), scale) }
  prove every i in 0..members.size { @is_shown(i) == gets_portion(members, i) } by {
    @reached_is_shown(i)
  }

  filter_sum(
    range_list(0, members.size),
    i => generation_of(members, i) == generation and @is_shown(i),
    i => @portion_at(i).weight(scale),
  )
  prove shown.sum(fraction => fraction.weight(scale))
    == reaching(members, weights, generation, members.size)
  weights_add_up(shown, scale)
}

proof fn Distribution.shares_before_are_taken(self, generation: Int) {
  require anyone_can_receive(@tree.members)

  spec members = @tree.members
  spec fractions = @shares_before(generation)
  spec scale = @scale()

  claim have_total_weight(
    fractions,
    taken_before(members, @weights(), generation, members.size),
    scale,
  )

  earlier = @shares.filter(share => @generation_for(share) < generation)
  prove every index, fraction in fractions { fraction.is_ratio(fraction.weight(scale), scale) } by {
    @share_is_weight(earlier[index])
  }

  @shares_are_taken(i => generation_of(members, i) < generation)
  prove fractions.sum(fraction => fraction.weight(scale))
    == taken_before(members, @weights(), generation, members.size)
  weights_add_up(fractions, scale)
}

proof fn Distribution.takers_show_the_whole(self, generation: Int) {
  require anyone_can_receive(@tree.members), generation >= 0

  claim add_up_to_one(@shown_in(generation) + @shares_before(generation))

  whole_reaches_root(@tree.members)
  portions_are_weights(@tree.members, @rule, @splits, @portions)
  generation_gets_what_is_left(@tree.members, @rule, @weights(), generation)
  @shown_is_reaching(generation)
  @shares_before_are_taken(generation)
  weights_make_one(
    @shown_in(generation),
    @shares_before(generation),
    reaching(@tree.members, @weights(), generation, @tree.members.size),
    taken_before(@tree.members, @weights(), generation, @tree.members.size),
    @scale(),
  )
}

proof fn Distribution.fallback_shows_nobody(self, generation: Int) {
  require not anyone_can_receive(@tree.members), generation >= 0

  claim @shown_in(generation).size == 0
  claim @shares_before(generation) is [only] and only.is_ratio(1, 1)

  prove every position in 0..@tree.members.size { not @is_shown(position) }
}
