// Proves that empty branches change nobody's share, wherever they are and whenever they were added.
part of shares

// `padded` is of the same tree as `plain`, with extra members who can't receive. `places` says
// where each of the plain tree's members is in the padded one.
pub proof fn empty_branches_change_no_share(
  plain: Distribution,
  padded: Distribution,
  places: [Int],
  name: Str,
) {
  require is_padded(plain.tree.members, padded.tree.members, places)
  require plain.rule == padded.rule, plain.tree.has(name)

  claim plain.share_of(name) is some(before)
    and padded.share_of(name) is some(after)
    and before.compare(after) == 0

  if plain.tree.position_of(name) is some(position) {
    prove padded.tree.position_of(name) is some(place) and place == places[position]
    same_standing(plain.tree.members, padded.tree.members, places, position)
    same_due(plain.tree.members, padded.tree.members, places, plain.rule, position)
    portion_is_due(plain.tree.members, plain.rule, plain.splits, plain.portions, position)
  }
}

spec fn is_padded(plain: [Member], padded: [Member], places: [Int]) -> Bool {
  is_tree(plain)
    and is_tree(padded)
    and places.size == plain.size
    and are_places(places, padded.size)
    and (every position, member in plain {
      padded[places[position]].name == member.name
        and padded[places[position]].can_receive == member.can_receive
        and parent_of(padded, places[position]) == (places.get(parent_of(plain, position)) else -1)
    })
    and every place, member in padded { places.has(place) or not member.can_receive }
}

spec fn are_places(places: [Int], size: Int) -> Bool {
  (every place in places { 0 <= place < size }) and every a in 0..places.size {
    every b in a + 1..places.size { places[a] < places[b] }
  }
}

proof fn same_due(plain: [Member], padded: [Member], places: [Int], rule: Rule, position: Int) {
  require is_padded(plain, padded, places), 0 <= position < plain.size
  decreases position

  claim due_top(plain, rule, position) == due_top(padded, rule, places[position])
  claim due_bottom(plain, rule, position) == due_bottom(padded, rule, places[position])

  same_split(plain, padded, places, rule, position)
  if position > 0 {
    same_due(plain, padded, places, rule, parent_of(plain, position))
  }
}

proof fn same_split(plain: [Member], padded: [Member], places: [Int], rule: Rule, position: Int) {
  require is_padded(plain, padded, places), 0 <= position < plain.size

  claim pooled_for(plain, rule, position) == pooled_for(padded, rule, places[position])
  claim ways_for(plain, rule, position) == ways_for(padded, rule, places[position])

  prove every i, place in places {
    standing.standing_of(plain, i) == standing.standing_of(padded, place)
      and generation_of(plain, i) == generation_of(padded, place)
  } by {
    same_generation(plain, padded, places, i)
  }

  prove every place in 0..padded.size {
    if gets_portion(padded, place) { places.has(place) }
  } by {
    padding_gets_nothing(plain, padded, places, place)
  }

  if position > 0 {
    parent = parent_of(plain, position)
    parent_place = places[parent]
    generation = generation_of(plain, position)
    same_takers_in(plain, padded, places, position)
    same_takers_in(plain, padded, places, parent)  // By head, this count is the split's `ways`.
    same_count(
      places,
      padded.size,
      i => gets_portion(plain, i) and parent_of(plain, i) == parent,
      i => gets_portion(padded, i) and parent_of(padded, i) == parent_place,
    )
    same_count(
      places,
      padded.size,
      i => gets_portion(plain, i) and generation_of(plain, i) == generation,
      i => gets_portion(padded, i) and generation_of(padded, i) == generation,
    )
    same_count(
      places,
      padded.size,
      i => passes_down(plain, i) and generation_of(plain, i) == generation - 1,
      i => passes_down(padded, i) and generation_of(padded, i) == generation - 1,
    )
  }
}

proof fn same_takers_in(plain: [Member], padded: [Member], places: [Int], head: Int) {
  require is_padded(plain, padded, places), 0 <= head < plain.size

  claim count_takers_in(plain, head) == count_takers_in(padded, places[head])

  head_place = places[head]
  prove every i, place in places {
    takes(plain, i) == takes(padded, place)
      and is_in_branch(plain, i, head) == is_in_branch(padded, place, head_place)
  } by {
    same_standing(plain, padded, places, i)
  }

  same_count(
    places,
    padded.size,
    i => takes(plain, i) and is_in_branch(plain, i, head),
    i => takes(padded, i) and is_in_branch(padded, i, head_place),
  )
}

proof fn same_standing(plain: [Member], padded: [Member], places: [Int], position: Int) {
  require is_padded(plain, padded, places), 0 <= position < plain.size

  claim standing.standing_of(plain, position) == standing.standing_of(padded, places[position])

  prove every other, place in places {
    is_in_branch(plain, position, other) == is_in_branch(padded, places[position], place)
      and is_in_branch(plain, other, position) == is_in_branch(padded, place, places[position])
  } by {
    same_branch(plain, padded, places, position, other)
    same_branch(plain, padded, places, other, position)  // For those below the member.
  }

  // A standing depends only on who can receive above and below, and none of the padding can.
  prove ancestor_can_receive(plain, position) == ancestor_can_receive(padded, places[position])

  // That was those above, and this is those below.
  prove branch_has_recipient(plain, position) == branch_has_recipient(padded, places[position])
}

proof fn same_branch(plain: [Member], padded: [Member], places: [Int], position: Int, head: Int) {
  require is_padded(plain, padded, places), 0 <= position < plain.size, 0 <= head < plain.size
  decreases position

  claim is_in_branch(plain, position, head) == is_in_branch(padded, places[position], places[head])

  if position > 0 {
    same_branch(plain, padded, places, parent_of(plain, position), head)
  }
}

proof fn same_generation(plain: [Member], padded: [Member], places: [Int], position: Int) {
  require is_padded(plain, padded, places), 0 <= position < plain.size
  decreases position

  claim generation_of(plain, position) == generation_of(padded, places[position])

  if position > 0 {
    same_generation(plain, padded, places, parent_of(plain, position))
  }
}

proof fn padding_gets_nothing(plain: [Member], padded: [Member], places: [Int], head: Int) {
  require is_padded(plain, padded, places), 0 <= head < padded.size

  claim if gets_portion(padded, head) { places.has(head) }

  prove every position, place in places {
    if is_in_branch(padded, place, head) { places.has(head) }
  } by {
    ancestors_are_not_padding(plain, padded, places, position, head)
  }
}

proof fn ancestors_are_not_padding(
  plain: [Member],
  padded: [Member],
  places: [Int],
  position: Int,
  head: Int,
) {
  require is_padded(plain, padded, places), 0 <= position < plain.size
  decreases position

  claim if is_in_branch(padded, places[position], head) { places.has(head) }

  if position > 0 {
    ancestors_are_not_padding(plain, padded, places, parent_of(plain, position), head)
  }
}

proof fn same_count(
  places: [Int],
  size: Int,
  in_plain: fn(Int) -> Bool,
  in_padded: fn(Int) -> Bool,
) {
  require are_places(places, size)
  require every position, place in places { in_plain(position) == in_padded(place) }
  require every place in 0..size {
    if in_padded(place) { places.has(place) }
  }

  decreases size

  claim range_list(0, places.size).count(in_plain) == range_list(0, size).count(in_padded)

  if size > 0 {
    rest = if places.last() == size - 1 { places[..places.size - 1] } else { places }
    same_count(rest, size - 1, in_plain, in_padded)
  }
}
