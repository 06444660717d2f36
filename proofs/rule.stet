// Lemmas about the portion that reaches one member.
part of rule

// A member's portion is what they're due, and it's above zero if anything reaches them.
internal proof fn portion_is_due(
  members: [Member],
  rule: Rule,
  splits: [Split],
  portions: [Fraction],
  position: Int,
) {
  require is_tree(members), are_splits(members, rule, splits)
  require are_portions(members, splits, portions), 0 <= position < members.size
  decreases position

  claim is_due(portions[position], members, rule, position)
  claim due_bottom(members, rule, position) > 0
  claim if gets_portion(members, position) { portions[position].top() > 0 }

  if members[position].parent is some(parent) {
    portion_is_due(members, rule, splits, portions, parent)
    portion_comes_from_parent(members, position)
    pool_is_not_empty(members, rule, position)
    ratios_chain(
      portions[parent],
      due_top(members, rule, parent),
      due_bottom(members, rule, parent),
      splits[position],
      portions[position],
    )
  }
}

proof fn pool_is_not_empty(members: [Member], rule: Rule, position: Int) {
  require is_tree(members), 0 < position < members.size

  claim if gets_portion(members, position) { pooled_for(members, rule, position) > 0 }

  parent = parent_of(members, position)
  portion_comes_from_parent(members, position)
  someone_takes(members, position)

  // By generation, the parent is one of those whom the pool counts.
  prove range_list(0, members.size)[parent] == parent
}

// Nothing is ever split zero ways, since a member's split counts either them or a taker below them.
proof fn someone_shares_the_split(members: [Member], rule: Rule, position: Int) {
  require is_tree(members), 0 <= position < members.size

  claim ways_for(members, rule, position) > 0

  prove range_list(0, members.size)[position] == position

  if position > 0 {
    portion_comes_from_parent(members, position)
    someone_takes(members, parent_of(members, position))
  }
}

proof fn ratios_chain(above: Fraction, top: Int, bottom: Int, split: Split, portion: Fraction) {
  require above.is_ratio(top, bottom)
  require portion.is_ratio(above.top() * split.pooled, above.bottom() * split.ways)

  claim portion.is_ratio(top * split.pooled, bottom * split.ways)
  claim if above.top() > 0 and split.pooled > 0 { portion.top() > 0 }
}
