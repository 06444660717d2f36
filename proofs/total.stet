// Proves that the takers' portions add up to one. Over a common denominator each portion is a whole
// number, its weight, and exactly the weight that's passed down into a pool is drawn from it.
part of rule

internal proof fn takers_get_the_whole(
  members: [Member],
  rule: Rule,
  splits: [Split],
  portions: [Fraction],
  shares: [Fraction],
) {
  require is_tree(members), gets_portion(members, 0)
  require are_splits(members, rule, splits), are_portions(members, splits, portions)
  require shares.size == takers(members, members.size).size
  require every index, position in takers(members, members.size) {
    shares[index] == portions[position]
  }

  claim add_up_to_one(shares)

  scale = sum_bottom(portions)
  weights = weights_of(portions)
  portions_are_weights(members, rule, splits, portions)
  if rule is :by_head {
    heads_get_all(members, weights)
  } else {
    pools_pass_on_all(members, rule, weights)
  }

  filter_sum(range_list(0, members.size), i => takes(members, i), i => at(weights, i))
  sums_match(
    shares,
    takers(members, members.size),
    share => share.weight(scale),
    i => at(weights, i),
  )
  weights_add_up(shares, scale)
}

internal spec fn weights_of(portions: [Fraction]) -> [Int] {
  portions.map(portion => portion.weight(sum_bottom(portions)))
}

internal spec fn at(weights: [Int], position: Int) -> Int { weights.get(position) else 0 }

spec fn is_split(members: [Member], rule: Rule, weights: [Int], position: Int) -> Bool {
  at(weights, position) * ways_for(members, rule, position)
    == at(weights, parent_of(members, position)) * pooled_for(members, rule, position)
}

internal spec fn are_weights(members: [Member], rule: Rule, weights: [Int]) -> Bool {
  is_tree(members)
    and gets_portion(members, 0)
    and every position in 1..members.size { is_split(members, rule, weights, position) }
}

spec fn taken(members: [Member], weights: [Int]) -> Int {
  range_list(0, members.size).sum(i => if takes(members, i) { at(weights, i) } else { 0 })
}

internal proof fn portions_are_weights(
  members: [Member],
  rule: Rule,
  splits: [Split],
  portions: [Fraction],
) {
  require is_tree(members), gets_portion(members, 0)
  require are_splits(members, rule, splits), are_portions(members, splits, portions)

  spec scale = sum_bottom(portions)
  spec weights = weights_of(portions)

  claim are_weights(members, rule, weights) and weights[0] == scale
  claim every position, portion in portions { portion.is_ratio(weights[position], scale) }

  prove every position, portion in portions { portion.is_ratio(weights[position], scale) } by {
    bottom_is_common(portions, position)
  }

  prove every position in 1..members.size { is_split(members, rule, weights, position) } by {
    parent = parent_of(members, position)
    weights_chain(
      portions[parent],
      weights[parent],
      splits[position],
      portions[position],
      weights[position],
      scale,
    )
  }

  prove follows(members, splits, portions, 0)
}

proof fn weights_chain(
  above: Fraction,
  weight_above: Int,
  split: Split,
  portion: Fraction,
  weight: Int,
  scale: Int,
) {
  require above.is_ratio(weight_above, scale), portion.is_ratio(weight, scale)
  require portion.is_ratio(above.top() * split.pooled, above.bottom() * split.ways)

  claim weight * split.ways == weight_above * split.pooled
}

// By head, each branch takes its weight, and the root's branch is everyone.
proof fn heads_get_all(members: [Member], weights: [Int]) {
  require are_weights(members, :by_head, weights)

  claim taken(members, weights) == at(weights, 0)

  whole_tree_is_a_branch(members)
  heads_get_branch(members, weights, 0)
}

// By branch, each member who passes down has a pool of their own. By generation, they share one.
spec fn pool_of(members: [Member], rule: Rule, position: Int) -> Int {
  if rule is :by_generation { generation_of(members, position) } else { position }
}

spec fn passes_into(members: [Member], rule: Rule, pool: Int, position: Int) -> Bool {
  passes_down(members, position) and pool_of(members, rule, position) == pool
}

spec fn draws_from(members: [Member], rule: Rule, pool: Int, position: Int) -> Bool {
  position > 0
    and gets_portion(members, position)
    and pool_of(members, rule, parent_of(members, position)) == pool
}

spec fn passed_into(members: [Member], rule: Rule, weights: [Int], pool: Int) -> Int {
  range_list(0, members.size)
    .sum(i => if passes_into(members, rule, pool, i) { at(weights, i) } else { 0 })
}

spec fn drawn_from(members: [Member], rule: Rule, weights: [Int], pool: Int) -> Int {
  range_list(0, members.size)
    .sum(i => if draws_from(members, rule, pool, i) { at(weights, i) } else { 0 })
}

proof fn pools_pass_on_all(members: [Member], rule: Rule, weights: [Int]) {
  require rule is not :by_head, are_weights(members, rule, weights)

  claim taken(members, weights) == at(weights, 0)

  everyone = range_list(0, members.size)
  prove every pool in 0..members.size {
    passed_into(members, rule, weights, pool) == drawn_from(members, rule, weights, pool)
  } by {
    pool_balances(members, rule, weights, pool)
  }

  sum_by_group(
    members.size,
    i => passes_down(members, i),
    i => pool_of(members, rule, i),
    i => at(weights, i),
    pool => passed_into(members, rule, weights, pool),
  )
  sum_by_group(
    members.size,
    i => i > 0 and gets_portion(members, i),
    i => pool_of(members, rule, parent_of(members, i)),
    i => at(weights, i),
    pool => drawn_from(members, rule, weights, pool),
  )
  sum_same(
    everyone,
    pool => passed_into(members, rule, weights, pool),
    pool => drawn_from(members, rule, weights, pool),
  )
  taken_or_passed(members, weights, members.size)
}

// Whatever reaches a member is either taken or passed down.
proof fn taken_or_passed(members: [Member], weights: [Int], end: Int) {
  require gets_portion(members, 0), end > 0
  decreases end

  claim at(weights, 0) + range_list(0, end)
      .sum(i => if i > 0 and gets_portion(members, i) { at(weights, i) } else { 0 })
    == range_list(0, end).sum(i => if takes(members, i) { at(weights, i) } else { 0 })
      + range_list(0, end).sum(i => if passes_down(members, i) { at(weights, i) } else { 0 })

  if end > 1 { taken_or_passed(members, weights, end - 1) }
}

proof fn pool_balances(members: [Member], rule: Rule, weights: [Int], pool: Int) {
  require rule is not :by_head, are_weights(members, rule, weights)

  claim passed_into(members, rule, weights, pool) == drawn_from(members, rule, weights, pool)

  everyone = range_list(0, members.size)
  if everyone.find_where(i => passes_into(members, rule, pool, i)) is some(passer) {
    full_pool_balances(members, rule, weights, pool, passer)
  } else {
    prove every position in 1..members.size { not draws_from(members, rule, pool, position) } by {
      portion_comes_from_parent(members, position)
      prove everyone[parent_of(members, position)] == parent_of(members, position)
    }
  }
}

proof fn full_pool_balances(members: [Member], rule: Rule, weights: [Int], pool: Int, passer: Int) {
  require rule is not :by_head, are_weights(members, rule, weights)
  require 0 <= passer < members.size, passes_into(members, rule, pool, passer)

  claim passed_into(members, rule, weights, pool) == drawn_from(members, rule, weights, pool)

  everyone = range_list(0, members.size)
  passers = everyone.count(i => passes_into(members, rule, pool, i))
  drawers = everyone.count(i => draws_from(members, rule, pool, i))
  prove every position in 0..members.size {
    if passes_into(members, rule, pool, position) { at(weights, position) == at(weights, passer) }
  } by {
    if rule is :by_generation { generation_is_even(members, weights, position, passer) }
  }

  prove every position in 1..members.size {
    if draws_from(members, rule, pool, position) {
      at(weights, position) * drawers == at(weights, passer) * passers
    }
  } by {
    portion_comes_from_parent(members, position)
    if draws_from(members, rule, pool, position) {
      split_counts_pool(members, rule, pool, position)
    }
  }

  portion_goes_to_successor(members, passer)
  prove drawers > 0
  sum_of_equals(
    everyone,
    i => passes_into(members, rule, pool, i),
    i => at(weights, i),
    1,
    at(weights, passer),
  )
  sum_of_equals(
    everyone,
    i => draws_from(members, rule, pool, i),
    i => at(weights, i),
    drawers,
    at(weights, passer) * passers,
  )
}

// A split's two numbers are how many pass into the pool, and how many draw from it.
proof fn split_counts_pool(members: [Member], rule: Rule, pool: Int, position: Int) {
  require rule is not :by_head,
    is_tree(members),
    position < members.size,
    draws_from(members, rule, pool, position)

  claim pooled_for(members, rule, position)
    == range_list(0, members.size).count(i => passes_into(members, rule, pool, i))
  claim ways_for(members, rule, position)
    == range_list(0, members.size).count(i => draws_from(members, rule, pool, i))

  everyone = range_list(0, members.size)
  portion_comes_from_parent(members, position)
  if rule is :by_generation {
    prove generation_of(members, position) == pool + 1
    count_same(
      everyone,
      i => passes_into(members, rule, pool, i),
      i => passes_down(members, i) and generation_of(members, i) == pool,
    )
    count_same(
      everyone,
      i => draws_from(members, rule, pool, i),
      i => gets_portion(members, i) and generation_of(members, i) == pool + 1,
    )
  } else {
    prove every end in 0..=members.size {
      range_list(0, end).count(i => passes_into(members, rule, pool, i))
        == if pool < end { 1 } else { 0 }
    }
  }
}

// By generation, the same weight reaches everyone in a generation whom anything reaches.
internal proof fn generation_is_even(members: [Member], weights: [Int], a: Int, b: Int) {
  require are_weights(members, :by_generation, weights),
    0 <= a < members.size,
    0 <= b < members.size
  decreases a

  claim if gets_portion(members, a)
      and gets_portion(members, b)
      and generation_of(members, a) == generation_of(members, b) {
    at(weights, a) == at(weights, b)
  }

  if a > 0 and b > 0 and gets_portion(members, a) {
    portion_comes_from_parent(members, a)
    portion_comes_from_parent(members, b)
    generation_is_even(members, weights, parent_of(members, a), parent_of(members, b))
    prove range_list(0, members.size)[a] == a
    prove ways_for(members, :by_generation, a) > 0
  }
}

// Facts about sums.

proof fn sum_of_equals(
  items: [Int],
  is_in: fn(Int) -> Bool,
  weight: fn(Int) -> Int,
  ways: Int,
  total: Int,
) {
  require every item in items {
    if is_in(item) { weight(item) * ways == total }
  }

  decreases items.size

  claim items.sum(item => if is_in(item) { weight(item) } else { 0 }) * ways
    == total * items.count(is_in)

  if items.size > 0 {
    sum_of_equals(items[..items.size - 1], is_in, weight, ways, total)
  }
}

proof fn sum_by_group(
  size: Int,
  is_in: fn(Int) -> Bool,
  group_of: fn(Int) -> Int,
  weight: fn(Int) -> Int,
  subtotal: fn(Int) -> Int,
) {
  require every i in 0..size {
    if is_in(i) { 0 <= group_of(i) < size }
  }

  require every group in 0..size {
    subtotal(group)
      == range_list(0, size).sum(i => if is_in(i) and group_of(i) == group { weight(i) } else { 0 })
  }

  claim range_list(0, size).sum(subtotal)
    == range_list(0, size).sum(i => if is_in(i) { weight(i) } else { 0 })

  all = range_list(0, size)
  prove every i in 0..size {
    all.sum(group => if is_in(i) and group_of(i) == group { weight(i) } else { 0 })
      == if is_in(i) { weight(i) } else { 0 }
  } by {
    prove every end in 0..=size {
      range_list(0, end).sum(group => if is_in(i) and group_of(i) == group { weight(i) } else { 0 })
        == if is_in(i) and group_of(i) < end { weight(i) } else { 0 }
    }
  }

  sum_by_rows_or_columns(
    all,
    all,
    (group, i) => if is_in(i) and group_of(i) == group { weight(i) } else { 0 },
    subtotal,
    i => if is_in(i) { weight(i) } else { 0 },
  )
}

internal proof fn sums_match<T: Exact>(
  items: [T],
  positions: [Int],
  f: fn(T) -> Int,
  g: fn(Int) -> Int,
) {
  require items.size == positions.size,
    every index, position in positions { f(items[index]) == g(position) }
  decreases positions.size

  claim items.sum(f) == positions.sum(g)

  if positions.size > 0 {
    sums_match(items[..positions.size - 1], positions[..positions.size - 1], f, g)
  }
}
