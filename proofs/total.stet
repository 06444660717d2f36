// Proves that the takers' portions add up to one. Over a common denominator each portion is a whole
// amount, and every pool pays out exactly the amount that was passed down into it.
part of rule

internal proof fn takers_get_the_whole(
  members: [Member],
  rule: Rule,
  splits: [Split],
  portions: [Fraction],
  shares: [Fraction],
) {
  require is_tree(members), gets_portion(members, 0)
  require are_splits(members, rule, splits), are_portions(members, splits, portions)
  require shares.size == takers(members, members.size).size
  require every index, position in takers(members, members.size) {
    shares[index] == portions[position]
  }

  claim add_up_to_one(shares)

  scale = sum_bottom(portions)
  amounts = amounts_of(portions)
  portions_are_amounts(members, rule, splits, portions)
  if rule is :by_head {
    heads_get_all(members, amounts)
  } else {
    pools_pay_all(members, rule, amounts)
  }

  filter_sum(range_list(0, members.size), i => takes(members, i), i => at(amounts, i))
  sums_match(
    shares,
    takers(members, members.size),
    share => share.units(scale),
    i => at(amounts, i),
  )
  sum_in_units(shares, scale)
}

internal spec fn amounts_of(portions: [Fraction]) -> [Int] {
  portions.map(portion => portion.units(sum_bottom(portions)))
}

internal spec fn at(amounts: [Int], position: Int) -> Int { amounts.get(position) else 0 }

spec fn is_split(members: [Member], rule: Rule, amounts: [Int], position: Int) -> Bool {
  at(amounts, position) * ways_for(members, rule, position)
    == at(amounts, parent_of(members, position)) * pooled_for(members, rule, position)
}

internal spec fn are_amounts(members: [Member], rule: Rule, amounts: [Int]) -> Bool {
  is_tree(members)
    and gets_portion(members, 0)
    and every position in 1..members.size { is_split(members, rule, amounts, position) }
}

spec fn taken(members: [Member], amounts: [Int]) -> Int {
  range_list(0, members.size).sum(i => if takes(members, i) { at(amounts, i) } else { 0 })
}

internal proof fn portions_are_amounts(
  members: [Member],
  rule: Rule,
  splits: [Split],
  portions: [Fraction],
) {
  require is_tree(members), gets_portion(members, 0)
  require are_splits(members, rule, splits), are_portions(members, splits, portions)

  spec scale = sum_bottom(portions)
  spec amounts = amounts_of(portions)

  claim are_amounts(members, rule, amounts) and amounts[0] == scale
  claim every position, portion in portions { portion.is_ratio(amounts[position], scale) }

  prove every position, portion in portions { portion.is_ratio(amounts[position], scale) } by {
    bottom_is_common(portions, position)
  }

  prove every position in 1..members.size { is_split(members, rule, amounts, position) } by {
    parent = parent_of(members, position)
    amounts_chain(
      portions[parent],
      amounts[parent],
      splits[position],
      portions[position],
      amounts[position],
      scale,
    )
  }

  prove follows(members, splits, portions, 0)
}

proof fn amounts_chain(
  above: Fraction,
  amount_above: Int,
  split: Split,
  portion: Fraction,
  amount: Int,
  scale: Int,
) {
  require above.is_ratio(amount_above, scale), portion.is_ratio(amount, scale)
  require portion.is_ratio(above.top() * split.pooled, above.bottom() * split.ways)

  claim amount * split.ways == amount_above * split.pooled
}

// By head, each branch takes its amount, and the root's branch is everyone.
proof fn heads_get_all(members: [Member], amounts: [Int]) {
  require are_amounts(members, :by_head, amounts)

  claim taken(members, amounts) == at(amounts, 0)

  whole_tree_is_a_branch(members)
  heads_get_branch(members, amounts, 0)
}

// By branch, each member who passes down has a pool of their own. By generation, they share one.
spec fn pool_of(members: [Member], rule: Rule, position: Int) -> Int {
  if rule is :by_generation { generation_of(members, position) } else { position }
}

spec fn pays_into(members: [Member], rule: Rule, pool: Int, position: Int) -> Bool {
  passes_down(members, position) and pool_of(members, rule, position) == pool
}

spec fn draws_from(members: [Member], rule: Rule, pool: Int, position: Int) -> Bool {
  position > 0
    and gets_portion(members, position)
    and pool_of(members, rule, parent_of(members, position)) == pool
}

spec fn paid_into(members: [Member], rule: Rule, amounts: [Int], pool: Int) -> Int {
  range_list(0, members.size)
    .sum(i => if pays_into(members, rule, pool, i) { at(amounts, i) } else { 0 })
}

spec fn drawn_from(members: [Member], rule: Rule, amounts: [Int], pool: Int) -> Int {
  range_list(0, members.size)
    .sum(i => if draws_from(members, rule, pool, i) { at(amounts, i) } else { 0 })
}

proof fn pools_pay_all(members: [Member], rule: Rule, amounts: [Int]) {
  require rule is not :by_head, are_amounts(members, rule, amounts)

  claim taken(members, amounts) == at(amounts, 0)

  everyone = range_list(0, members.size)
  prove every pool in 0..members.size {
    paid_into(members, rule, amounts, pool) == drawn_from(members, rule, amounts, pool)
  } by {
    pool_balances(members, rule, amounts, pool)
  }

  sum_by_group(
    members.size,
    i => passes_down(members, i),
    i => pool_of(members, rule, i),
    i => at(amounts, i),
    pool => paid_into(members, rule, amounts, pool),
  )
  sum_by_group(
    members.size,
    i => i > 0 and gets_portion(members, i),
    i => pool_of(members, rule, parent_of(members, i)),
    i => at(amounts, i),
    pool => drawn_from(members, rule, amounts, pool),
  )
  sum_same(
    everyone,
    pool => paid_into(members, rule, amounts, pool),
    pool => drawn_from(members, rule, amounts, pool),
  )
  taken_or_passed(members, amounts, members.size)
}

// Whatever reaches a member is either taken or passed down.
proof fn taken_or_passed(members: [Member], amounts: [Int], end: Int) {
  require gets_portion(members, 0), end > 0
  decreases end

  claim at(amounts, 0) + range_list(0, end)
      .sum(i => if i > 0 and gets_portion(members, i) { at(amounts, i) } else { 0 })
    == range_list(0, end).sum(i => if takes(members, i) { at(amounts, i) } else { 0 })
      + range_list(0, end).sum(i => if passes_down(members, i) { at(amounts, i) } else { 0 })

  if end > 1 { taken_or_passed(members, amounts, end - 1) }
}

proof fn pool_balances(members: [Member], rule: Rule, amounts: [Int], pool: Int) {
  require rule is not :by_head, are_amounts(members, rule, amounts)

  claim paid_into(members, rule, amounts, pool) == drawn_from(members, rule, amounts, pool)

  everyone = range_list(0, members.size)
  if everyone.find_where(i => pays_into(members, rule, pool, i)) is some(payer) {
    full_pool_balances(members, rule, amounts, pool, payer)
  } else {
    prove every position in 1..members.size { not draws_from(members, rule, pool, position) } by {
      portion_comes_from_parent(members, position)
      prove everyone[parent_of(members, position)] == parent_of(members, position)
    }
  }
}

proof fn full_pool_balances(members: [Member], rule: Rule, amounts: [Int], pool: Int, payer: Int) {
  require rule is not :by_head, are_amounts(members, rule, amounts)
  require 0 <= payer < members.size, pays_into(members, rule, pool, payer)

  claim paid_into(members, rule, amounts, pool) == drawn_from(members, rule, amounts, pool)

  everyone = range_list(0, members.size)
  payers = everyone.count(i => pays_into(members, rule, pool, i))
  drawers = everyone.count(i => draws_from(members, rule, pool, i))
  prove every position in 0..members.size {
    if pays_into(members, rule, pool, position) { at(amounts, position) == at(amounts, payer) }
  } by {
    if rule is :by_generation { generation_is_even(members, amounts, position, payer) }
  }

  prove every position in 1..members.size {
    if draws_from(members, rule, pool, position) {
      at(amounts, position) * drawers == at(amounts, payer) * payers
    }
  } by {
    portion_comes_from_parent(members, position)
    if draws_from(members, rule, pool, position) {
      split_counts_pool(members, rule, pool, position)
    }
  }

  portion_goes_to_successor(members, payer)
  prove drawers > 0
  sum_of_equals(
    everyone,
    i => pays_into(members, rule, pool, i),
    i => at(amounts, i),
    1,
    at(amounts, payer),
  )
  sum_of_equals(
    everyone,
    i => draws_from(members, rule, pool, i),
    i => at(amounts, i),
    drawers,
    at(amounts, payer) * payers,
  )
}

// A split's two numbers are how many pay into the pool, and how many draw from it.
proof fn split_counts_pool(members: [Member], rule: Rule, pool: Int, position: Int) {
  require rule is not :by_head,
    is_tree(members),
    position < members.size,
    draws_from(members, rule, pool, position)

  claim pooled_for(members, rule, position)
    == range_list(0, members.size).count(i => pays_into(members, rule, pool, i))
  claim ways_for(members, rule, position)
    == range_list(0, members.size).count(i => draws_from(members, rule, pool, i))

  everyone = range_list(0, members.size)
  portion_comes_from_parent(members, position)
  if rule is :by_generation {
    prove generation_of(members, position) == pool + 1
    count_same(
      everyone,
      i => pays_into(members, rule, pool, i),
      i => passes_down(members, i) and generation_of(members, i) == pool,
    )
    count_same(
      everyone,
      i => draws_from(members, rule, pool, i),
      i => gets_portion(members, i) and generation_of(members, i) == pool + 1,
    )
  } else {
    prove every end in 0..=members.size {
      range_list(0, end).count(i => pays_into(members, rule, pool, i))
        == if pool < end { 1 } else { 0 }
    }
  }
}

// By generation, the same amount reaches everyone in a generation whom anything reaches.
internal proof fn generation_is_even(members: [Member], amounts: [Int], a: Int, b: Int) {
  require are_amounts(members, :by_generation, amounts),
    0 <= a < members.size,
    0 <= b < members.size
  decreases a

  claim if gets_portion(members, a)
      and gets_portion(members, b)
      and generation_of(members, a) == generation_of(members, b) {
    at(amounts, a) == at(amounts, b)
  }

  if a > 0 and b > 0 and gets_portion(members, a) {
    portion_comes_from_parent(members, a)
    portion_comes_from_parent(members, b)
    generation_is_even(members, amounts, parent_of(members, a), parent_of(members, b))
    prove range_list(0, members.size)[a] == a
    prove ways_for(members, :by_generation, a) > 0
  }
}

// Facts about sums.

proof fn sum_of_equals(
  items: [Int],
  is_in: fn(Int) -> Bool,
  amount: fn(Int) -> Int,
  ways: Int,
  total: Int,
) {
  require every item in items {
    if is_in(item) { amount(item) * ways == total }
  }

  decreases items.size

  claim items.sum(item => if is_in(item) { amount(item) } else { 0 }) * ways
    == total * items.count(is_in)

  if items.size > 0 {
    sum_of_equals(items[..items.size - 1], is_in, amount, ways, total)
  }
}

proof fn sum_by_group(
  size: Int,
  is_in: fn(Int) -> Bool,
  group_of: fn(Int) -> Int,
  amount: fn(Int) -> Int,
  subtotal: fn(Int) -> Int,
) {
  require every i in 0..size {
    if is_in(i) { 0 <= group_of(i) < size }
  }

  require every group in 0..size {
    subtotal(group)
      == range_list(0, size).sum(i => if is_in(i) and group_of(i) == group { amount(i) } else { 0 })
  }

  claim range_list(0, size).sum(subtotal)
    == range_list(0, size).sum(i => if is_in(i) { amount(i) } else { 0 })

  all = range_list(0, size)
  prove every i in 0..size {
    all.sum(group => if is_in(i) and group_of(i) == group { amount(i) } else { 0 })
      == if is_in(i) { amount(i) } else { 0 }
  } by {
    prove every end in 0..=size {
      range_list(0, end).sum(group => if is_in(i) and group_of(i) == group { amount(i) } else { 0 })
        == if is_in(i) and group_of(i) < end { amount(i) } else { 0 }
    }
  }

  sum_by_rows_or_columns(
    all,
    all,
    (group, i) => if is_in(i) and group_of(i) == group { amount(i) } else { 0 },
    subtotal,
    i => if is_in(i) { amount(i) } else { 0 },
  )
}

internal proof fn sums_match<T: Exact>(
  items: [T],
  positions: [Int],
  f: fn(T) -> Int,
  g: fn(Int) -> Int,
) {
  require items.size == positions.size,
    every index, position in positions { f(items[index]) == g(position) }
  decreases positions.size

  claim items.sum(f) == positions.sum(g)

  if positions.size > 0 {
    sums_match(items[..positions.size - 1], positions[..positions.size - 1], f, g)
  }
}
