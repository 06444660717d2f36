// The rules of division. Each one gives every member a split, which turns the portion that reached
// their parent into their own.
import ./fraction { Fraction, add_up_to_one, bottom_is_common, sum_bottom, weights_add_up }
import ./standing {
  Standing, are_standings, gets_portion, is_in_branch, passes_down, portion_comes_from_parent,
  portion_comes_through_head, portion_ends_at_taker, portion_goes_to_successor, takers, takes,
  whole_tree_is_a_branch,
}
import ./tree { Member, Tree, generation_of, is_tree, parent_of }

part proofs/fairness, proofs/generations, proofs/heads, proofs/rule, proofs/total

// - By branch, or per stirpes, a portion that can't be taken is split equally among the branches
//   below it.
// - By head, or per capita, everyone who takes gets the same, however far down they are.
// - By generation, or per capita at each generation, the portions that one generation can't take
//   are pooled and divided evenly in the next.
pub table Rule  | title: Str {
  by_branch     | "by branch"
  by_head       | "by head"
  by_generation | "by generation"
}

// A member's portion is `pooled` portions the size of their parent's, divided `ways` ways.
internal data Split { pooled: Size, ways: Size } where ways > 0

// Returns each member's split, by position.
internal fn find_splits(tree: Tree, standings: [Standing], rule: Rule) -> List<Split> {
  proved require are_standings(tree.members, standings)

  claim never panics
  claim are_splits(tree.members, rule, result)

  census = take_census(tree, standings)
  List.filled_by(tree.members.size, position => {
    proof someone_shares_the_split(tree.members, rule, position)
    census.split_for(position, tree.members[position], standings[position], rule)
  })
}

// Returns the portion that reaches each member, whether they keep it or pass it down.
internal fn find_portions(tree: Tree, splits: [Split]) -> List<Fraction> {
  proved require splits.size == tree.members.size

  claim never panics except ["deep recursion"]
  claim are_portions(tree.members, splits, result)

  var portions = List<Fraction>()
  for position, split in splits {
    invariant portions.size == position
    invariant every done in 0..position { follows(tree.members, splits, portions, done) }

    ratio = Fraction.of(split.pooled, split.ways)
    portions.push(match tree.members[position].parent {
      some(parent) => portions[parent].mul(ratio)
      none => ratio
    })
  }

  portions
}

// The head counts that the rules divide by. They leave out everyone whom nothing reaches, which is
// why an empty branch reduces nobody's share.
type Census {
  takers_by_branch: List<Size>,
  reached_by_parent: List<Size>,
  reached_by_generation: List<Size>,
  passing_by_generation: List<Size>,
}

fn take_census(tree: Tree, standings: [Standing]) -> Census {
  proved require are_standings(tree.members, standings)

  claim never panics
  claim result.counts(tree.members, tree.members.size)

  zeros = List.filled(tree.members.size, Size(0))
  var census = Census {
    takers_by_branch: count_takers_by_branch(tree, standings),
    reached_by_parent: zeros,
    reached_by_generation: zeros,
    passing_by_generation: zeros,
  }

  for position, member in tree.members {
    invariant census.counts(tree.members, position)

    match standings[position] {
      :takes => {}
      :passes_down => census.passing_by_generation[member.generation] += 1
      :no_recipient | :ancestor_took => continue
    }

    census.reached_by_generation[member.generation] += 1
    if member.parent is some(parent) { census.reached_by_parent[parent] += 1 }
  }

  census
}

// Returns how many take in each member's branch, by position.
fn count_takers_by_branch(tree: Tree, standings: [Standing]) -> List<Size> {
  proved require are_standings(tree.members, standings)

  claim never panics
  claim result.size == tree.members.size
  claim every head, n in result { n == count_takers_in(tree.members, head) }

  var counts = standings.map(standing => Size(if standing is :takes { 1 } else { 0 }))

  // Going backward finishes a member's count before it's added to their parent's.
  for position, member in reverse tree.members {
    invariant are_counted_from(tree.members, counts, position)

    proof counts_join_parent(tree.members, position)
    if member.parent is some(parent) { counts[parent] += counts[position] }
  }

  prove every head, n in counts { n == count_takers_in(tree.members, head) } by {
    counting_ends_with_branch(tree.members, head)
  }

  counts
}

fn Census.split_for(self, position: Size, member: Member, standing: Standing, rule: Rule) -> Split {
  if not standing.is_reached() { return Split { pooled: 0, ways: 1 } }
  parent = member.parent else return Split { pooled: 1, ways: 1 }
  match rule {
    :by_branch => Split { pooled: 1, ways: @reached_by_parent[parent] }
    :by_head => Split { pooled: @takers_by_branch[position], ways: @takers_by_branch[parent] }
    :by_generation => Split {
      pooled: @passing_by_generation[member.generation - 1],
      ways: @reached_by_generation[member.generation],
    }
  }
}

// The claims are written in terms of these definitions, which are never compiled. A count that has
// an `end` is of the members before that position.

internal spec fn count_takers_in(members: [Member], head: Int) -> Int {
  range_list(0, members.size).count(i => takes(members, i) and is_in_branch(members, i, head))
}

internal spec fn count_reached_successors(members: [Member], parent: Int, end: Int) -> Int {
  range_list(0, end).count(i => gets_portion(members, i) and parent_of(members, i) == parent)
}

internal spec fn count_reached_in(members: [Member], generation: Int, end: Int) -> Int {
  range_list(0, end)
    .count(i => gets_portion(members, i) and generation_of(members, i) == generation)
}

internal spec fn count_passing_in(members: [Member], generation: Int, end: Int) -> Int {
  range_list(0, end).count(i => passes_down(members, i) and generation_of(members, i) == generation)
}

spec fn Census.counts(self, members: [Member], end: Int) -> Bool {
  @takers_by_branch.size == members.size
    and @reached_by_parent.size == members.size
    and @reached_by_generation.size == members.size
    and @passing_by_generation.size == members.size
    and (every key, n in @takers_by_branch { n == count_takers_in(members, key) })
    and (every key, n in @reached_by_parent { n == count_reached_successors(members, key, end) })
    and (every key, n in @reached_by_generation { n == count_reached_in(members, key, end) })
    and (every key, n in @passing_by_generation { n == count_passing_in(members, key, end) })
}

internal spec fn pooled_for(members: [Member], rule: Rule, position: Int) -> Int {
  if not gets_portion(members, position) { return 0 }
  if position == 0 { return 1 }
  match rule {
    :by_branch => 1
    :by_head => count_takers_in(members, position)
    :by_generation => count_passing_in(members, generation_of(members, position) - 1, members.size)
  }
}

internal spec fn ways_for(members: [Member], rule: Rule, position: Int) -> Int {
  if position == 0 or not gets_portion(members, position) { return 1 }
  match rule {
    :by_branch => count_reached_successors(members, parent_of(members, position), members.size)
    :by_head => count_takers_in(members, parent_of(members, position))
    :by_generation => count_reached_in(members, generation_of(members, position), members.size)
  }
}

internal spec fn are_splits(members: [Member], rule: Rule, splits: [Split]) -> Bool {
  splits.size == members.size and every position, split in splits {
    split.pooled == pooled_for(members, rule, position)
      and split.ways == ways_for(members, rule, position)
  }
}

// Whether a member's portion is their split of their parent's, or for the root, of the whole.
internal spec fn follows(
  members: [Member],
  splits: [Split],
  portions: [Fraction],
  position: Int,
) -> Bool {
  portion = portions.get(position) else return false
  split = splits.get(position) else return false
  if position == 0 { return portion.is_ratio(split.pooled, split.ways) }
  above = portions.get(parent_of(members, position)) else return false
  portion.is_ratio(above.top() * split.pooled, above.bottom() * split.ways)
}

internal spec fn are_portions(members: [Member], splits: [Split], portions: [Fraction]) -> Bool {
  portions.size == members.size
    and every position in 0..portions.size { follows(members, splits, portions, position) }
}

// Whether a fraction is what the rule gives a member: the product of the splits on their path.
internal spec fn is_due(fraction: Fraction, members: [Member], rule: Rule, position: Int) -> Bool {
  fraction.is_ratio(due_top(members, rule, position), due_bottom(members, rule, position))
}

internal spec fn due_top(members: [Member], rule: Rule, position: Int) -> Int {
  decreases position

  parent = parent_of(members, position)
  above = if 0 <= parent < position { due_top(members, rule, parent) } else { 1 }
  above * pooled_for(members, rule, position)
}

internal spec fn due_bottom(members: [Member], rule: Rule, position: Int) -> Int {
  decreases position

  parent = parent_of(members, position)
  above = if 0 <= parent < position { due_bottom(members, rule, parent) } else { 1 }
  above * ways_for(members, rule, position)
}
