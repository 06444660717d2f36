// The rules of division. Each one gives every member a split, which turns the portion that reached
// their parent into their own.
import ./fraction { Fraction }
import ./standing { Standing }
import ./tree { Member, Tree }

// - By branch, or per stirpes, a portion that can't be taken is split equally among the branches
//   below it.
// - By head, or per capita, everyone who takes gets the same, however far down they are.
// - By generation, or per capita at each generation, the portions that one generation can't take
//   are pooled and divided evenly in the next.
pub table Rule  | title: Str {
  by_branch     | "by branch"
  by_head       | "by head"
  by_generation | "by generation"
}

// A member's portion is `pooled` portions the size of their parent's, divided `ways` ways.
internal data Split { pooled: Size, ways: Size } where ways > 0

// Returns each member's split, by position.
internal fn find_splits(tree: Tree, standings: [Standing], rule: Rule) -> List<Split> {
  census = take_census(tree, standings)
  List.filled_by(tree.members.size, position => {
    census.split_for(tree.members[position], standings[position], rule)
  })
}

// Returns the portion that reaches each member, whether they keep it or pass it down.
internal fn find_portions(tree: Tree, splits: [Split]) -> List<Fraction> {
  var portions = List<Fraction>()
  for position, split in splits {
    ratio = Fraction.of(split.pooled, split.ways)
    portions.push(match tree.members[position].parent {
      some(parent) => portions[parent].mul(ratio)
      none => ratio
    })
  }

  portions
}

// The head counts that the rules divide by. They leave out everyone whom nothing reaches, which is
// why an empty branch reduces nobody's share.
type Census {
  takers: Size,
  reached_by_parent: List<Size>,
  reached_by_generation: List<Size>,
  passing_by_generation: List<Size>,
}

fn take_census(tree: Tree, standings: [Standing]) -> Census {
  zeros = List.filled(tree.members.size, Size(0))
  var census = Census {
    takers: 0,
    reached_by_parent: zeros,
    reached_by_generation: zeros,
    passing_by_generation: zeros,
  }

  for position, member in tree.members {
    match standings[position] {
      :takes => census.takers += 1
      :passes_down => census.passing_by_generation[member.generation] += 1
      :no_recipient | :ancestor_took => continue
    }

    census.reached_by_generation[member.generation] += 1
    if member.parent is some(parent) { census.reached_by_parent[parent] += 1 }
  }

  census
}

fn Census.split_for(self, member: Member, standing: Standing, rule: Rule) -> Split {
  if not standing.is_reached() { return Split { pooled: 0, ways: 1 } }
  parent = member.parent else return Split { pooled: 1, ways: 1 }
  match rule {
    :by_branch => Split { pooled: 1, ways: @reached_by_parent[parent] }

    // The whole passes down undivided until it comes to a taker.
    :by_head => Split { pooled: 1, ways: if standing is :takes { @takers } else { 1 } }
    :by_generation => Split {
      pooled: @passing_by_generation[member.generation - 1],
      ways: @reached_by_generation[member.generation],
    }
  }
}
