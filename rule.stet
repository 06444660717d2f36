// The rules of division. Each one gives every member a split, which turns the portion that reached
// their parent into their own.
import ./fraction { Fraction }
import ./standing { Standing }
import ./tree { Member, Tree }

pub table Rule | title: Str {
  // Per stirpes: a portion that can't be taken is split equally among the branches below it.
  by_branch    | "by branch"
}

// A member's portion is `pooled` portions the size of their parent's, divided `ways` ways.
internal data Split { pooled: Size, ways: Size } where ways > 0

// Returns each member's split, by position.
internal fn find_splits(tree: Tree, standings: [Standing], rule: Rule) -> List<Split> {
  census = take_census(tree, standings)
  List.filled_by(tree.members.size, position => {
    census.split_for(tree.members[position], standings[position], rule)
  })
}

// Returns the portion that reaches each member, whether they keep it or pass it down.
internal fn find_portions(tree: Tree, splits: [Split]) -> List<Fraction> {
  var portions = List<Fraction>()
  for position, split in splits {
    ratio = Fraction.of(split.pooled, split.ways)
    portions.push(match tree.members[position].parent {
      some(parent) => portions[parent].mul(ratio)
      none => ratio
    })
  }

  portions
}

// The head counts that the rules divide by. They leave out everyone whom nothing reaches, which is
// why an empty branch reduces nobody's share.
type Census { reached_by_parent: List<Size> }

fn take_census(tree: Tree, standings: [Standing]) -> Census {
  var reached_by_parent = List.filled(tree.members.size, Size(0))
  for position, member in tree.members {
    if not standings[position].is_reached() { continue }
    if member.parent is some(parent) { reached_by_parent[parent] += 1 }
  }

  Census { reached_by_parent }
}

fn Census.split_for(self, member: Member, standing: Standing, rule: Rule) -> Split {
  if not standing.is_reached() { return Split { pooled: 0, ways: 1 } }
  parent = member.parent else return Split { pooled: 1, ways: 1 }
  match rule {
    :by_branch => Split { pooled: 1, ways: @reached_by_parent[parent] }
  }
}
