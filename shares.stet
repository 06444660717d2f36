// Distributes a whole through a tree of successors when some of them can't receive.

pub module

import ./fraction
import ./rule { find_portions, find_splits }
import ./standing { find_standings }
import ./tree

pub type Fraction = fraction.Fraction
pub type Rule = rule.Rule
pub type Standing = standing.Standing
pub type Tree = tree.Tree
pub type TreeError = tree.TreeError

pub data Share { recipient: Text, fraction: Fraction }

pub type Distribution {
  pub readonly rule: Rule,

  // One for each recipient, in the order that they were added to the tree.
  pub readonly shares: List<Share>,

  // The tree as it was distributed. The lists below are indexed by its positions.
  tree: Tree,
  standings: List<Standing>,
  portions: List<Fraction>,
}

// Nobody in the tree can receive.
pub data NoRecipient {}

pub NoRecipient is Shown {
  fn text(self) -> Text { "nobody in the tree can receive" }
}

pub fn distribute(tree: Tree, rule: Rule) -> Distribution fails NoRecipient {
  standings = find_standings(tree)
  if not standings[0].is_reached() { fail NoRecipient {} }
  portions = find_portions(tree, find_splits(tree, standings, rule))
  shares = takers_shares(tree, standings, portions)
  Distribution { rule, shares, tree, standings, portions }
}

fn takers_shares(tree: Tree, standings: [Standing], portions: [Fraction]) -> List<Share> {
  var shares = List<Share>()
  for position, member in tree.members {
    if standings[position] is :takes {
      shares.push(Share { recipient: member.name, fraction: portions[position] })
    }
  }

  shares
}

// Returns zero for a member who gets nothing, and none for a name that isn't known.
pub fn Distribution.share_of(self, name: Str) -> Fraction? {
  position = try @tree.position_of(name)
  if @standings[position] is :takes { @portions[position] } else { Fraction.zero() }
}

// Says whether a member takes, or why not. Returns none for a name that isn't in the tree.
pub fn Distribution.standing_of(self, name: Str) -> Standing? {
  @standings[try @tree.position_of(name)]
}
