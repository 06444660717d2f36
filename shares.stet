// Distributes a whole through a tree of successors when some of them can't receive.

pub module

import unicode
import ./fraction
import ./rule { Split, find_portions, find_splits }
import ./standing { find_standings }
import ./tree

part comparison, paths

pub type Fraction = fraction.Fraction
pub type Rule = rule.Rule
pub type Standing = standing.Standing
pub type Tree = tree.Tree
pub type TreeError = tree.TreeError

pub data Share { recipient: Text, fraction: Fraction, is_fallback: Bool }

pub type Distribution {
  pub readonly rule: Rule,

  // One for each recipient, in the order that they were added to the tree.
  pub readonly shares: List<Share>,

  fallback: Text?,

  // The tree as it was distributed. The lists below are indexed by its positions.
  tree: Tree,
  standings: List<Standing>,
  splits: List<Split>,
  portions: List<Fraction>,
}

// Nobody in the tree can receive, and no fallback can take their place.
pub type NoRecipient = no_fallback | fallback_cannot_receive(Text)

pub NoRecipient is Shown {
  fn text(self) -> Text {
    match self {
      :no_fallback => "nobody in the tree can receive, and there's no fallback"
      :fallback_cannot_receive(name) =>
        "nobody in the tree can receive, not even the fallback, {name}"
    }
  }
}

// Divides the whole among those in the tree who take. If nobody does, it all goes to the fallback.
pub fn distribute(tree: Tree, rule: Rule, fallback: Str? = none) -> Distribution fails NoRecipient {
  standings = find_standings(tree)
  splits = find_splits(tree, standings, rule)
  portions = find_portions(tree, splits)
  shares: List<Share> = if standings[0].is_reached() {
    takers_shares(tree, standings, portions)
  } else {
    [fallback_share(tree, fallback)]
  }

  Distribution { rule, shares, fallback, tree, standings, splits, portions }
}

fn fallback_share(tree: Tree, fallback: Str?) -> Share fails NoRecipient {
  recipient = fallback else fail :no_fallback

  // Everyone in the tree is marked as unable to receive, and being the fallback doesn't undo that.
  if tree.has(recipient) { fail :fallback_cannot_receive(recipient) }
  Share { recipient, fraction: Fraction.one(), is_fallback: true }
}

fn takers_shares(tree: Tree, standings: [Standing], portions: [Fraction]) -> List<Share> {
  var shares = List<Share>()
  for position, member in tree.members {
    if standings[position] is :takes {
      shares.push(Share {
        recipient: member.name,
        fraction: portions[position],
        is_fallback: false,
      })
    }
  }

  shares
}

// Returns zero for a member or a fallback who gets nothing, and none for any other name.
pub fn Distribution.share_of(self, name: Str) -> Fraction? {
  if @tree.position_of(name) is some(position) {
    return if @standings[position] is :takes { @portions[position] } else { Fraction.zero() }
  }

  if @fallback != name { return none }
  if @standings[0].is_reached() { Fraction.zero() } else { Fraction.one() }
}

// Says whether a member takes, or why not. Returns none for a name that isn't in the tree.
pub fn Distribution.standing_of(self, name: Str) -> Standing? {
  @standings[try @tree.position_of(name)]
}
