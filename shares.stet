// Distributes a whole through a tree of successors when some of them can't receive.

pub module

import unicode
import ./fraction {
  add_up_to_one, are_above_zero, equal_ratios_agree, equal_values_are_equal_fractions,
  have_equal_sums, have_total_weight, one_is_largest, sum_bottom, sum_top, weights_add_up,
  weights_keep_order, weights_make_one,
}
import ./names { printable }
import ./rounding {
  are_close, can_keep_up, compare_with_due, empty_account_keeps_up, is_rounded_favoring,
  is_rounded_once, is_rounded_running, others_are_rounded_alike, round_once, round_running,
  shortfall,
}
import ./rule {
  Split, are_portions, are_splits, are_weights, at, branch_takes_its_weight, count_passing_in,
  count_reached_in, count_reached_successors, count_takers_in, due_bottom, due_top, find_portions,
  find_splits, follows, generation_gets_what_is_left, generation_is_even, heads_are_even, is_due,
  later_gets_no_more, pooled_for, portion_is_due, portions_are_weights, reaching,
  rest_is_divided_evenly, siblings_are_even, sums_match, taken_before, taken_from, taken_in_branch,
  takers_get_the_whole, ways_for, weights_of,
}
import ./standing {
  ancestor_can_receive, anyone_can_receive, are_standings, are_takers_above, branch_has_recipient,
  find_standings, find_takers_above, gets_portion, is_in_branch, line_passes_down, passes_down,
  portion_comes_through_head, portion_ends_at_taker, takers, takes, takes_above, whole_reaches_root,
}
import ./tree { Member, generation_of, is_line_to, is_tree, parent_of }

part accounts, comparison
part explanations
part fairness
part paths
part payments
part proofs/empty_branches
part proofs/paths, proofs/payments
part proofs/weights

pub type Amount = rounding.Amount
pub type Fraction = fraction.Fraction
pub type Rule = rule.Rule
pub type Standing = standing.Standing
pub type Tree = tree.Tree
pub type TreeError = tree.TreeError

pub data Share { recipient: Text, fraction: Fraction, is_fallback: Bool }

pub type Distribution {
  pub readonly rule: Rule,

  // One for each recipient, in the order that they were added to the tree.
  pub readonly shares: List<Share>,

  fallback: Text?,

  // The tree as it was distributed. The lists below are indexed by its positions.
  tree: Tree,
  standings: List<Standing>,
  takers_above: List<Size?>,
  splits: List<Split>,
  portions: List<Fraction>,
}
  // The shares, including any fallback's, add up to exactly one, which is the spec's first rule.
  claim add_up_to_one(fractions_of(@shares))
  claim are_above_zero(fractions_of(@shares))

  claim are_standings(@tree.members, @standings)
  claim are_takers_above(@tree.members, @takers_above)
  claim are_splits(@tree.members, @rule, @splits)
  claim are_portions(@tree.members, @splits, @portions)
  claim are_due(@shares, @tree.members, @rule, @fallback)
  claim go_to_exactly_the_entitled(@shares, @tree.members)

// Nobody in the tree can receive, and no fallback can take their place.
pub type NoRecipient = no_fallback | fallback_cannot_receive(Text)

pub NoRecipient is Shown {
  fn text(self) -> Text {
    claim never panics
    claim terminates

    match self {
      :no_fallback => "nobody in the tree can receive, and there's no fallback"
      :fallback_cannot_receive(name) =>
        "nobody in the tree can receive, not even the fallback, {printable(name)}"
    }
  }
}

// Divides the whole among those in the tree who take. If nobody does, it all goes to the fallback.
pub fn distribute(tree: Tree, rule: Rule, fallback: Str? = none) -> Distribution fails NoRecipient {
  claim never panics except ["deep recursion"]  // `big` recurses on very long numbers.
  claim terminates
  claim succeeds
    == (anyone_can_receive(tree.members) or fallback is some(name) and not tree.has(name))
  claim if fails :no_fallback { fallback is none }
  claim if fails :fallback_cannot_receive(culprit) { fallback == culprit }
  claim if succeeds { are_due(result.shares, tree.members, rule, fallback) }
  claim if succeeds { go_to_exactly_the_entitled(result.shares, tree.members) }
  claim if succeeds {
    result.rule == rule and result.fallback == fallback and identical(result.tree, tree)
  }

  standings = find_standings(tree)
  splits = find_splits(tree, standings, rule)
  portions = find_portions(tree, splits)
  proof whole_reaches_root(tree.members)
  prove every position, portion in portions {
    is_due(portion, tree.members, rule, position)
      and if takes(tree.members, position) { portion.top() > 0 }
  } by {
    portion_is_due(tree.members, rule, splits, portions, position)
  }

  shares: List<Share> = if needs_fallback(standings) {
    [fallback_share(tree, fallback)]
  } else {
    takers_shares(tree, standings, portions)
  }

  prove add_up_to_one(fractions_of(shares)) by {
    if not needs_fallback(standings) {
      takers_get_the_whole(tree.members, rule, splits, portions, fractions_of(shares))
    }
  }

  takers_above = find_takers_above(tree, standings)
  Distribution { rule, shares, fallback, tree, standings, takers_above, splits, portions }
}

// Whether nobody in the tree can receive. If anyone can, the root either takes the whole or passes
// it down, so its standing alone tells.
fn needs_fallback(standings: [Standing]) -> Bool {
  proved require standings.size > 0

  not standings[0].is_reached()
}

fn fallback_share(tree: Tree, fallback: Str?) -> Share fails NoRecipient {
  recipient = fallback else fail :no_fallback

  // Everyone in the tree is marked as unable to receive, and being the fallback doesn't undo that.
  if tree.has(recipient) { fail :fallback_cannot_receive(recipient) }
  Share { recipient, fraction: Fraction.one(), is_fallback: true }
}

fn takers_shares(tree: Tree, standings: [Standing], portions: [Fraction]) -> List<Share> {
  proved require are_standings(tree.members, standings), portions.size == tree.members.size

  claim lists_takers(result, tree.members, portions, tree.members.size)

  var shares = List<Share>()
  for position, member in tree.members {
    if standings[position] is :takes {
      shares.push(Share {
        recipient: member.name,
        fraction: portions[position],
        is_fallback: false,
      })
    }
  }

  shares
}

// Whether a name is the fallback's, or a member's in the tree as it was distributed.
fn Distribution.knows(self, name: Str) -> Bool { @tree.has(name) or @fallback == name }

// Returns zero for a member or a fallback who gets nothing, and none for any other name.
pub fn Distribution.share_of(self, name: Str) -> Fraction? {
  claim never panics
  claim terminates
  claim (result is not none) == (@tree.has(name) or @fallback == name)
  claim if result is some(found) and @tree.position_of(name) is some(position) {
    if takes(@tree.members, position) {
      is_due(found, @tree.members, @rule, position)
    } else {
      found.top() == 0
    }
  }

  claim if result is some(found) and not @tree.has(name) {
    found.is_ratio(if anyone_can_receive(@tree.members) { 0 } else { 1 }, 1)
  }

  proof whole_reaches_root(@tree.members)
  if @tree.position_of(name) is some(position) {
    proof portion_is_due(@tree.members, @rule, @splits, @portions, position)
    return if @standings[position] is :takes { @portions[position] } else { Fraction.zero() }
  }

  if @fallback != name { return none }
  if needs_fallback(@standings) { Fraction.one() } else { Fraction.zero() }
}

// Says whether a member takes, or why not. Returns none for a name that isn't in the tree.
pub fn Distribution.standing_of(self, name: Str) -> Standing? {
  claim never panics
  claim terminates
  claim match @tree.position_of(name) {
    some(position) => result == standing.standing_of(@tree.members, position)
    none => result is none
  }

  @standings[try @tree.position_of(name)]
}

// The claims are written in terms of these definitions, which are never compiled.

spec fn fractions_of(shares: [Share]) -> [Fraction] { shares.map(share => share.fraction) }

spec fn lists_takers(shares: [Share], members: [Member], portions: [Fraction], end: Int) -> Bool {
  end <= members.size
    and end <= portions.size
    and shares.size == takers(members, end).size
    and every index, position in takers(members, end) {
      shares[index].recipient == members[position].name
        and not shares[index].is_fallback
        and shares[index].fraction == portions[position]
    }
}

// Each taker has one share, which is what the rule gives them, and nobody else has any. If nobody
// can receive, the fallback has it all.
spec fn are_due(shares: [Share], members: [Member], rule: Rule, fallback: Str?) -> Bool {
  if not anyone_can_receive(members) {
    return shares is [only]
      and only.is_fallback
      and fallback == only.recipient
      and only.fraction.is_ratio(1, 1)
  }

  shares.size == takers(members, members.size).size
    and every index, position in takers(members, members.size) {
      shares[index].recipient == members[position].name
        and not shares[index].is_fallback
        and is_due(shares[index].fraction, members, rule, position)
    }
}

// A member's name is on a share if and only if they can receive, and no ancestor of theirs can.
spec fn go_to_exactly_the_entitled(shares: [Share], members: [Member]) -> Bool {
  every position, member in members {
    (any share in shares { share.recipient == member.name })
      == (member.can_receive and not ancestor_can_receive(members, position))
  }
}
