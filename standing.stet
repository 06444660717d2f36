// Decides who takes, who passes something down and who is left out. That's the same under every
// rule, since the rules only differ in how much.
import ./tree { Member, Tree, is_line_to, is_tree, parent_of }

part proofs/standing

pub type Standing =
  | takes          // They can receive, and no ancestor can.
  | passes_down    // They can't receive, but someone below them takes.
  | no_recipient   // Nobody in their branch can receive, and no ancestor can.
  | ancestor_took  // An ancestor takes, so it doesn't matter whether they could.

// Whether any of the whole reaches a member, either to keep or to pass down.
internal fn Standing.is_reached(self) -> Bool {
  claim result == (self is not :no_recipient | :ancestor_took)

  self is :takes | :passes_down
}

// Returns each member's standing, by position.
internal fn find_standings(tree: Tree) -> List<Standing> {
  claim never panics
  claim are_standings(tree.members, result)

  has_recipient = find_branches_with_recipients(tree)
  var standings = List<Standing>()
  for position, member in tree.members {
    invariant standings.size == position
    invariant every done, standing in standings { standing == standing_of(tree.members, done) }

    is_taken = member.parent is some(parent) and standings[parent] is :takes | :ancestor_took
    standings.push(decide(is_taken, member.can_receive, has_recipient[position]))
  }

  standings
}

table decide(is_taken: Bool, can_receive: Bool, has_recipient: Bool) -> Standing {
  true  | _     | _     => :ancestor_took
  false | true  | _     => :takes
  false | false | true  => :passes_down
  false | false | false => :no_recipient
}

fn find_branches_with_recipients(tree: Tree) -> List<Bool> {
  claim result.size == tree.members.size
  claim every head, found in result { found == branch_has_recipient(tree.members, head) }

  var found = tree.members.map(member => member.can_receive)

  // Going backward settles all of a member's successors before the member.
  for position, member in reverse tree.members {
    invariant every head in 0..found.size {
      found[head]
        == (tree.members[head].can_receive or has_open_successor(tree.members, head, position))
    }

    proof recipient_by_successor(tree.members, position)
    if found[position] and member.parent is some(parent) { found[parent] = true }
  }

  found
}

// Returns, by position, the ancestor who takes each member's branch, if there is one.
internal fn find_takers_above(tree: Tree, standings: [Standing]) -> List<Size?> {
  proved require are_standings(tree.members, standings)

  claim never panics
  claim are_takers_above(tree.members, result)

  var found = List<Size?>()
  for position, member in tree.members {
    invariant found.size == position
    invariant every done, taker in found { is_taker_above(tree.members, taker, done) }

    found.push(match member.parent {
      some(parent) if standings[parent] is :takes => parent
      some(parent) => found[parent]
      none => none
    })
  }

  found
}

// The claims are written in terms of these definitions, which are never compiled.

// Whether a member is `head` or is anywhere below it.
internal spec fn is_in_branch(members: [Member], position: Int, head: Int) -> Bool {
  decreases position

  claim if result { head <= position }

  if position == head { return true }
  0 <= position < members.size
    and members[position].parent is some(parent)
    and parent < position
    and is_in_branch(members, parent, head)
}

internal spec fn branch_has_recipient(members: [Member], head: Int) -> Bool {
  any position, member in members { member.can_receive and is_in_branch(members, position, head) }
}

internal spec fn anyone_can_receive(members: [Member]) -> Bool {
  any member in members { member.can_receive }
}

internal spec fn ancestor_can_receive(members: [Member], position: Int) -> Bool {
  any head, member in members {
    member.can_receive and head != position and is_in_branch(members, position, head)
  }
}

internal spec fn standing_of(members: [Member], position: Int) -> Standing {
  opaque

  if ancestor_can_receive(members, position) { return :ancestor_took }
  if members.get(position) is some(member) and member.can_receive { return :takes }
  if branch_has_recipient(members, position) { :passes_down } else { :no_recipient }
}

internal spec fn takes(members: [Member], position: Int) -> Bool {
  standing_of(members, position) is :takes
}

internal spec fn passes_down(members: [Member], position: Int) -> Bool {
  standing_of(members, position) is :passes_down
}

internal spec fn gets_portion(members: [Member], position: Int) -> Bool {
  takes(members, position) or passes_down(members, position)
}

internal spec fn takes_above(members: [Member], head: Int, position: Int) -> Bool {
  takes(members, head) and head != position and is_in_branch(members, position, head)
}

// The positions before `end` of the members who take.
internal spec fn takers(members: [Member], end: Int) -> [Int] {
  claim every position in result { 0 <= position < end and takes(members, position) }

  range_list(0, end).filter(position => takes(members, position))
}

internal spec fn are_standings(members: [Member], standings: [Standing]) -> Bool {
  standings.size == members.size
    and every position, standing in standings { standing == standing_of(members, position) }
}

internal spec fn are_takers_above(members: [Member], found: [Size?]) -> Bool {
  found.size == members.size
    and every position, taker in found { is_taker_above(members, taker, position) }
}

spec fn is_taker_above(members: [Member], taker: Size?, position: Int) -> Bool {
  match taker {
    some(head) => takes_above(members, head, position)
    none => not ancestor_can_receive(members, position)
  }
}
