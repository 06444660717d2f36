// Lemmas that say what a member's standing is in terms of their parent and successors.
part of standing

spec fn has_open_successor(members: [Member], head: Int, from: Int) -> Bool {
  any position, member in members {
    position >= from
      and member.parent is some(parent)
      and parent == head
      and branch_has_recipient(members, position)
  }
}

proof fn recipient_by_successor(members: [Member], head: Int) {
  require is_tree(members), 0 <= head < members.size

  claim branch_has_recipient(members, head)
    == (members[head].can_receive or has_open_successor(members, head, 0))

  prove every position in 0..members.size {
    is_in_branch(members, position, head)
      == (position == head or is_in_successor_branch(members, position, head))
  } by {
    branch_by_successor(members, position, head)
  }
}

spec fn is_in_successor_branch(members: [Member], position: Int, head: Int) -> Bool {
  any successor, member in members {
    member.parent is some(parent) and parent == head and is_in_branch(members, position, successor)
  }
}

// A branch is its head and the branches of the head's successors.
proof fn branch_by_successor(members: [Member], position: Int, head: Int) {
  require is_tree(members), 0 <= position < members.size
  decreases position

  claim is_in_branch(members, position, head)
    == (position == head or is_in_successor_branch(members, position, head))

  if members[position].parent is some(parent) { branch_by_successor(members, parent, head) }
}

internal proof fn portion_comes_from_parent(members: [Member], position: Int) {
  require is_tree(members), 0 < position < members.size

  claim if gets_portion(members, position) { passes_down(members, parent_of(members, position)) }

  recipient_by_successor(members, position)
}

internal proof fn portion_goes_to_successor(members: [Member], head: Int) {
  require is_tree(members), 0 <= head < members.size, passes_down(members, head)

  claim any position in 0..members.size {
    parent_of(members, position) == head and gets_portion(members, position)
  }

  recipient_by_successor(members, head)
}

internal proof fn whole_tree_is_a_branch(members: [Member]) {
  require is_tree(members)

  claim every position in 0..members.size { is_in_branch(members, position, 0) }
}

internal proof fn whole_reaches_root(members: [Member]) {
  require is_tree(members)

  claim gets_portion(members, 0) == anyone_can_receive(members)

  whole_tree_is_a_branch(members)
}

// If anything reaches the member at `end` on a line of descent, all those before them pass it down.
internal proof fn line_passes_down(members: [Member], line: [Size], end: Int) {
  require is_tree(members), 0 <= end < line.size, is_line_to(members, line, line[line.size - 1])
  require gets_portion(members, line[end])
  decreases end

  claim every index in 0..end { passes_down(members, line[index]) }

  if end > 0 {
    portion_comes_from_parent(members, line[end])
    line_passes_down(members, line, end - 1)
  }
}

internal proof fn portion_comes_through_head(members: [Member], position: Int, head: Int) {
  require is_tree(members), 0 <= position < members.size
  require gets_portion(members, position), is_in_branch(members, position, head)
  decreases position

  claim gets_portion(members, head)

  if position != head {
    portion_comes_from_parent(members, position)
    portion_comes_through_head(members, parent_of(members, position), head)
  }
}

internal proof fn portion_ends_at_taker(members: [Member], head: Int) {
  require is_tree(members), 0 <= head < members.size, gets_portion(members, head)
  decreases members.size - head

  claim any position in 0..members.size {
    takes(members, position) and is_in_branch(members, position, head)
  }

  if passes_down(members, head) {
    portion_goes_to_successor(members, head)
    everyone = range_list(0, members.size)
    next = everyone.find_where(i => parent_of(members, i) == head and gets_portion(members, i))
    if next is some(successor) {
      portion_ends_at_taker(members, successor)
      prove every position in 0..members.size {
        if is_in_branch(members, position, successor) { is_in_branch(members, position, head) }
      }
    }
  }
}
