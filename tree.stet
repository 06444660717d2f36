// The tree of successors. It's kept as a flat list with every parent before its successors, so
// nothing that reads it has to recurse, and a tree can be of any depth.
import ./names { printable }

// `parent` is a position in the tree's list. The root has none, and is generation 0.
internal data Member { name: Text, can_receive: Bool, parent: Size?, generation: Size }

pub type Tree { internal readonly members: List<Member>, positions: Map<Text, Size> }
  claim is_tree(@members)
  claim every position, member in @members { @positions.get(member.name) == position }
  claim every name, position in @positions {
    position < @members.size and @members[position].name == name
  }

pub type TreeError = duplicate_name(Text) | unknown_name(Text)

pub TreeError is Shown {
  fn text(self) -> Text {
    claim never panics
    claim terminates

    match self {
      :duplicate_name(name) => "{printable(name)} is already in the tree"
      :unknown_name(name) => "{printable(name)} isn't in the tree"
    }
  }
}

// Starts a tree from its root, the original recipient. A root that can receive takes everything.
pub fn Tree.new(root: Str, can_receive: Bool) -> Tree {
  claim never panics
  claim terminates
  claim result.members == [Member { name: root, can_receive, parent: none, generation: 0 }]

  Tree {
    members: [Member { name: root, can_receive, parent: none, generation: 0 }],
    positions: Map.of_pairs([(root, 0)]),
  }
}

// Adds a successor of `parent`, who has to be in the tree already. A failure changes nothing.
pub fn Tree.add(edit self, name: Str, parent: Str, can_receive: Bool) fails TreeError {
  claim never panics
  claim terminates
  claim succeeds == ((old self).has(parent) and not (old self).has(name))
  claim if fails { identical(self, old self) }
  claim if (old self).has(name) {
    fails :duplicate_name(culprit) and culprit == name
  } else if not (old self).has(parent) {
    fails :unknown_name(culprit) and culprit == parent
  }

  claim if succeeds {
    @members.size == old @members.size + 1 and (old @members).is_prefix_of(@members)
  }

  claim if succeeds and @members.last() is some(added) {
    added.name == name and added.can_receive == can_receive and added.parent == @position_of(parent)
  }

  if @has(name) { fail :duplicate_name(name) }
  above = @position_of(parent) else fail :unknown_name(parent)
  generation = @members[above].generation + 1
  @positions[name] = @members.size
  @members.push(Member { name, can_receive, parent: above, generation })
}

// Changes whether a member can receive.
pub fn Tree.mark(edit self, name: Str, can_receive: Bool) fails TreeError {
  claim never panics
  claim terminates
  claim succeeds == (old self).has(name)
  claim if fails { fails :unknown_name(culprit) and culprit == name }
  claim @members.size == old @members.size
  claim every position, before in old @members {
    @members[position]
      == if before.name == name { Member { ..before, can_receive } } else { before }
  }

  position = @position_of(name) else fail :unknown_name(name)
  @members[position].can_receive = can_receive
}

pub fn Tree.has(self, name: Str) -> Bool {
  claim never panics
  claim terminates
  claim result == @members.any(member => member.name == name)

  @positions.has(name)
}

internal fn Tree.position_of(self, name: Str) -> Size? {
  claim (result is not none) == @has(name)
  claim if result is some(position) { position < @members.size and @members[position].name == name }

  @positions.get(name)
}

// Returns the positions on the line of descent from the root to a member, including both.
internal fn Tree.line_to(self, position: Size) -> List<Size> {
  require position < @members.size

  claim is_line_to(@members, result, position)

  var line: List<Size> = [position], current = position
  while @members[current].parent is some(parent) {
    invariant line.size > 0 and line[0] == position and line[line.size - 1] == current
    invariant every i in 1..line.size { @members[line[i - 1]].parent == line[i] }
    decreases current

    line.push(parent)
    current = parent
  }

  line.reverse()
  line
}

internal spec fn is_line_to(members: [Member], line: [Size], position: Int) -> Bool {
  line.size > 0
    and line[0] == 0
    and line[line.size - 1] == position
    and (every each in line { each < members.size })
    and every i in 1..line.size { members[line[i]].parent == line[i - 1] }
}

// A member's parent or generation, or -1 if there isn't one.
internal spec fn parent_of(members: [Member], position: Int) -> Int {
  if members.get(position)?.parent is some(parent) { parent } else { -1 }
}

internal spec fn generation_of(members: [Member], position: Int) -> Int {
  if members.get(position) is some(member) { member.generation } else { -1 }
}

// The root comes first, and everyone else comes after their parent, one generation down.
internal spec fn is_tree(members: [Member]) -> Bool {
  members.size > 0 and every position, member in members {
    if member.parent is some(parent) {
      parent < position
        and member.generation == members[parent].generation + 1
        and member.generation <= position
    } else {
      position == 0 and member.generation == 0
    }
  }
}
