fn ada_and_ben() -> Tree {
  var tree = Tree.new("Ada", can_receive: false)
  tree.add("Ben", parent: "Ada", can_receive: true)
  tree
}

test "a successor is one generation below their parent" {
  var tree = ada_and_ben()
  tree.add("Cy", parent: "Ben", can_receive: false)
  expect tree.members.map(member => member.generation) == [0, 1, 2]
  expect tree.has("Cy") and not tree.has("cy")
}

test "a name can only be used once, so nobody can be their own ancestor" {
  var tree = ada_and_ben()
  expect tree.add("Ben", parent: "Ada", can_receive: false) fails :duplicate_name("Ben")
  expect tree.add("Ada", parent: "Ben", can_receive: true) fails :duplicate_name("Ada")
  expect tree.add("Ben", parent: "Bea", can_receive: true) fails :duplicate_name("Ben")
  expect tree.members == ada_and_ben().members
}

test "a parent has to be in the tree" {
  var tree = ada_and_ben()
  expect tree.add("Cy", parent: "Bea", can_receive: true) fails :unknown_name("Bea")
  expect tree.add("Cy", parent: "Cy", can_receive: true) fails :unknown_name("Cy")
  expect not tree.has("Cy")
}

test "a mark changes one member, who has to exist" {
  var tree = ada_and_ben()
  tree.mark("Ben", can_receive: false)
  expect tree.members.all(member => not member.can_receive)
  expect tree.mark("Bea", can_receive: true) fails :unknown_name("Bea")
}

expect "{TreeError.duplicate_name("Ben")}" == "Ben is already in the tree"
expect "{TreeError.unknown_name("Bea")}" == "Bea isn't in the tree"
