import ./tests/helpers/samples { family, outline }

fn names_with(tree: Tree, wanted: Standing) -> List<Text> {
  var names = List<Text>()
  for position, standing in find_standings(tree) {
    if standing == wanted { names.push(tree.members[position].name) }
  }

  names
}

test "the first on each line of descent who can receive takes" {
  expect names_with(family(), :takes) == ["Ben", "Dee", "Flo", "Gus"]
  expect names_with(family(), :passes_down) == ["Ada", "Cy", "Eve"]
  expect names_with(family(), :no_recipient) == ["Hal", "Ivy"]
  expect names_with(family(), :ancestor_took) == ["Kit"]
}

test "a taker closes their whole branch, even below someone who can't receive" {
  tree = outline("Ada*\n  Ben\n    Cy*\n  Dee")
  expect names_with(tree, :takes) == ["Ada"]
  expect names_with(tree, :ancestor_took) == ["Ben", "Cy", "Dee"]
}

test "nothing passes down if nobody can receive" {
  expect names_with(outline("Ada\n  Ben\n    Cy"), :no_recipient) == ["Ada", "Ben", "Cy"]
}
