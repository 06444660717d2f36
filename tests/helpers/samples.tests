// Trees for the tests.
import shares { Tree }

// Builds a tree from an outline that's indented by two spaces for each generation. A name that ends
// in * can receive.
pub fn outline(text: Str) -> Tree {
  lines = text.lines()
  var tree = Tree.new(name_in(lines[0]), can_receive: lines[0].ends_with("*"))
  var ancestors: List<Str> = [name_in(lines[0])]
  for line in lines[1..] {
    generation = (line.size - line.trim_start().size) / 2
    tree.add(name_in(line), parent: ancestors[generation - 1], can_receive: line.ends_with("*"))
    ancestors.truncate(generation)
    ancestors.push(name_in(line))
  }

  tree
}

fn name_in(line: Str) -> Str { line.trim().trim_suffix("*") }

// A family with each kind of standing, for which the three rules all differ.
pub fn family() -> Tree { family_with([]) }

// The family, with the first name of each pair changed to the second.
pub fn family_with(renamed: [(Str, Str)]) -> Tree {
  var text = """
    Ada
      Ben*
        Kit*
      Cy
        Dee*
      Eve
        Flo*
        Gus*
      Hal
        Ivy
    """

  for (before, after) in renamed { text = text.replace(before, after) }
  outline(text)
}

// The family, after Gus has left his portion to three successors.
pub fn larger_family() -> Tree {
  outline("""
    Ada
      Ben*
        Kit*
      Cy
        Dee*
      Eve
        Flo*
        Gus
          Ivy*
          Jo*
          Lee*
      Hal
    """)
}

pub fn family_with_one_taking_branch() -> Tree { outline("Ada\n  Eve\n    Flo*\n    Gus*\n  Hal") }
