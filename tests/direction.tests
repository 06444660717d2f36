// What a reader sees when a name is written from right to left.
import shares { Rule, Tree }
import ./samples { outline }
import ./viewer { Viewer }

// These are escaped, so that an editor doesn't reorder this file's own lines.
const david = "\u{5d3}\u{5d5}\u{5d3}"
const moshe = "\u{5de}\u{5e9}\u{5d4}"
const tamar = "\u{5ea}\u{5de}\u{5e8}"
const badr = "\u{628}\u{62f}\u{631}"

fn backward(name: Str) -> Text { name.char_list().reversed().map(c => "{c}").join("") }

fn family_with(renamed: [(Str, Str)]) -> Tree {
  var text = "Ada\n  Ben*\n    Kit*\n  Cy\n    Dee*\n  Eve\n    Flo*\n    Gus*\n  Hal"
  for (before, after) in renamed { text = text.replace(before, after) }
  outline(text)
}

test "each share is displayed under its heading" {
  (name, seen) = each(
    (david, "{backward(david)}      "),
    (badr, "{backward(badr)}      "),
    ("{david} 2", "2 {backward(david)}    "),
    ("David {david}", "David {backward(david)}"),
    ("{david}\u{202e}", "\u{fffd}{backward(david)}     "),
  )

  table = "{shares.compare(family_with([("Flo", name)]))}"
  var lines = table.lines()
  expect each(Viewer.all).show(lines.remove(3))
    == "{seen}  1/6        1/4      2/9            by head"
  expect lines == [
    "recipient  by branch  by head  by generation  best off",
    "Ben        1/3        1/4      1/3            by branch or by generation",
    "Dee        1/3        1/4      2/9            by branch",
    "Gus        1/6        1/4      2/9            by head",
  ]
}

test "a fallback's name is displayed before the word that marks them" {
  table = "{shares.compare(outline("Ada\n  Ben"), fallback: tamar)}"
  expect each(Viewer.all).show(table).lines() == [
    "recipient       by branch  by head  by generation  best off",
    "{backward(tamar)} (fallback)  1          1        1              any rule",
  ]
}

test "an explanation doesn't swap who takes with who gets nothing" {
  found = shares.distribute(family_with([("Ben", moshe), ("Kit", tamar)]), each(Rule.all))
  expect each(Viewer.all).show(found.explain(tamar) else panic("it's a member"))
    == "{backward(tamar)} receives nothing, because {backward(moshe)} takes their branch."
}

test "an error is displayed with its name first, and holds just that name" {
  var tree = family_with([("Ben", moshe), ("Kit", tamar)]), message = ""
  expect tree.add(tamar, parent: "Ada", can_receive: true) fails :duplicate_name(tamar)
  tree.add(tamar, parent: "Ada", can_receive: true) catch e { message = "{e}" }
  expect each(Viewer.all).show(message) == "{backward(tamar)} is already in the tree"
}

test "each line of a payout's explanation is displayed in order" {
  found = shares.distribute(family_with([("Eve", badr), ("Flo", david)]), :by_head)
  payout = found.pay(1001)
  text = payout.explain(david, places: 2) else panic("it's a member")
  expect each(Viewer.all).show(text) == """
    {backward(david)} receives 1/4 by head.
      Ada passes down the whole.
      {backward(badr)} passes down 1/2, for 2 of the 4 takers below Ada.
      {backward(david)} takes 1/4, as 1 of the 2 takers below {backward(badr)}.
    {backward(david)} is paid 2.50 of 10.01, rounded down.
    """
  expect text.lines()[1] == "  Ada passes down the whole."
  expect found.shares[2].recipient == david and payout.allotments[2].recipient == david
  expect found.path_of(david)?.map(step => step.name) == ["Ada", badr, david]
}

test "other names get no marks" {
  tree = family_with([("Flo", "Zoë"), ("Dee", "李"), ("Gus", "Gus\u{200f}")])
  table = "{shares.compare(tree)}"
  expect table.lines() == [
    "recipient  by branch  by head  by generation  best off",
    "Ben        1/3        1/4      1/3            by branch or by generation",
    "李         1/3        1/4      2/9            by branch",
    "Zoë        1/6        1/4      2/9            by head",
    "Gus        1/6        1/4      2/9            by head",
  ]

  rule = each(Rule.all)
  found = shares.distribute(tree, rule)
  plain = shares.distribute(family_with([]), rule)
  for name in ["Ada", "Ben", "Kit", "Cy", "Dee", "Eve", "Flo", "Gus", "Hal"] {
    given = name.replace("Flo", "Zoë").replace("Dee", "李").replace("Gus", "Gus\u{200f}")
    expect found.explain(given) == plain.explain(name)?.replace("Flo", "Zoë").replace("Dee", "李")
  }
}
