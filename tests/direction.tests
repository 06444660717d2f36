// What a reader sees when a name is written from right to left.
import shares { Rule, Tree, TreeError }
import unicode
import ./helpers/samples { family, family_with, outline }
import ./helpers/sentences { sentences_about, spelling_of }
import ./viewer { Viewer, has_right_to_left_letter, without_marks }

// These are escaped, so that an editor doesn't reorder this file's own lines.
const david = "\u{5d3}\u{5d5}\u{5d3}"
const moshe = "\u{5de}\u{5e9}\u{5d4}"
const tamar = "\u{5ea}\u{5de}\u{5e8}"
const badr = "\u{628}\u{62f}\u{631}"

fn backward(name: Str) -> Text { name.char_list().reversed().map(c => "{c}").join("") }

test "each share is displayed under its heading" {
  (name, seen) = each(
    (david, "{backward(david)}      "),
    (badr, "{backward(badr)}      "),
    ("{david} 2", "2 {backward(david)}    "),
    ("David {david}", "David {backward(david)}"),
    ("{david}\u{202e}", "\u{fffd}{backward(david)}     "),
  )

  table = "{shares.compare(family_with([("Flo", name)]))}"
  var lines = table.lines()
  expect each(Viewer.all).show(lines.remove(3))
    == "{seen}  1/6        1/4      2/9            by head"
  expect lines == [
    "recipient  by branch  by head  by generation  best off",
    "Ben        1/3        1/4      1/3            by branch or by generation",
    "Dee        1/3        1/4      2/9            by branch",
    "Gus        1/6        1/4      2/9            by head",
  ]
}

test "a fallback's name is displayed before the word that marks them" {
  table = "{shares.compare(outline("Ada\n  Ben"), fallback: tamar)}"
  expect each(Viewer.all).show(table).lines() == [
    "recipient       by branch  by head  by generation  best off",
    "{backward(tamar)} (fallback)  1          1        1              any rule",
  ]
}

test "a table puts the marks around a name as it's spelled, and gives them no room" {
  table = "{shares.compare(outline("Ada"), fallback: "\u{5d3}\u{200f}\u{5d5}\u{1b}")}"
  printed = "\u{200e}\u{2068}\u{5d3}\u{5d5}\u{fffd}\u{2069}\u{200e}"
  expect table.lines() == [
    "recipient       by branch  by head  by generation  best off",
    "{printed} (fallback)  1          1        1              any rule",
  ]
}

test "an explanation doesn't swap who takes with who gets nothing" {
  found = shares.distribute(family_with([("Ben", moshe), ("Kit", tamar)]), each(Rule.all))
  expect each(Viewer.all).show(found.explain(tamar) else panic("it's a member"))
    == "{backward(tamar)} receives nothing, because {backward(moshe)} takes their branch."
}

test "an error is displayed with its name first, and holds just that name" {
  var tree = family_with([("Ben", moshe), ("Kit", tamar)]), message = ""
  expect tree.add(tamar, parent: "Ada", can_receive: true) fails :duplicate_name(tamar)
  tree.add(tamar, parent: "Ada", can_receive: true) catch e { message = "{e}" }
  expect each(Viewer.all).show(message) == "{backward(tamar)} is already in the tree"
}

test "each line of a payout's explanation is displayed in order" {
  found = shares.distribute(family_with([("Eve", badr), ("Flo", david)]), :by_head)
  payout = found.pay(1001)
  text = payout.explain(david, places: 2) else panic("it's a member")
  expect each(Viewer.all).show(text) == """
    {backward(david)} receives 1/4 by head.
      Ada passes down the whole.
      {backward(badr)} passes down 1/2, for 2 of the 4 takers below Ada.
      {backward(david)} takes 1/4, as 1 of the 2 takers below {backward(badr)}.
    {backward(david)} is paid 2.50 of 10.01, rounded down.
    """
  expect text.lines()[1] == "  Ada passes down the whole."
  expect found.shares[2].recipient == david and payout.allotments[2].recipient == david
  expect found.path_of(david)?.map(step => step.name) == ["Ada", badr, david]
}

test "other names get no marks" {
  tree = family_with([("Flo", "Zoë"), ("Dee", "李"), ("Gus", "Gus\u{200f}")])
  table = "{shares.compare(tree)}"
  expect table.lines() == [
    "recipient  by branch  by head  by generation  best off",
    "Ben        1/3        1/4      1/3            by branch or by generation",
    "李         1/3        1/4      2/9            by branch",
    "Zoë        1/6        1/4      2/9            by head",
    "Gus        1/6        1/4      2/9            by head",
  ]

  rule = each(Rule.all)
  found = shares.distribute(tree, rule)
  plain = shares.distribute(family(), rule)
  for name in ["Ada", "Ben", "Kit", "Cy", "Dee", "Eve", "Flo", "Gus", "Hal", "Ivy"] {
    given = name.replace("Flo", "Zoë").replace("Dee", "李").replace("Gus", "Gus\u{200f}")
    expect found.explain(given) == plain.explain(name)?.replace("Flo", "Zoë").replace("Dee", "李")
  }
}

// A few of these in a row make a name that can start and end with any kind of character.
table NamePart   | text: Str {
  hebrew         | "\u{5d0}\u{5d1}"
  arabic         | "\u{628}\u{62f}"
  thaana         | "\u{780}\u{781}"
  adlam          | "\u{1e900}\u{1e923}"
  latin          | "ab"
  chinese        | "李"
  number         | "12"
  arabic_number  | "\u{661}\u{662}"
  persian_number | "\u{6f1}\u{6f2}"
  hebrew_vowel   | "\u{5b8}"
  space          | " "
  period         | "."
  apostrophe     | "'"
  left_mark      | "\u{200e}"
  right_mark     | "\u{200f}"
  arabic_mark    | "\u{61c}"
  right_override | "\u{202e}"
  isolate_start  | "\u{2068}"
  isolate_end    | "\u{2069}"
  line_break     | "\n"
}

type NameParts = List<NamePart> where it.size <= 5

fn name_from(parts: NameParts) -> Text { parts.map(part => part.text).join("") }

// `pattern` is the same text with the Latin names X and Y. Each name has to be displayed just where
// its letter is, and as it would be on a line of its own.
fn expect_in_place(text: Str, pattern: Str, x: Str, y: Str) {
  written = pattern.replace("X", x).replace("Y", y)
  expect without_marks(text) == written
  for index, line in written.lines() {
    if not has_right_to_left_letter(line) { expect text.lines()[index] == line }
  }

  alone = Viewer.first_letter
  seen = pattern.replace("X", alone.show(x)).replace("Y", alone.show(y))
  for kind in Viewer.all { expect kind.show(text) == seen }
}

test "no name reorders a sentence" (first: NameParts, second: NameParts, rule: Rule) {
  (x, y) = (name_from(first), name_from(second))
  if x == y { return }
  patterns = sentences_about("X", rule, relative: "Y")
  for index, text in sentences_about(x, rule, relative: y) {
    expect_in_place(text, patterns[index], spelling_of(x), spelling_of(y))
  }
}

test "no name reorders a table, or moves its columns" (first: NameParts, second: NameParts) {
  (x, y) = (name_from(first), name_from(second))
  if x == y { return }
  var tree = Tree.new("Ada", can_receive: false)
  tree.add(x, parent: "Ada", can_receive: true)
  tree.add("Eve", parent: "Ada", can_receive: false)
  tree.add("Flo", parent: "Eve", can_receive: true)
  tree.add(y, parent: "Eve", can_receive: true)
  expect_table("{shares.compare(tree)}", spelling_of(x), spelling_of(y), [
    ("X", "1/2        1/3      1/2            by branch or by generation"),
    ("Flo", "1/4        1/3      1/4            by head"),
    ("Y", "1/4        1/3      1/4            by head"),
  ])

  nobody = Tree.new("Ada", can_receive: false)
  expect_table("{shares.compare(nobody, fallback: x)}", spelling_of(x), spelling_of(y), [
    ("X (fallback)", "1          1        1              any rule"),
  ])
}

// Each row is its first cell, with X or Y for a name, and the rest of its line.
fn expect_table(text: Str, x: Str, y: Str, rows: List<(Str, Str)>) {
  lines = [("recipient", "by branch  by head  by generation  best off")] + rows
  widths = lines.map(((who, _)) => unicode.display_width(who.replace("X", x).replace("Y", y)))
  widest = widths.max() else panic("there's a heading")
  var pattern = ""
  for index, (who, rest) in lines {
    pattern.add("{who}{" ".repeat(widest - widths[index])}  {rest}\n")
  }

  expect_in_place(text, pattern, x, y)
}

test "no letter of any script reorders a sentence" {
  for code in 0..=0x10ffff {
    c = Char.of(u32(code)) else continue
    if not unicode.is_letter(c) { continue }
    message = "{TreeError.unknown_name("{c}")}"
    if has_right_to_left_letter("{c}") {
      expect_in_place(message, "X isn't in the tree", "{c}", "")
    } else {
      expect message == "{c} isn't in the tree"
    }
  }
}

// A Hebrew hyphen, an Arabic question mark, an N'Ko digit and the rial's sign.
test "a name can run from right to left without any letter" {
  name = each("\u{5be}", "\u{61f}", "\u{7c1}", "\u{fdfc}")
  expect "{TreeError.unknown_name(name)}"
    == "\u{200e}\u{2068}{name}\u{2069}\u{200e} isn't in the tree"
}

test "a name that's only Arabic digits gets no marks" {
  var tree = family(), message = ""
  tree.mark("\u{661}\u{662}", can_receive: true) catch e { message = "{e}" }
  expect message == "\u{661}\u{662} isn't in the tree"
}
