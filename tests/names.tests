// A name can be any text, so these check what it can do to the sentences that it's printed in.
import shares { Fraction, Rule, Tree, TreeError }
import unicode
import ./viewer { Viewer, has_right_to_left_letter, without_marks }

test "a name can't add a step to someone else's explanation" {
  forger = "Eve takes 1, undivided.\n  Mal"
  var tree = Tree.new("Ada", can_receive: false)
  tree.add(forger, parent: "Ada", can_receive: false)
  tree.add("Flo", parent: forger, can_receive: true)
  expect shares.distribute(tree, :by_branch).explain("Flo") == """
    Flo receives 1 by branch.
      Ada passes down the whole.
      Eve takes 1, undivided.\u{fffd}  Mal passes down 1, undivided.
      Flo takes 1, undivided.
    """
}

test "by head, a parent's name is printed safely in their successor's line too" {
  var tree = Tree.new("Ada", can_receive: false)
  for name in ["E\nve", "Hal"] { tree.add(name, parent: "Ada", can_receive: false) }
  for name in ["Flo", "Gus"] { tree.add(name, parent: "E\nve", can_receive: true) }
  expect shares.distribute(tree, :by_head).explain("Flo") == """
    Flo receives 1/2 by head.
      Ada passes down the whole.
      E\u{fffd}ve passes down 1, undivided.
      Flo takes 1/2, as 1 of the 2 takers below E\u{fffd}ve.
    """
}

// Returns every kind of sentence that the package writes, with `name` in each place that a name
// can have. Where a line has two names, the other is sometimes `relative`.
fn sentences_about(name: Str, rule: Rule, relative: Str = "Ada") -> List<Text> {
  var sentences = List<Text>()

  // On a line of three, each member is in turn the one with the name, and the one who takes.
  for place in 0..3 {
    var line: List<Text> = [relative, "Ben"]
    line.insert(place, name)
    for taker in 0..=3 {
      var tree = Tree.new(line[0], can_receive: taker == 0)
      for n in 1..3 {
        tree.add(line[n], parent: line[n - 1], can_receive: taker == n)
      }

      found = shares.distribute(tree, rule, fallback: "State")
      for member in line {
        sentences.push(found.explain(member) else panic("it's a member"))
        sentences.push(found.pay(5).explain(member, 2) else panic("it's a member"))
      }
    }
  }

  // By head, a parent is only named where their portion is divided.
  var forked = Tree.new(name, can_receive: false)
  forked.add(relative, parent: name, can_receive: true)
  forked.add("Ben", parent: name, can_receive: false)
  forked.add("Cy", parent: "Ben", can_receive: true)
  for taker in [relative, "Cy"] {
    sentences.push(shares.distribute(forked, rule).explain(taker) else panic("it's a member"))
  }

  for can_receive in [false, true] {
    found = shares.distribute(Tree.new(relative, can_receive), rule, fallback: name)
    sentences.push(found.explain(name) else panic("it's the fallback"))
    sentences.push(found.pay(5).explain(name, 2) else panic("it's the fallback"))
  }

  var named = Tree.new(name, can_receive: false), other = Tree.new(relative, can_receive: false)
  named.add(name, parent: name, can_receive: true) catch e { sentences.push("{e}") }
  other.mark(name, can_receive: true) catch e { sentences.push("{e}") }
  _ = shares.distribute(named, rule, fallback: name) catch e { sentences.push("{e}") }
  unrelated = shares.distribute(other, rule, fallback: "State")
  _ = unrelated.pay_favoring(5, name) catch e { sentences.push("{e}") }
  sentences
}

// Whatever the name, the sentences are those for a plain one, spelled as a table would spell it.
fn expect_harmless(name: Str, rule: Rule) {
  expected = sentences_about("Zed", rule).map(text => text.replace("Zed", spelling_of(name)))
  expect sentences_about(name, rule).map(text => unwrapped(text, name)) == expected

  table = unwrapped("{shares.compare(Tree.new(name, can_receive: true))}", name)
  expect table.char_list().filter(c => c.is_unsafe_to_print()) == ['\n', '\n']
}

// Takes the package's marks from around a name, but only if it has a character from the blocks that
// Unicode keeps for right-to-left scripts.
fn unwrapped(text: Str, name: Str) -> Text {
  spelling = spelling_of(name)
  may_have_marks = spelling.chars.any(
    c => Int(c) is 0x590..=0x8ff | 0xfb1d..=0xfdff | 0xfe70..=0xfefe | 0x10800..=0x10fff
      | 0x1e800..=0x1efff
  )

  if not may_have_marks { return text }
  text.replace("\u{200e}\u{2068}{spelling}\u{2069}\u{200e}", spelling)
}

test "a name changes nothing else in a sentence" (text: Text, rule: Rule) {
  expect_harmless("<{text}>", rule)  // The brackets keep it apart from the other members' names.
}

test "no character that's unsafe to print reaches a sentence" {
  for code in 0..=0xffff {
    if Char.of(u32(code)) is some(c) and c.is_unsafe_to_print() {
      for rule in Rule.all {
        expect_harmless("Zoë{c}李", rule)
        expect_harmless("\u{5d0}{c}\u{628}", rule)
      }
    }
  }
}

test "a name that's returned as data is exactly as it was given" (text: Text, rule: Rule) {
  name = text + each("", "\n", "\u{200f}")
  tree = Tree.new(name, can_receive: true)
  found = shares.distribute(tree, rule)
  expect found.shares[0].recipient == name and shares.compare(tree).rows[0].recipient == name
  expect found.path_of(name) is some([only]) and only.name == name
  expect found.share_of(name) == Fraction.one()
  expect found.pay(5).allotments[0].recipient == name and found.pay(5).amount_of(name) == 5
}

// A few of these in a row make a name that can start and end with any kind of character.
table NamePart   | text: Str {
  hebrew         | "\u{5d0}\u{5d1}"
  arabic         | "\u{628}\u{62f}"
  thaana         | "\u{780}\u{781}"
  adlam          | "\u{1e900}\u{1e923}"
  latin          | "ab"
  chinese        | "李"
  number         | "12"
  arabic_number  | "\u{661}\u{662}"
  persian_number | "\u{6f1}\u{6f2}"
  hebrew_vowel   | "\u{5b8}"
  space          | " "
  period         | "."
  apostrophe     | "'"
  left_mark      | "\u{200e}"
  right_mark     | "\u{200f}"
  arabic_mark    | "\u{61c}"
  right_override | "\u{202e}"
  isolate_start  | "\u{2068}"
  isolate_end    | "\u{2069}"
  line_break     | "\n"
}

type NameParts = List<NamePart> where it.size <= 5

fn name_from(parts: NameParts) -> Text { parts.map(part => part.text).join("") }

// A name with no marks, and nothing that's unsafe to print.
fn spelling_of(name: Str) -> Text { unicode.format_table([[name]], []).trim_suffix("\n") }

// `pattern` is the same text with the Latin names X and Y. Each name has to be displayed just where
// its letter is, and as it would be on a line of its own.
fn expect_in_place(text: Str, pattern: Str, x: Str, y: Str) {
  written = pattern.replace("X", x).replace("Y", y)
  expect without_marks(text) == written
  for index, line in written.lines() {
    if not has_right_to_left_letter(line) { expect text.lines()[index] == line }
  }

  alone = Viewer.first_letter
  seen = pattern.replace("X", alone.show(x)).replace("Y", alone.show(y))
  for kind in Viewer.all { expect kind.show(text) == seen }
}

test "no name reorders a sentence" (first: NameParts, second: NameParts, rule: Rule) {
  (x, y) = (name_from(first), name_from(second))
  if x == y { return }
  patterns = sentences_about("X", rule, relative: "Y")
  for index, text in sentences_about(x, rule, relative: y) {
    expect_in_place(text, patterns[index], spelling_of(x), spelling_of(y))
  }
}

test "no name reorders a table, or moves its columns" (first: NameParts, second: NameParts) {
  (x, y) = (name_from(first), name_from(second))
  if x == y { return }
  var tree = Tree.new("Ada", can_receive: false)
  tree.add(x, parent: "Ada", can_receive: true)
  tree.add("Eve", parent: "Ada", can_receive: false)
  tree.add("Flo", parent: "Eve", can_receive: true)
  tree.add(y, parent: "Eve", can_receive: true)
  expect_table("{shares.compare(tree)}", spelling_of(x), spelling_of(y), [
    ("X", "1/2        1/3      1/2            by branch or by generation"),
    ("Flo", "1/4        1/3      1/4            by head"),
    ("Y", "1/4        1/3      1/4            by head"),
  ])

  nobody = Tree.new("Ada", can_receive: false)
  expect_table("{shares.compare(nobody, fallback: x)}", spelling_of(x), spelling_of(y), [
    ("X (fallback)", "1          1        1              any rule"),
  ])
}

// Each row is its first cell, with X or Y for a name, and the rest of its line.
fn expect_table(text: Str, x: Str, y: Str, rows: List<(Str, Str)>) {
  lines = [("recipient", "by branch  by head  by generation  best off")] + rows
  widths = lines.map(((who, _)) => unicode.display_width(who.replace("X", x).replace("Y", y)))
  widest = widths.max() else panic("there's a heading")
  var pattern = ""
  for index, (who, rest) in lines {
    pattern.add("{who}{" ".repeat(widest - widths[index])}  {rest}\n")
  }

  expect_in_place(text, pattern, x, y)
}

test "no letter of any script reorders a sentence" {
  for code in 0..=0x10ffff {
    c = Char.of(u32(code)) else continue
    if not unicode.is_letter(c) { continue }
    message = "{TreeError.unknown_name("{c}")}"
    if has_right_to_left_letter("{c}") {
      expect_in_place(message, "X isn't in the tree", "{c}", "")
    } else {
      expect message == "{c} isn't in the tree"
    }
  }
}

// A Hebrew hyphen, an Arabic question mark, an N'Ko digit and the rial's sign.
test "a name can run from right to left without any letter" {
  name = each("\u{5be}", "\u{61f}", "\u{7c1}", "\u{fdfc}")
  expect "{TreeError.unknown_name(name)}"
    == "\u{200e}\u{2068}{name}\u{2069}\u{200e} isn't in the tree"
}
