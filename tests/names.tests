// A name can be any text, so these check what it can do to the sentences that it's printed in.
// The order in which a line is displayed is tested in direction.tests.
import shares { Fraction, Rule, Tree }
import ./helpers/payouts { amounts_in, last_line }
import ./helpers/sentences { sentences_about, spelling_of }

test "a name can't add a step to someone else's explanation" {
  forger = "Eve takes 1, undivided.\n  Mal"
  var tree = Tree.new("Ada", can_receive: false)
  tree.add(forger, parent: "Ada", can_receive: false)
  tree.add("Flo", parent: forger, can_receive: true)
  expect shares.distribute(tree, :by_branch).explain("Flo") == """
    Flo receives 1 by branch.
      Ada passes down the whole.
      Eve takes 1, undivided.\u{fffd}  Mal passes down 1, undivided.
      Flo takes 1, undivided.
    """
}

test "by head, a parent's name is printed safely in their successor's line too" {
  var tree = Tree.new("Ada", can_receive: false)
  for name in ["E\nve", "Hal"] { tree.add(name, parent: "Ada", can_receive: false) }
  for name in ["Flo", "Gus"] { tree.add(name, parent: "E\nve", can_receive: true) }
  expect shares.distribute(tree, :by_head).explain("Flo") == """
    Flo receives 1/2 by head.
      Ada passes down the whole.
      E\u{fffd}ve passes down 1, undivided.
      Flo takes 1/2, as 1 of the 2 takers below E\u{fffd}ve.
    """
}

// Whatever the name, the sentences are those for a plain one, spelled as a table would spell it.
fn expect_harmless(name: Str, rule: Rule) {
  expected = sentences_about("Zed", rule).map(text => text.replace("Zed", spelling_of(name)))
  expect sentences_about(name, rule).map(text => unwrapped(text, name)) == expected

  table = unwrapped("{shares.compare(Tree.new(name, can_receive: true))}", name)
  expect table.char_list().filter(c => c.is_unsafe_to_print()) == ['\n', '\n']
}

// Takes the package's marks from around a name, but only if it has a character from the blocks that
// Unicode keeps for right-to-left scripts.
fn unwrapped(text: Str, name: Str) -> Text {
  spelling = spelling_of(name)
  may_have_marks = spelling.chars.any(
    c => Int(c) is 0x590..=0x8ff | 0xfb1d..=0xfdff | 0xfe70..=0xfefe | 0x10800..=0x10fff
      | 0x1e800..=0x1efff
  )

  if not may_have_marks { return text }
  text.replace("\u{200e}\u{2068}{spelling}\u{2069}\u{200e}", spelling)
}

test "a name changes nothing else in a sentence" (text: Text, rule: Rule) {
  expect_harmless("<{text}>", rule)  // The brackets keep it apart from the other members' names.
}

test "no character that's unsafe to print reaches a sentence" {
  for code in 0..=0xffff {
    if Char.of(u32(code)) is some(c) and c.is_unsafe_to_print() {
      for rule in Rule.all {
        expect_harmless("Zoë{c}李", rule)
        expect_harmless("\u{5d0}{c}\u{628}", rule)
      }
    }
  }
}

test "a name that's returned as data is exactly as it was given" (text: Text, rule: Rule) {
  name = text + each("", "\n", "\u{200f}")
  tree = Tree.new(name, can_receive: true)
  found = shares.distribute(tree, rule)
  expect found.shares[0].recipient == name and shares.compare(tree).rows[0].recipient == name
  expect found.path_of(name) is some([only]) and only.name == name
  expect found.share_of(name) == Fraction.one()
  expect found.pay(5).allotments[0].recipient == name and found.pay(5).amount_of(name) == 5
}

test "two names that print alike are two members" {
  second = "Gus\u{200f}"
  var tree = Tree.new("Ada", can_receive: false)
  for name in ["Gus", second] { tree.add(name, parent: "Ada", can_receive: true) }
  found = shares.distribute(tree, :by_branch)
  expect found.explain("Gus") == found.explain(second)
  expect found.shares.map(share => "{share.recipient} {share.fraction}")
    == ["Gus 1/2", "{second} 1/2"]
  expect amounts_in(found.pay(101).allotments) == [51, 50]

  payout = found.pay_favoring(101, second)
  expect amounts_in(payout.allotments) == [50, 51]
  expect last_line(payout.explain(second, 2)) == "Gus is paid 0.51 of 1.01, rounded up."
}
