// A name can be any text, so these check what it can do to the sentences that it's printed in.
import shares { Fraction, Rule, Tree }
import unicode

test "a name can't add a step to someone else's explanation" {
  forger = "Eve takes 1, undivided.\n  Mal"
  var tree = Tree.new("Ada", can_receive: false)
  tree.add(forger, parent: "Ada", can_receive: false)
  tree.add("Flo", parent: forger, can_receive: true)
  expect shares.distribute(tree, :by_branch).explain("Flo") == """
    Flo receives 1 by branch.
      Ada passes down the whole.
      Eve takes 1, undivided.\u{fffd}  Mal passes down 1, undivided.
      Flo takes 1, undivided.
    """
}

test "by head, a parent's name is printed safely in their successor's line too" {
  var tree = Tree.new("Ada", can_receive: false)
  for name in ["E\nve", "Hal"] { tree.add(name, parent: "Ada", can_receive: false) }
  for name in ["Flo", "Gus"] { tree.add(name, parent: "E\nve", can_receive: true) }
  expect shares.distribute(tree, :by_head).explain("Flo") == """
    Flo receives 1/2 by head.
      Ada passes down the whole.
      E\u{fffd}ve passes down 1, undivided.
      Flo takes 1/2, as 1 of the 2 takers below E\u{fffd}ve.
    """
}

// Returns every kind of sentence that the package writes, with `name` in each place that a name
// can have.
fn sentences_about(name: Str, rule: Rule) -> List<Text> {
  var sentences = List<Text>()

  // On a line of three, each member is in turn the one with the name, and the one who takes.
  for place in 0..3 {
    var line: List<Text> = ["Ada", "Ben"]
    line.insert(place, name)
    for taker in 0..=3 {
      var tree = Tree.new(line[0], can_receive: taker == 0)
      for n in 1..3 {
        tree.add(line[n], parent: line[n - 1], can_receive: taker == n)
      }

      found = shares.distribute(tree, rule, fallback: "State")
      for member in line {
        sentences.push(found.explain(member) else panic("it's a member"))
        sentences.push(found.pay(5).explain(member, 2) else panic("it's a member"))
      }
    }
  }

  // By head, a parent is only named where their portion is divided.
  var forked = Tree.new(name, can_receive: false)
  forked.add("Ada", parent: name, can_receive: true)
  forked.add("Ben", parent: name, can_receive: false)
  forked.add("Cy", parent: "Ben", can_receive: true)
  for taker in ["Ada", "Cy"] {
    sentences.push(shares.distribute(forked, rule).explain(taker) else panic("it's a member"))
  }

  for can_receive in [false, true] {
    found = shares.distribute(Tree.new("Ada", can_receive), rule, fallback: name)
    sentences.push(found.explain(name) else panic("it's the fallback"))
    sentences.push(found.pay(5).explain(name, 2) else panic("it's the fallback"))
  }

  var named = Tree.new(name, can_receive: false), other = Tree.new("Ada", can_receive: false)
  named.add(name, parent: name, can_receive: true) catch e { sentences.push("{e}") }
  other.mark(name, can_receive: true) catch e { sentences.push("{e}") }
  _ = shares.distribute(named, rule, fallback: name) catch e { sentences.push("{e}") }
  unrelated = shares.distribute(other, rule, fallback: "State")
  _ = unrelated.pay_favoring(5, name) catch e { sentences.push("{e}") }
  sentences
}

// Whatever the name, the sentences are those for a plain one, spelled as a table would spell it.
fn expect_harmless(name: Str, rule: Rule) {
  in_table = unicode.format_table([[name]], [])
  expected =
    sentences_about("Zed", rule).map(text => text.replace("Zed", in_table.trim_suffix("\n")))
  expect sentences_about(name, rule) == expected

  table = "{shares.compare(Tree.new(name, can_receive: true))}"
  expect table.char_list().filter(c => c.is_unsafe_to_print()) == ['\n', '\n']
}

test "a name changes nothing else in a sentence" (text: Text, rule: Rule) {
  expect_harmless("<{text}>", rule)  // The brackets keep it apart from the other members' names.
}

test "no character that's unsafe to print reaches a sentence" {
  for code in 0..=0xffff {
    if Char.of(u32(code)) is some(c) and c.is_unsafe_to_print() {
      for rule in Rule.all { expect_harmless("Zoë{c}李", rule) }
    }
  }
}

test "a name that's returned as data is exactly as it was given" (text: Text, rule: Rule) {
  name = text + each("", "\n", "\u{200f}")
  tree = Tree.new(name, can_receive: true)
  found = shares.distribute(tree, rule)
  expect found.shares[0].recipient == name and shares.compare(tree).rows[0].recipient == name
  expect found.path_of(name) is some([only]) and only.name == name
  expect found.share_of(name) == Fraction.one()
  expect found.pay(5).allotments[0].recipient == name and found.pay(5).amount_of(name) == 5
}
