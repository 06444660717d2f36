// Helpers for the tests of how names are printed.
import shares { Rule, Tree }
import unicode

// Returns every kind of sentence that the package writes, with `name` in each place that a name
// can have. Where a line has two names, the other is sometimes `relative`.
pub fn sentences_about(name: Str, rule: Rule, relative: Str = "Ada") -> List<Text> {
  var sentences = List<Text>()

  // On a line of three, each member is in turn the one with the name, and the one who takes.
  for place in 0..3 {
    var line: List<Text> = [relative, "Ben"]
    line.insert(place, name)
    for taker in 0..=3 {
      var tree = Tree.new(line[0], can_receive: taker == 0)
      for n in 1..3 {
        tree.add(line[n], parent: line[n - 1], can_receive: taker == n)
      }

      found = shares.distribute(tree, rule, fallback: "State")
      for member in line {
        sentences.push(found.explain(member) else panic("it's a member"))
        sentences.push(found.pay(5).explain(member, 2) else panic("it's a member"))
      }
    }
  }

  // By head, a parent is only named where their portion is divided.
  var forked = Tree.new(name, can_receive: false)
  forked.add(relative, parent: name, can_receive: true)
  forked.add("Ben", parent: name, can_receive: false)
  forked.add("Cy", parent: "Ben", can_receive: true)
  for taker in [relative, "Cy"] {
    sentences.push(shares.distribute(forked, rule).explain(taker) else panic("it's a member"))
  }

  for can_receive in [false, true] {
    found = shares.distribute(Tree.new(relative, can_receive), rule, fallback: name)
    sentences.push(found.explain(name) else panic("it's the fallback"))
    sentences.push(found.pay(5).explain(name, 2) else panic("it's the fallback"))
  }

  var named = Tree.new(name, can_receive: false), other = Tree.new(relative, can_receive: false)
  named.add(name, parent: name, can_receive: true) catch e { sentences.push("{e}") }
  other.mark(name, can_receive: true) catch e { sentences.push("{e}") }
  _ = shares.distribute(named, rule, fallback: name) catch e { sentences.push("{e}") }
  unrelated = shares.distribute(other, rule, fallback: "State")
  _ = unrelated.pay_favoring(5, name) catch e { sentences.push("{e}") }
  sentences
}

// A name with no marks, and nothing that's unsafe to print.
pub fn spelling_of(name: Str) -> Text { unicode.format_table([[name]], []).trim_suffix("\n") }
