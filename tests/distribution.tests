// Who gets which share, as a caller sees it.
import shares { Fraction, NoRecipient, Rule, Share, Tree, distribute }
import ./helpers/samples { family, outline }

fn summary(tree: Tree, rule: Rule) -> Text {
  distribute(tree, rule).shares.map(share => "{share.recipient} {share.fraction}").join(", ")
}

expect summary(family(), :by_branch) == "Ben 1/3, Dee 1/3, Flo 1/6, Gus 1/6"
expect summary(family(), :by_head) == "Ben 1/4, Dee 1/4, Flo 1/4, Gus 1/4"
expect summary(family(), :by_generation) == "Ben 1/3, Dee 2/9, Flo 2/9, Gus 2/9"

test "a root that can receive takes everything" {
  expect summary(outline("Ada*\n  Ben*"), each(Rule.all)) == "Ada 1"
}

test "by branch, the first generation is split even if all of it is gone" {
  tree = outline("Ada\n  Ben\n    Cy*\n  Dee\n    Eve*\n    Flo*")
  expect summary(tree, :by_branch) == "Cy 1/2, Eve 1/4, Flo 1/4"
}

test "by generation, a generation with no taker passes the pool on whole" {
  tree = outline("Ada\n  Ben\n    Cy*\n  Dee\n    Eve*\n    Flo*")
  expect summary(tree, :by_generation) == "Cy 1/3, Eve 1/3, Flo 1/3"
}

test "by generation, what's left is pooled again at each generation" {
  tree = outline("""
    Ada
      Ben*
      Cy
        Dee*
        Eve
          Flo*
      Gus
        Hal
          Ivy*
          Jo*
          Kit
    """)

  expect summary(tree, :by_generation) == "Ben 1/3, Dee 2/9, Flo 4/27, Ivy 4/27, Jo 4/27"
}

test "marking someone as unable treats them as gone, which can move another branch's share" {
  var tree = outline("Ada\n  Ben*\n    Kit*\n    Lee*\n    Max*\n  Cy\n    Dee*")
  expect summary(tree, :by_generation) == "Ben 1/2, Dee 1/2"
  tree.mark("Ben", can_receive: false)
  expect summary(tree, :by_generation) == "Kit 1/4, Lee 1/4, Max 1/4, Dee 1/4"
  expect summary(tree, :by_branch) == "Kit 1/6, Lee 1/6, Max 1/6, Dee 1/2"
  tree.mark("Ben", can_receive: true)
  expect summary(tree, :by_generation) == "Ben 1/2, Dee 1/2"
}

test "a tree with no recipient and no fallback is refused" {
  expect distribute(outline(each("Ada", "Ada\n  Ben")), each(Rule.all)) fails :no_fallback
}

expect "{NoRecipient.no_fallback}" == "nobody in the tree can receive, and there's no fallback"

expect "{NoRecipient.fallback_cannot_receive("Ben")}"
  == "nobody in the tree can receive, not even the fallback, Ben"

test "a distribution is of the tree as it was" {
  var tree = family()
  found = distribute(tree, :by_branch)
  tree.mark("Ben", can_receive: false)
  tree.add("Zed", parent: "Ada", can_receive: true)
  expect found.share_of("Ben") == Fraction.of(1, 3) and found.explain("Zed") is none
  expect distribute(tree, :by_branch).share_of("Kit") == Fraction.of(1, 4)
}

test "the fallback gets everything if nobody can receive" {
  found = distribute(outline("Ada\n  Ben"), each(Rule.all), fallback: "State")
  expect found.shares == [Share { recipient: "State", fraction: Fraction.one(), is_fallback: true }]
  expect found.share_of("State") == Fraction.one() and found.share_of("Ada") == Fraction.zero()
}

test "the fallback doesn't get an empty branch's portion" {
  rule = each(Rule.all)
  found = distribute(family(), rule, fallback: "State")
  expect found.shares == distribute(family(), rule).shares
  expect found.share_of("State") == Fraction.zero()
}

test "a fallback who is in the tree is treated as the tree says" {
  expect distribute(family(), :by_head, fallback: "Ben").share_of("Ben") == Fraction.of(1, 4)
  expect distribute(
    outline("Ada\n  Ben"),
    :by_head,
    fallback: "Ben",
  ) fails :fallback_cannot_receive("Ben")
}

test "a member's share and standing are found by name" {
  found = distribute(family(), :by_branch)
  expect found.share_of("Flo") == Fraction.of(1, 6) and found.standing_of("Flo") == :takes
  expect found.share_of(each("Ada", "Eve", "Kit", "Ivy")) == Fraction.zero()
  expect found.standing_of("Kit") == :ancestor_took
  expect found.share_of("Zed") is none and found.standing_of("Zed") is none
}
