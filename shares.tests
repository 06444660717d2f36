import ./samples { family, outline }

fn summary(tree: Tree, rule: Rule) -> Text {
  distribute(tree, rule).shares.map(share => "{share.recipient} {share.fraction}").join(", ")
}

expect summary(family(), :by_branch) == "Ben 1/3, Dee 1/3, Flo 1/6, Gus 1/6"
expect summary(family(), :by_head) == "Ben 1/4, Dee 1/4, Flo 1/4, Gus 1/4"
expect summary(family(), :by_generation) == "Ben 1/3, Dee 2/9, Flo 2/9, Gus 2/9"

test "a root that can receive takes everything" {
  expect summary(outline("Ada*\n  Ben*"), each(Rule.all)) == "Ada 1"
}

test "by branch, the first generation is split even if all of it is gone" {
  tree = outline("Ada\n  Ben\n    Cy*\n  Dee\n    Eve*\n    Flo*")
  expect summary(tree, :by_branch) == "Cy 1/2, Eve 1/4, Flo 1/4"
}

test "by generation, a generation with no taker passes the pool on whole" {
  tree = outline("Ada\n  Ben\n    Cy*\n  Dee\n    Eve*\n    Flo*")
  expect summary(tree, :by_generation) == "Cy 1/3, Eve 1/3, Flo 1/3"
}

test "by generation, what's left is pooled again at each generation" {
  tree = outline("""
    Ada
      Ben*
      Cy
        Dee*
        Eve
          Flo*
      Gus
        Hal
          Ivy*
          Jo*
          Kit
    """)

  expect summary(tree, :by_generation) == "Ben 1/3, Dee 2/9, Flo 4/27, Ivy 4/27, Jo 4/27"
}

test "a tree with no recipient is refused" {
  expect distribute(outline(each("Ada", "Ada\n  Ben")), each(Rule.all)) fails NoRecipient {}
}

test "a member's share and standing are found by name" {
  found = distribute(family(), :by_branch)
  expect found.share_of("Flo") == Fraction.of(1, 6) and found.standing_of("Flo") == :takes
  expect found.share_of(each("Ada", "Eve", "Kit", "Ivy")) == Fraction.zero()
  expect found.standing_of("Kit") == :ancestor_took
  expect found.share_of("Zed") is none and found.standing_of("Zed") is none
}
