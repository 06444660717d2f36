import ./samples { family, outline }

fn summary(tree: Tree, rule: Rule) -> Text {
  distribute(tree, rule).shares.map(share => "{share.recipient} {share.fraction}").join(", ")
}

expect summary(family(), :by_branch) == "Ben 1/3, Dee 1/3, Flo 1/6, Gus 1/6"
expect summary(family(), :by_head) == "Ben 1/4, Dee 1/4, Flo 1/4, Gus 1/4"
expect summary(family(), :by_generation) == "Ben 1/3, Dee 2/9, Flo 2/9, Gus 2/9"

test "a root that can receive takes everything" {
  expect summary(outline("Ada*\n  Ben*"), each(Rule.all)) == "Ada 1"
}

test "by branch, the first generation is split even if all of it is gone" {
  tree = outline("Ada\n  Ben\n    Cy*\n  Dee\n    Eve*\n    Flo*")
  expect summary(tree, :by_branch) == "Cy 1/2, Eve 1/4, Flo 1/4"
}

test "by generation, a generation with no taker passes the pool on whole" {
  tree = outline("Ada\n  Ben\n    Cy*\n  Dee\n    Eve*\n    Flo*")
  expect summary(tree, :by_generation) == "Cy 1/3, Eve 1/3, Flo 1/3"
}

test "by generation, what's left is pooled again at each generation" {
  tree = outline("""
    Ada
      Ben*
      Cy
        Dee*
        Eve
          Flo*
      Gus
        Hal
          Ivy*
          Jo*
          Kit
    """)

  expect summary(tree, :by_generation) == "Ben 1/3, Dee 2/9, Flo 4/27, Ivy 4/27, Jo 4/27"
}

test "a tree with no recipient and no fallback is refused" {
  expect distribute(outline(each("Ada", "Ada\n  Ben")), each(Rule.all)) fails :no_fallback
}

expect "{NoRecipient.no_fallback}" == "nobody in the tree can receive, and there's no fallback"

expect "{NoRecipient.fallback_cannot_receive("Ben")}"
  == "nobody in the tree can receive, not even the fallback, Ben"

test "a distribution is of the tree as it was" {
  var tree = family()
  found = distribute(tree, :by_branch)
  tree.mark("Ben", can_receive: false)
  tree.add("Zed", parent: "Ada", can_receive: true)
  expect found.share_of("Ben") == Fraction.of(1, 3) and found.explain("Zed") is none
  expect distribute(tree, :by_branch).share_of("Kit") == Fraction.of(1, 4)
}

test "the fallback gets everything if nobody can receive" {
  found = distribute(outline("Ada\n  Ben"), each(Rule.all), fallback: "State")
  expect found.shares == [Share { recipient: "State", fraction: Fraction.one(), is_fallback: true }]
  expect found.share_of("State") == Fraction.one() and found.share_of("Ada") == Fraction.zero()
}

test "the fallback doesn't get an empty branch's portion" {
  rule = each(Rule.all)
  found = distribute(family(), rule, fallback: "State")
  expect found.shares == distribute(family(), rule).shares
  expect found.share_of("State") == Fraction.zero()
}

test "a fallback who is in the tree is treated as the tree says" {
  expect distribute(family(), :by_head, fallback: "Ben").share_of("Ben") == Fraction.of(1, 4)
  expect distribute(
    outline("Ada\n  Ben"),
    :by_head,
    fallback: "Ben",
  ) fails :fallback_cannot_receive("Ben")
}

test "a member's share and standing are found by name" {
  found = distribute(family(), :by_branch)
  expect found.share_of("Flo") == Fraction.of(1, 6) and found.standing_of("Flo") == :takes
  expect found.share_of(each("Ada", "Eve", "Kit", "Ivy")) == Fraction.zero()
  expect found.standing_of("Kit") == :ancestor_took
  expect found.share_of("Zed") is none and found.standing_of("Zed") is none
}

fn steps_to(name: Str, rule: Rule, tree: Tree = family()) -> List<Text> {
  path = distribute(tree, rule).path_of(name) else panic("{name} takes")
  path.map(step => "{step.name} *{step.pooled}/{step.ways} = {step.portion}")
}

expect steps_to("Flo", :by_branch) == ["Ada *1/1 = 1", "Eve *1/3 = 1/3", "Flo *1/2 = 1/6"]
expect steps_to("Flo", :by_head) == ["Ada *1/1 = 1", "Eve *2/4 = 1/2", "Flo *1/2 = 1/4"]
expect steps_to("Dee", :by_head) == ["Ada *1/1 = 1", "Cy *1/4 = 1/4", "Dee *1/1 = 1/4"]
expect steps_to("Ben", :by_head) == ["Ada *1/1 = 1", "Ben *1/4 = 1/4"]
expect steps_to("Flo", :by_generation) == ["Ada *1/1 = 1", "Eve *1/3 = 1/3", "Flo *2/3 = 2/9"]

// The family, after Gus has left his portion to three successors.
fn larger_family() -> Tree {
  outline("""
    Ada
      Ben*
        Kit*
      Cy
        Dee*
      Eve
        Flo*
        Gus
          Ivy*
          Jo*
          Lee*
      Hal
    """)
}

fn family_with_one_paid_branch() -> Tree { outline("Ada\n  Eve\n    Flo*\n    Gus*\n  Hal") }

test "by head, a step counts the takers in a branch, however far down they are" {
  expect steps_to("Ivy", :by_head, larger_family())
    == ["Ada *1/1 = 1", "Eve *4/6 = 2/3", "Gus *3/4 = 1/2", "Ivy *1/3 = 1/6"]
}

test "by head, a branch that has all the takers still counts them" {
  expect steps_to("Flo", :by_head, family_with_one_paid_branch())
    == ["Ada *1/1 = 1", "Eve *2/2 = 1", "Flo *1/2 = 1/2"]
}

test "a step's head counts aren't canceled against each other" {
  tree = outline("Ada\n  Ben\n    Cy*\n  Dee\n    Eve*\n    Flo*\n    Gus*")
  path = distribute(tree, :by_generation).path_of("Cy") else []
  expect path.map(step => (step.pooled, step.ways)) == [(1, 1), (1, 2), (2, 4)]
}

test "someone who gets nothing has no path" {
  found = distribute(family(), each(Rule.all), fallback: "State")
  expect found.path_of(each("Ada", "Kit", "Ivy", "State", "Zed")) is none
}

test "the fallback's path is one step" {
  found = distribute(outline("Ada\n  Ben"), :by_branch, fallback: "State")
  path: List<Step> = [Step { name: "State", pooled: 1, ways: 1, portion: Fraction.one() }]
  expect found.path_of("State") == path
  expect found.path_of(each("Ada", "Zed")) is none
}

test "a taker's explanation shows the working" {
  expect distribute(family(), :by_generation).explain("Flo") == """
    Flo receives 2/9 by generation.
      Ada passes down the whole.
      Eve passes down 1/3, from 1 split 3 ways.
      Flo takes 2/9, from 2 pooled portions of 1/3 split 3 ways.
    """

  expect distribute(family(), :by_branch).explain("Dee") == """
    Dee receives 1/3 by branch.
      Ada passes down the whole.
      Cy passes down 1/3, from 1 split 3 ways.
      Dee takes 1/3, undivided.
    """

  expect distribute(outline("Ada*"), :by_head).explain("Ada")
    == "Ada receives 1 by head.\n  Ada takes the whole."
}

test "by head, an explanation says how many of the parent's takers each portion is for" {
  found = distribute(family(), :by_head)
  expect found.explain("Flo") == """
    Flo receives 1/4 by head.
      Ada passes down the whole.
      Eve passes down 1/2, for 2 of the 4 takers below Ada.
      Flo takes 1/4, as 1 of the 2 takers below Eve.
    """

  expect found.explain("Ben") == """
    Ben receives 1/4 by head.
      Ada passes down the whole.
      Ben takes 1/4, as 1 of the 4 takers below Ada.
    """

  expect found.explain("Kit") == "Kit receives nothing, because Ben takes their branch."
  expect distribute(larger_family(), :by_head).explain("Ivy") == """
    Ivy receives 1/6 by head.
      Ada passes down the whole.
      Eve passes down 2/3, for 4 of the 6 takers below Ada.
      Gus passes down 1/2, for 3 of the 4 takers below Eve.
      Ivy takes 1/6, as 1 of the 3 takers below Gus.
    """
}

test "by head, a portion is undivided if it's for all of the parent's takers" {
  expect distribute(family(), :by_head).explain("Dee") == """
    Dee receives 1/4 by head.
      Ada passes down the whole.
      Cy passes down 1/4, for 1 of the 4 takers below Ada.
      Dee takes 1/4, undivided.
    """

  expect distribute(family_with_one_paid_branch(), :by_head).explain("Flo") == """
    Flo receives 1/2 by head.
      Ada passes down the whole.
      Eve passes down 1, undivided.
      Flo takes 1/2, as 1 of the 2 takers below Eve.
    """
}

test "by generation, two portions split two ways aren't called undivided" {
  tree = outline("Ada\n  Ben\n    Cy*\n  Dee\n    Eve*")
  expect distribute(tree, :by_generation).explain("Cy") == """
    Cy receives 1/2 by generation.
      Ada passes down the whole.
      Ben passes down 1/2, from 1 split 2 ways.
      Cy takes 1/2, from 2 pooled portions of 1/2 split 2 ways.
    """
}

test "everyone else is told why they get nothing" {
  found = distribute(family(), each(Rule.all))
  expect found.explain("Eve") == "Eve can't receive, so their portion passes down."
  expect found.explain("Hal") == "Hal receives nothing, because nobody in their branch can receive."
  expect found.explain("Zed") is none
  expect distribute(outline("Ada\n  Ben*\n    Cy*\n      Dee*"), :by_head).explain("Dee")
    == "Dee receives nothing, because Ben takes their branch."
}

test "the fallback is told whether they were needed" {
  expect distribute(family(), :by_head, fallback: "State").explain("State")
    == "State receives nothing as the fallback, because someone in the tree can receive."

  expect distribute(outline("Ada"), :by_head, fallback: "State").explain("State")
    == "State receives the whole as the fallback, because nobody in the tree can receive."
}

test "a fallback who is in the tree has a member's explanation and path" {
  name = each("Ada", "Ben", "Kit", "Hal")
  rule = each(Rule.all)
  found = distribute(family(), rule, fallback: name)
  expect found.explain(name) == distribute(family(), rule).explain(name)
  expect found.path_of(name) == distribute(family(), rule).path_of(name)
}

test "a comparison is printed as a table" {
  expect "{compare(family())}" == """
    recipient  by branch  by head  by generation  best off
    Ben        1/3        1/4      1/3            by branch or by generation
    Dee        1/3        1/4      2/9            by branch
    Flo        1/6        1/4      2/9            by head
    Gus        1/6        1/4      2/9            by head

    """
}

test "a comparison has the fallback if nobody else can receive" {
  expect compare(outline("Ada")) fails :no_fallback
  expect compare(outline("Ada"), fallback: "Ada") fails :fallback_cannot_receive("Ada")
  expect "{compare(outline("Ada"), fallback: "State")}" == """
    recipient         by branch  by head  by generation  best off
    State (fallback)  1          1        1              any rule

    """
}

test "a table names the best rules, for every way that three shares can rank" {
  (branch, head, generation) = (each(1..=3), each(1..=3), each(1..=3))
  row = ComparedShare {
    recipient: "Ben",
    is_fallback: false,
    by_branch: Fraction.of(branch, 7),
    by_head: Fraction.of(head, 7),
    by_generation: Fraction.of(generation, 7),
  }

  most = max(branch, max(head, generation))
  verdict = match (branch == most, head == most, generation == most) {
    (true, true, true) => "any rule"
    (true, true, false) => "by branch or by head"
    (true, false, true) => "by branch or by generation"
    (true, false, false) => "by branch"
    (false, true, true) => "by head or by generation"
    (false, true, false) => "by head"
    (false, false, _) => "by generation"
  }

  expect "{Comparison { rows: [row] }}" == """
    recipient  by branch  by head  by generation  best off
    Ben        {branch}/7        {head}/7      {generation}/7            {verdict}

    """
}

test "two rules agree only if they do for everyone" {
  cousins = compare(outline("Ada\n  Ben\n    Cy*\n  Dee\n    Eve*\n    Flo*"))
  expect cousins.rules_agree(:by_head, :by_generation)
  expect not cousins.rules_agree(:by_branch, :by_generation)
  expect not compare(family()).rules_agree(:by_branch, :by_generation)  // They do for Ben.
}

test "shares that differ only far beyond 64 bits don't tie" {
  tiny = Fraction.of(1, Int.max_value())
  half = Fraction.of(1, 2)
  row = ComparedShare {
    recipient: "Ben",
    is_fallback: false,
    by_branch: half,
    by_head: Fraction.of(2, 4),
    by_generation: half.add(tiny.mul(tiny)),
  }

  expect row.best_rules() == [:by_generation]
  comparison = Comparison { rows: [row] }
  expect comparison.rules_agree(:by_branch, :by_head)
  expect not comparison.rules_agree(:by_branch, :by_generation)
}
