// What each member is told about their share.
import shares { Rule, distribute }
import ./helpers/samples { family, family_with_one_taking_branch, larger_family, outline }

test "a taker's explanation shows the working" {
  expect distribute(family(), :by_generation).explain("Flo") == """
    Flo receives 2/9 by generation.
      Ada passes down the whole.
      Eve passes down 1/3, from 1 split 3 ways.
      Flo takes 2/9, from 2 pooled portions of 1/3 split 3 ways.
    """

  expect distribute(family(), :by_branch).explain("Dee") == """
    Dee receives 1/3 by branch.
      Ada passes down the whole.
      Cy passes down 1/3, from 1 split 3 ways.
      Dee takes 1/3, undivided.
    """

  expect distribute(outline("Ada*"), :by_head).explain("Ada")
    == "Ada receives 1 by head.\n  Ada takes the whole."
}

test "by head, an explanation says how many of the parent's takers each portion is for" {
  found = distribute(family(), :by_head)
  expect found.explain("Flo") == """
    Flo receives 1/4 by head.
      Ada passes down the whole.
      Eve passes down 1/2, for 2 of the 4 takers below Ada.
      Flo takes 1/4, as 1 of the 2 takers below Eve.
    """

  expect found.explain("Ben") == """
    Ben receives 1/4 by head.
      Ada passes down the whole.
      Ben takes 1/4, as 1 of the 4 takers below Ada.
    """

  expect found.explain("Kit") == "Kit receives nothing, because Ben takes their branch."
  expect distribute(larger_family(), :by_head).explain("Ivy") == """
    Ivy receives 1/6 by head.
      Ada passes down the whole.
      Eve passes down 2/3, for 4 of the 6 takers below Ada.
      Gus passes down 1/2, for 3 of the 4 takers below Eve.
      Ivy takes 1/6, as 1 of the 3 takers below Gus.
    """
}

test "by head, a portion is undivided if it's for all of the parent's takers" {
  expect distribute(family(), :by_head).explain("Dee") == """
    Dee receives 1/4 by head.
      Ada passes down the whole.
      Cy passes down 1/4, for 1 of the 4 takers below Ada.
      Dee takes 1/4, undivided.
    """

  expect distribute(family_with_one_taking_branch(), :by_head).explain("Flo") == """
    Flo receives 1/2 by head.
      Ada passes down the whole.
      Eve passes down 1, undivided.
      Flo takes 1/2, as 1 of the 2 takers below Eve.
    """
}

test "by generation, two portions split two ways aren't called undivided" {
  tree = outline("Ada\n  Ben\n    Cy*\n  Dee\n    Eve*")
  expect distribute(tree, :by_generation).explain("Cy") == """
    Cy receives 1/2 by generation.
      Ada passes down the whole.
      Ben passes down 1/2, from 1 split 2 ways.
      Cy takes 1/2, from 2 pooled portions of 1/2 split 2 ways.
    """
}

test "everyone else is told why they get nothing" {
  found = distribute(family(), each(Rule.all))
  expect found.explain("Eve") == "Eve can't receive, so their portion passes down."
  expect found.explain("Hal") == "Hal receives nothing, because nobody in their branch can receive."
  expect found.explain("Zed") is none
  expect distribute(outline("Ada\n  Ben*\n    Cy*\n      Dee*"), :by_head).explain("Dee")
    == "Dee receives nothing, because Ben takes their branch."
}

test "the fallback is told whether they were needed" {
  expect distribute(family(), :by_head, fallback: "State").explain("State")
    == "State receives nothing as the fallback, because someone in the tree can receive."

  expect distribute(outline("Ada"), :by_head, fallback: "State").explain("State")
    == "State receives the whole as the fallback, because nobody in the tree can receive."
}

test "a fallback who is in the tree has a member's explanation and path" {
  name = each("Ada", "Ben", "Kit", "Hal")
  rule = each(Rule.all)
  found = distribute(family(), rule, fallback: name)
  expect found.explain(name) == distribute(family(), rule).explain(name)
  expect found.path_of(name) == distribute(family(), rule).path_of(name)
}
