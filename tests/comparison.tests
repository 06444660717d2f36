// Comparing the rules, and the table that shows them side by side.
import shares { ComparedShare, Comparison, Fraction, compare }
import ./helpers/samples { family, outline }

test "a comparison is printed as a table" {
  expect "{compare(family())}" == """
    recipient  by branch  by head  by generation  best off
    Ben        1/3        1/4      1/3            by branch or by generation
    Dee        1/3        1/4      2/9            by branch
    Flo        1/6        1/4      2/9            by head
    Gus        1/6        1/4      2/9            by head

    """
}

test "a column is as wide as its widest cell" {
  var comparison = compare(outline("Ada\n  Ben*\n  Christabella*"))
  comparison.rows[0].by_head = Fraction.of(1, 1000000000)
  expect "{comparison}" == """
    recipient     by branch  by head       by generation  best off
    Ben           1/2        1/1000000000  1/2            by branch or by generation
    Christabella  1/2        1/2           1/2            any rule

    """
}

test "a comparison has the fallback if nobody else can receive" {
  expect compare(outline("Ada")) fails :no_fallback
  expect compare(outline("Ada"), fallback: "Ada") fails :fallback_cannot_receive("Ada")
  expect "{compare(outline("Ada"), fallback: "State")}" == """
    recipient         by branch  by head  by generation  best off
    State (fallback)  1          1        1              any rule

    """
}

test "a table names the best rules, for every way that three shares can rank" {
  (branch, head, generation) = (each(1..=3), each(1..=3), each(1..=3))
  row = ComparedShare {
    recipient: "Ben",
    is_fallback: false,
    by_branch: Fraction.of(branch, 7),
    by_head: Fraction.of(head, 7),
    by_generation: Fraction.of(generation, 7),
  }

  most = max(branch, max(head, generation))
  verdict = match (branch == most, head == most, generation == most) {
    (true, true, true) => "any rule"
    (true, true, false) => "by branch or by head"
    (true, false, true) => "by branch or by generation"
    (true, false, false) => "by branch"
    (false, true, true) => "by head or by generation"
    (false, true, false) => "by head"
    (false, false, _) => "by generation"
  }

  expect "{Comparison { rows: [row] }}" == """
    recipient  by branch  by head  by generation  best off
    Ben        {branch}/7        {head}/7      {generation}/7            {verdict}

    """
}

test "two rules agree only if they do for everyone" {
  cousins = compare(outline("Ada\n  Ben\n    Cy*\n  Dee\n    Eve*\n    Flo*"))
  expect cousins.rules_agree(:by_head, :by_generation)
  expect not cousins.rules_agree(:by_branch, :by_generation)
  expect not compare(family()).rules_agree(:by_branch, :by_generation)  // They do for Ben.
}

test "shares that differ only far beyond 64 bits don't tie" {
  tiny = Fraction.of(1, Int.max_value())
  half = Fraction.of(1, 2)
  row = ComparedShare {
    recipient: "Ben",
    is_fallback: false,
    by_branch: half,
    by_head: Fraction.of(2, 4),
    by_generation: half.add(tiny.mul(tiny)),
  }

  expect row.best_rules() == [:by_generation]
  comparison = Comparison { rows: [row] }
  expect comparison.rules_agree(:by_branch, :by_head)
  expect not comparison.rules_agree(:by_branch, :by_generation)
}
