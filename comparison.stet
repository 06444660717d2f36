// Sets the rules side by side. They always have the same recipients, and differ only in how much.
part of shares

// One row for each recipient, in the order that they were added to the tree.
pub data Comparison { rows: List<ComparedShare> }

pub data ComparedShare {
  recipient: Text,
  is_fallback: Bool,
  by_branch: Fraction,
  by_head: Fraction,
  by_generation: Fraction,
}

pub fn compare(tree: Tree, fallback: Str? = none) -> Comparison fails NoRecipient {
  claim never panics except ["deep recursion"]
  claim terminates
  claim succeeds
    == (anyone_can_receive(tree.members) or fallback is some(name) and not tree.has(name))
  claim if fails :no_fallback { fallback is none }
  claim if fails :fallback_cannot_receive(culprit) { fallback == culprit }
  claim if succeeds {
    every rule in Rule.all { are_due(result.column(rule), tree.members, rule, fallback) }
  }

  by_branch = distribute(tree, :by_branch, fallback).shares
  by_head = distribute(tree, :by_head, fallback).shares
  by_generation = distribute(tree, :by_generation, fallback).shares
  rows = List.filled_by(by_branch.size, index => ComparedShare {
    recipient: by_branch[index].recipient,
    is_fallback: by_branch[index].is_fallback,
    by_branch: by_branch[index].fraction,
    by_head: by_head[index].fraction,
    by_generation: by_generation[index].fraction,
  })

  Comparison { rows }
}

pub fn ComparedShare.under(self, rule: Rule) -> Fraction {
  claim never panics
  claim terminates

  // The other claims in this file read a row through this function, and callers read its fields.
  claim if rule is :by_branch { result == @by_branch }
  claim if rule is :by_head { result == @by_head }
  claim if rule is :by_generation { result == @by_generation }

  match rule {
    :by_branch => @by_branch
    :by_head => @by_head
    :by_generation => @by_generation
  }
}

// Returns the rule that gives this recipient the most, or all of those that tie.
pub fn ComparedShare.best_rules(self) -> List<Rule> {
  claim never panics except ["deep recursion"]
  claim terminates
  claim every rule: Rule { result.has(rule) == @is_best(@under(rule)) }

  // There's always one, and they're in the order of `Rule.all`, with none repeated.
  claim result.size > 0
  claim every index in 1..result.size { Int(result[index - 1]) < Int(result[index]) }

  proof one_is_largest(@by_branch, @by_head, @by_generation)
  Rule.all.filter(rule => Rule.all.all(other => @under(rule).compare(@under(other)) >= 0))
}

// Whether two rules give every recipient the same share.
pub fn Comparison.rules_agree(self, first: Rule, second: Rule) -> Bool {
  claim never panics
  claim terminates

  // They disagree just when someone would gain or lose by the choice.
  claim result == not any row in @rows {
    row.under(first).exceeds(row.under(second)) or row.under(second).exceeds(row.under(first))
  }

  prove every row in @rows {
    (row.under(first) == row.under(second))
      == row.under(first).is_ratio(row.under(second).top(), row.under(second).bottom())
  } by {
    equal_values_are_equal_fractions(row.under(first), row.under(second))
  }

  @rows.all(row => row.under(first) == row.under(second))
}

pub Comparison is Shown {
  // Writes a table with a line for each recipient.
  fn text(self) -> Text {
    claim never panics except ["deep recursion"]
    claim terminates

    heading: List<Text> = ["recipient"] + Rule.all.map(rule => "{rule.title}") + ["best off"]
    in_columns([heading] + @rows.map(cells_of))
  }
}

fn cells_of(row: ComparedShare) -> List<Text> {
  claim result is [who, by_branch, by_head, by_generation, _]
    and who == printable(row.recipient) + (if row.is_fallback { " (fallback)" } else { "" })
    and by_branch == row.by_branch.written()
    and by_head == row.by_head.written()
    and by_generation == row.by_generation.written()

  var name = printable(row.recipient)
  if row.is_fallback { name.add(" (fallback)") }
  best = row.best_rules()
  verdict = if best.size == Rule.all.size {
    "any rule"
  } else {
    best.map(rule => rule.title).join(" or ")
  }

  [name] + Rule.all.map(rule => "{row.under(rule)}") + [verdict]
}

// Writes a line for each row, with its cells in columns that are two spaces apart. It leaves each
// cell as it is, where `unicode.format_table` would replace the marks that `printable` adds.
fn in_columns(rows: [List<Text>]) -> Text {
  var widths = List<Int>()
  for cells in rows {
    widths.grow_to(cells.size, 0)
    for column, cell in cells {
      widths[column] = max(widths[column], unicode.display_width(cell))
    }
  }

  var text = ""
  for cells in rows {
    for column, cell in cells {
      text.add(cell)
      if column == cells.size - 1 { break }
      for _ in unicode.display_width(cell)..widths[column] + 2 { text.push(' ') }
    }

    text.push('\n')
  }

  text
}

// The claims are written in terms of these definitions, which are never compiled.

spec fn ComparedShare.is_best(self, share: Fraction) -> Bool {
  not (@by_branch.exceeds(share) or @by_head.exceeds(share) or @by_generation.exceeds(share))
}

spec fn Comparison.column(self, rule: Rule) -> [Share] {
  @rows.map(row => Share {
    recipient: row.recipient,
    fraction: row.under(rule),
    is_fallback: row.is_fallback,
  })
}
