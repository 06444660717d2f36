// Compares the package with a slow, plain model that's written from the spec's words. The model has
// its own tree and its own arithmetic, and calls nothing of the package's.
import big { Nat }
import shares { Comparison, Distribution, Fraction, Rule, Share, Step, Tree }
import ./helpers/drawing { Row, drawn_rows, tree_of }

data Person { name: Text, can_receive: Bool, successors: List<Person> }

// A fraction that's only reduced at the end, to compare it.
data Ratio { top: Nat, bottom: Nat }

fn whole() -> Ratio { Ratio { top: Nat.from_u64(1), bottom: Nat.from_u64(1) } }
fn Ratio.times(self, n: Size) -> Ratio { Ratio { ..self, top: @top.mul(Nat.from_u64(u64(n))) } }

fn Ratio.over(self, n: Size) -> Ratio {
  Ratio { ..self, bottom: @bottom.mul(Nat.from_u64(u64(n))) }
}

// Cancels by `Nat.gcd`, which the package doesn't use.
fn Ratio.in_lowest_terms(self) -> Ratio {
  divisor = @top.gcd(@bottom)
  Ratio {
    top: @top.div_rem(divisor)?.quotient else panic("the bottom isn't zero"),
    bottom: @bottom.div_rem(divisor)?.quotient else panic("the bottom isn't zero"),
  }
}

// Whether the fraction is this ratio, in lowest terms.
fn Ratio.equals(self, fraction: Fraction) -> Bool {
  @in_lowest_terms() == Ratio { top: fraction.numerator, bottom: fraction.denominator }
}

fn Ratio.is_less_than(self, other: Ratio) -> Bool {
  @top.mul(other.bottom).compare(other.top.mul(@bottom)) < 0
}

fn Ratio.printed(self) -> Text {
  Ratio { top, bottom } = @in_lowest_terms()
  "{top}/{bottom}".trim_suffix("/1")
}

fn has_recipient(person: Person) -> Bool {
  person.can_receive or person.successors.any(has_recipient)
}

fn by_branch(person: Person, portion: Ratio) -> List<(Text, Ratio)> {
  if person.can_receive { return [(person.name, portion)] }
  branches = person.successors.filter(has_recipient)
  branches.flat_map(branch => by_branch(branch, portion.over(branches.size)))
}

fn takers(person: Person) -> List<Text> {
  if person.can_receive { [person.name] } else { person.successors.flat_map(takers) }
}

fn by_head(root: Person) -> List<(Text, Ratio)> {
  names = takers(root)
  names.map(name => (name, whole().over(names.size)))
}

// As in section 2-106 of the Uniform Probate Code, the pool is divided at the nearest generation
// that has a taker.
fn by_generation(generation: [Person], pool: Ratio) -> List<(Text, Ratio)> {
  if generation.is_empty() { return [] }
  taking = generation.filter(person => person.can_receive)
  gone = generation.filter(person => not person.can_receive and has_recipient(person))
  next = gone.flat_map(person => person.successors)
  if taking.is_empty() { return by_generation(next, pool) }
  portion = pool.over(taking.size + gone.size)
  taking.map(person => (person.name, portion)) + by_generation(next, portion.times(gone.size))
}

fn model_shares(root: Person, rule: Rule) -> List<(Text, Ratio)> {
  match rule {
    :by_branch => by_branch(root, whole())
    :by_head => by_head(root)
    :by_generation => by_generation([root], whole())
  }
}

fn line_down_to(person: Person, name: Str) -> List<Person> {
  if person.name == name { return [person] }
  below = person.successors.flat_map(successor => line_down_to(successor, name))
  if below.is_empty() { [] } else { [person] + below }
}

data ModelStep { name: Text, pooled: Size, ways: Size, portion: Ratio }

// Walks down to a taker, and counts heads at each step.
fn model_path(root: Person, rule: Rule, taker: Str) -> List<ModelStep> {
  line = line_down_to(root, taker)
  var portion = whole()
  var path: List<ModelStep> = [ModelStep { name: root.name, pooled: 1, ways: 1, portion }]
  var generation: List<Person> = [root]
  for index in 1..line.size {
    gone = generation.filter(person => not person.can_receive)
    generation = gone.flat_map(person => person.successors.filter(has_recipient))
    (pooled, ways) = match rule {
      :by_branch => (1, line[index - 1].successors.count(has_recipient))
      :by_head => (takers(line[index]).size, takers(line[index - 1]).size)
      :by_generation => (gone.size, generation.size)
    }

    portion = portion.times(pooled).over(ways)
    path.push(ModelStep { name: line[index].name, pooled, ways, portion })
  }

  path
}

fn model_explanation(root: Person, rule: Rule, name: Str) -> Text {
  line = line_down_to(root, name)
  if line.first_where(person => person.can_receive) is some(taker) {
    if taker.name == name { return model_derivation(root, rule, name) }
    return "{name} receives nothing, because {taker.name} takes their branch."
  }

  if has_recipient(line[line.size - 1]) {
    "{name} can't receive, so their portion passes down."
  } else {
    "{name} receives nothing, because nobody in their branch can receive."
  }
}

fn model_derivation(root: Person, rule: Rule, taker: Str) -> Text {
  due = Map.of_pairs(model_shares(root, rule))
  path = model_path(root, rule, taker)
  var lines: List<Text> = ["{taker} receives {due[taker].printed()} {title_of(rule)}."]
  for index, step in path {
    start = if step.name == taker { "  {taker} takes" } else { "  {step.name} passes down" }
    if index == 0 {
      lines.push("{start} the whole.")
      continue
    }

    above = path[index - 1].portion.printed()
    parent = path[index - 1].name
    source = match (rule, step.pooled, step.ways) {
      (:by_head, pooled, ways) if pooled == ways => "undivided"
      (:by_head, _, ways) if step.name == taker => "as 1 of the {ways} takers below {parent}"
      (:by_head, pooled, ways) => "for {pooled} of the {ways} takers below {parent}"
      (_, 1, 1) => "undivided"
      (_, 1, ways) => "from {above} split {ways} ways"
      (_, pooled, ways) => "from {pooled} pooled portions of {above} split {ways} ways"
    }

    lines.push("{start} {step.portion.printed()}, {source}.")
  }

  lines.join("\n")
}

fn title_of(rule: Rule) -> Text { rule.name.replace("_", " ") }

fn person_at(rows: [Row], position: Int) -> Person {
  var successors = List<Person>()
  for later in position + 1..rows.size {
    if rows[later].parent == position { successors.push(person_at(rows, later)) }
  }

  Person { name: "{position}", can_receive: rows[position].can_receive, successors }
}

fn expect_true_path(root: Person, rule: Rule, share: Share, path: [Step]) {
  expected = model_path(root, rule, share.recipient)
  expect path.map(step => (step.name, step.pooled, step.ways))
    == expected.map(step => (step.name, step.pooled, step.ways))
  for index, step in path { expect expected[index].portion.equals(step.portion) }
  expect path.last()?.portion == share.fraction
}

fn total_of(fractions: [Fraction]) -> Fraction {
  var total = Fraction.zero()
  for fraction in fractions { total = total.add(fraction) }
  total
}

// Lays all the takers' paths side by side, as heirs who compare theirs would.
fn expect_paths_add_up(root: Person, distribution: Distribution) {
  taken = Map.of(distribution.shares, share => (share.recipient, share.fraction))
  var generations = List<Map<Text, Fraction>>()
  for taker, _ in taken {
    path = distribution.path_of(taker) else panic("a taker has a path")
    generations.grow_to(path.size, Map())
    for index, step in path {
      expect generations[index].get_or_insert(step.name, step.portion) == step.portion
    }
  }

  var taken_earlier = List<Fraction>()
  for shown in generations {
    expect total_of(shown.values() + taken_earlier) == Fraction.one()
    for name, portion in shown {
      if taken.get(name) is some(share) { taken_earlier.push(share) }
      if distribution.rule is :by_head {
        line = line_down_to(root, name)
        expect portion == total_of(takers(line[line.size - 1]).map(taker => taken[taker]))
      }
    }
  }
}

// Looks up every member, the fallback and a stranger.
fn expect_true_lookups(root: Person, rule: Rule, member_count: Size, distribution: Distribution) {
  for position in 0..member_count {
    name = "{position}"
    listed = distribution.shares.first_where(share => share.recipient == name)
    expect distribution.share_of(name) == (listed?.fraction else Fraction.zero())
    expect (distribution.path_of(name) is not none) == takers(root).has(name)
    expect distribution.explain(name) == model_explanation(root, rule, name)
  }

  if has_recipient(root) {
    expect distribution.share_of("State") == Fraction.zero()
    expect distribution.path_of("State") is none
    expect distribution.explain("State")
      == "State receives nothing as the fallback, because someone in the tree can receive."
  } else {
    all = Fraction.one()
    path: List<Step> = [Step { name: "State", pooled: 1, ways: 1, portion: all }]
    expect distribution.shares == [Share { recipient: "State", fraction: all, is_fallback: true }]
    expect distribution.share_of("State") == all
    expect distribution.path_of("State") == path
    expect distribution.explain("State")
      == "State receives the whole as the fallback, because nobody in the tree can receive."
  }

  expect distribution.share_of("Zed") is none and distribution.path_of("Zed") is none
  expect distribution.explain("Zed") is none
}

fn expect_true_comparison(root: Person, comparison: Comparison) {
  due = Map.of(Rule.all, rule => (rule, Map.of_pairs(model_shares(root, rule))))
  names = takers(root)
  for first in Rule.all {
    for second in Rule.all {
      agree = names.all(name => due[first][name].printed() == due[second][name].printed())
      expect comparison.rules_agree(first, second) == agree
    }
  }

  printed = "{comparison}"
  lines = printed.lines()
  expect lines.size == names.size + 1
  for index, row in comparison.rows {
    name = row.recipient
    var most = due[:by_branch][name]
    for _, portions in due {
      if most.is_less_than(portions[name]) { most = portions[name] }
    }

    best = Rule.all.filter(rule => not due[rule][name].is_less_than(most))
    expect row.best_rules() == best

    columns = Rule.all.map(rule => due[rule][name].printed()).join(" ")
    verdict = if best.size == 3 { "any rule" } else { best.map(title_of).join(" or ") }

    expect lines[index + 1].words().list().join(" ") == "{name} {columns} {verdict}"
  }
}

fn expect_agreement(rows: [Row]) {
  tree = tree_of(rows)
  root = person_at(rows, 0)
  if has_recipient(root) { expect_true_comparison(root, shares.compare(tree)) }
  for rule in Rule.all {
    expect_true_lookups(root, rule, rows.size, shares.distribute(tree, rule, fallback: "State"))
    expected = Map.of_pairs(model_shares(root, rule))
    if expected.is_empty() {
      expect shares.distribute(tree, rule) fails :no_fallback
      continue
    }

    distribution = shares.distribute(tree, rule)
    found = distribution.shares
    expect found.map(share => share.recipient).sorted() == expected.keys().sorted()
    expect total_of(found.map(share => share.fraction)) == Fraction.one()
    expect_paths_add_up(root, distribution)

    compared = shares.compare(tree).rows.map(row => (row.recipient, row.under(rule)))
    expect compared == found.map(share => (share.recipient, share.fraction))
    for share in found {
      expect_true_path(root, rule, share, distribution.path_of(share.recipient) else [])
      portion = expected[share.recipient]
      expect portion.equals(share.fraction)
    }
  }
}

fn try_every_tree(edit rows: List<Row>, most_members: Int) {
  expect_agreement(rows)
  if rows.size == most_members { return }
  for parent in 0..rows.size {
    for can_receive in [false, true] {
      rows.push(Row { parent, can_receive })
      try_every_tree(edit rows, most_members)
      _ = rows.pop()
    }
  }
}

test "every tree of up to six members agrees with the model" {
  var rows: List<Row> = [Row { parent: 0, can_receive: each(false, true) }]
  try_every_tree(edit rows, 6)
}

test "larger trees agree with the model" (picks: List<(u8, u8)>) {
  expect_agreement(drawn_rows(picks, :anywhere))
}

type Picks = List<(u8, u8)> where it.size <= 40

test "trees with their takers at the bottom agree with the model" (picks: Picks) {
  expect_agreement(drawn_rows(picks, :at_the_bottom))
}

test "empty branches change nothing, wherever they're added" (picks: List<(u8, u8, u8?)>) {
  rows = drawn_rows(picks.map(((back, mark, _)) => (back, mark)), :anywhere)
  plain = tree_of(rows)
  var padded = Tree.new("0", can_receive: false)
  var names: List<Text> = ["0"]
  for index, (_, _, padding) in picks {
    if padding is some(pick) {
      padded.add("empty {index}", parent: names[Int(pick) % names.size], can_receive: false)
      names.push("empty {index}")
    }

    position = index + 1
    padded.add("{position}", "{rows[position].parent}", rows[position].can_receive)
    names.push("{position}")
  }

  expect shares.compare(padded, fallback: "State") == shares.compare(plain, fallback: "State")
}
