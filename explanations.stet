// Tells each member, in English, what they receive and why.
part of shares

// Says in English what a member or the fallback receives, and why. A taker's text has a further
// line for each step of their path. Returns none for any other name.
pub fn Distribution.explain(self, name: Str) -> Text? {
  claim never panics except ["deep recursion"]  // `big` recurses to print a very long number.
  claim terminates
  claim (result is not none) == (@tree.has(name) or @fallback == name)
  claim if result is some(text) and @tree.position_of(name) is some(position) {
    if ancestor_can_receive(@tree.members, position) {
      any head, ancestor in @tree.members {
        takes_above(@tree.members, head, position)
          and text
            == printable(name)
              + " receives nothing, because "
              + printable(ancestor.name)
              + " takes their branch."
      }
    } else if @tree.members[position].can_receive {
      @path_of(name) is some(path) and is_derivation(text, path, @rule)
    } else if branch_has_recipient(@tree.members, position) {
      text == printable(name) + " can't receive, so their portion passes down."
    } else {
      text == printable(name) + " receives nothing, because nobody in their branch can receive."
    }
  }

  claim if result is some(text) and not @tree.has(name) {
    if anyone_can_receive(@tree.members) {
      text
        == printable(name)
          + " receives nothing as the fallback, because someone in the tree can receive."
    } else {
      text
        == printable(name)
          + " receives the whole as the fallback, because nobody in the tree can receive."
    }
  }

  proof whole_reaches_root(@tree.members)
  subject = printable(name)
  position = @tree.position_of(name) else {
    if @fallback != name { return none }
    return if needs_fallback(@standings) {
      "{subject} receives the whole as the fallback, because nobody in the tree can receive."
    } else {
      "{subject} receives nothing as the fallback, because someone in the tree can receive."
    }
  }

  match @standings[position] {
    :takes => @derivation(position)
    :passes_down => "{subject} can't receive, so their portion passes down."
    :no_recipient => "{subject} receives nothing, because nobody in their branch can receive."
    :ancestor_took =>
      "{subject} receives nothing, because {printable(@taker_above(position))} takes their branch."
  }
}

// Explains someone as the distribution does. A recipient's text has one more line, which says what
// they're paid, with `places` decimal places in both amounts.
pub fn Payout.explain(self, name: Str, places: Int) -> Text? fails PaymentError {
  claim never panics except ["deep recursion"]
  claim terminates
  claim succeeds == (0 <= places <= 18)
  claim if fails { fails :places_out_of_range(culprit) and culprit == places }
  claim if succeeds { @is_explanation(result, name, places) }

  digits = Places.of(places) else fail :places_out_of_range(places)
  reason = try @payees.distribution.explain(name)
  index = @payees.indexes.get(name) else return reason
  paid = @allotments[index].amount
  verdict = match compare_with_due(paid, @payees.distribution.shares[index].fraction, @total) {
    0 => "exactly"
    1 => "rounded up"
    else => "rounded down"
  }

  amounts = "{with_places(paid, digits)} of {with_places(@total, digits)}"
  "{reason}\n{printable(name)} is paid {amounts}, {verdict}."
}

// Explains someone as a payout does, by the totals so far.
pub fn Account.explain(self, name: Str, places: Int) -> Text? fails PaymentError {
  claim never panics except ["deep recursion"]
  claim terminates
  claim succeeds == (0 <= places <= 18)
  claim if fails { fails :places_out_of_range(culprit) and culprit == places }
  claim if succeeds { @paid.is_explanation(result, name, places) }

  @paid.explain(name, places)
}

type Places = Int where 0 <= it <= 18

// Writes 5 units as "5" with no places, and as "0.05" with two.
fn with_places(amount: Amount, places: Places) -> Text {
  claim never panics
  claim result == written_amount(amount, places)

  if places == 0 { return "{amount}" }
  unit = 10.pow(places)
  "{amount / unit}.{(amount % unit).zero_pad(places)}"
}

fn Distribution.derivation(self, taker: Size) -> Text {
  proved require taker < @tree.members.size, takes(@tree.members, taker)

  claim is_derivation(result, @path_to(taker), @rule)

  path = @path_to(taker)
  last = path[path.size - 1]
  var text = "{printable(last.name)} receives {last.portion} {@rule.title}."
  for index, step in path {
    invariant text == headline(last, @rule) + step_lines(path, @rule, index)

    is_taker = index == path.size - 1
    verb = if is_taker { "takes" } else { "passes down" }
    portion = if index == 0 {
      "the whole"
    } else if @rule is :by_head {
      working_by_head(path[index - 1], step, is_taker)
    } else {
      working(path[index - 1], step)
    }

    text.add("\n  {printable(step.name)} {verb} {portion}.")
  }

  text
}

fn working(above: Step, step: Step) -> Text {
  claim result == step.portion.written() + source_of(above, step)

  if step.pooled == 1 and step.ways == 1 { return "{step.portion}, undivided" }
  pool = if step.pooled == 1 { "" } else { "{step.pooled} pooled portions of " }
  "{step.portion}, from {pool}{above.portion} split {step.ways} ways"
}

fn working_by_head(above: Step, step: Step, is_taker: Bool) -> Text {
  claim result == step.portion.written() + source_by_head(above, step, is_taker)

  if step.pooled == step.ways { return "{step.portion}, undivided" }
  heads = if is_taker { "as 1" } else { "for {step.pooled}" }
  "{step.portion}, {heads} of the {step.ways} takers below {printable(above.name)}"
}

fn Distribution.taker_above(self, position: Size) -> Text {
  proved require position < @tree.members.size, ancestor_can_receive(@tree.members, position)

  claim never panics
  claim any head, ancestor in @tree.members {
    takes_above(@tree.members, head, position) and result == ancestor.name
  }

  @tree.members[@takers_above[position] else panic("an ancestor took")].name
}

// The claims are written in terms of these definitions, which are never compiled.

// A derivation gives the share that a path ends with, and then has a line for each of its steps.
spec fn is_derivation(text: [u8], path: [Step], rule: Rule) -> Bool {
  path.last() is some(last) and text == headline(last, rule) + step_lines(path, rule, path.size)
}

spec fn headline(last: Step, rule: Rule) -> [u8] {
  printable(last.name) + " receives " + last.portion.written() + " " + rule.title + "."
}

spec fn step_lines(path: [Step], rule: Rule, end: Int) -> [u8] {
  decreases end

  if end <= 0 {
    []
  } else {
    step_lines(path, rule, end - 1) + step_line(path, rule, end - 1)
  }
}

spec fn step_line(path: [Step], rule: Rule, index: Int) -> [u8] {
  step = path.get(index) else return []
  is_taker = index + 1 == path.size
  start = "\n  " + printable(step.name) + if is_taker { " takes " } else { " passes down " }
  above = path.get(index - 1) else return start + "the whole."
  source = match rule {
    :by_head => source_by_head(above, step, is_taker)
    :by_branch | :by_generation => source_of(above, step)
  }

  start + step.portion.written() + source + "."
}

spec fn source_of(above: Step, step: Step) -> [u8] {
  split = above.portion.written() + " split " + decimal(step.ways) + " ways"
  if step.pooled != 1 {
    return ", from " + decimal(step.pooled) + " pooled portions of " + split
  }

  if step.ways != 1 { ", from " + split } else { ", undivided" }
}

spec fn source_by_head(above: Step, step: Step, is_taker: Bool) -> [u8] {
  if step.pooled == step.ways { return ", undivided" }
  among = " of the " + decimal(step.ways) + " takers below " + printable(above.name)
  if is_taker { ", as 1" + among } else { ", for " + decimal(step.pooled) + among }
}

spec fn Payout.is_explanation(self, text: Text?, name: Str, places: Int) -> Bool {
  distribution = @payees.distribution
  index = distribution.shares.find_where(share => share.recipient == name)
    else return text == distribution.explain(name)
  paid = @allotments[index].amount
  below = shortfall(distribution.shares[index].fraction, @total, paid)
  ending = if below < 0 {
    ", rounded up."
  } else if below > 0 {
    ", rounded down."
  } else {
    ", exactly."
  }

  amounts = written_amount(paid, places) + " of " + written_amount(@total, places)
  text is some(whole)
    and distribution.explain(name) is some(reason)
    and whole == reason + "\n" + printable(name) + " is paid " + amounts + ending
}

spec fn written_amount(units: Int, places: Int) -> [u8] {
  if places <= 0 { return decimal(units) }
  decimal(units / 10.power(places)) + "." + zero_padded(units % 10.power(places), places)
}
