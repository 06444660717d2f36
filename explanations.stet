// Tells each member, in English, what they receive and why.
part of shares

// Says in English what a member or the fallback receives, and why. A taker's text has a further
// line for each step of their path. Returns none for any other name.
pub fn Distribution.explain(self, name: Str) -> Text? {
  position = @tree.position_of(name) else {
    if @fallback != name { return none }
    return if @standings[0].is_reached() {
      "{name} receives nothing as the fallback, because someone in the tree can receive."
    } else {
      "{name} receives the whole as the fallback, because nobody in the tree can receive."
    }
  }

  match @standings[position] {
    :takes => @derivation(position)
    :passes_down => "{name} can't receive, so their portion passes down."
    :no_recipient => "{name} receives nothing, because nobody in their branch can receive."
    :ancestor_took =>
      "{name} receives nothing, because {@taker_above(position)} takes their branch."
  }
}

fn Distribution.derivation(self, taker: Size) -> Text {
  proved require taker < @tree.members.size, takes(@tree.members, taker)

  path = @path_to(taker)
  var text = "{@tree.members[taker].name} receives {@portions[taker]} {@rule.title}."
  for index, step in path {
    verb = if index == path.size - 1 { "takes" } else { "passes down" }
    amount = if index == 0 { "the whole" } else { working(path[index - 1], step) }
    text.add("\n  {step.name} {verb} {amount}.")
  }

  text
}

fn working(above: Step, step: Step) -> Text {
  if step.pooled == 1 and step.ways == 1 { return "{step.portion}, undivided" }
  pool = if step.pooled == 1 { "" } else { "{step.pooled} pooled portions of " }
  "{step.portion}, from {pool}{above.portion} split {step.ways} ways"
}

fn Distribution.taker_above(self, position: Size) -> Text {
  taker = @tree.line_to(position).first_where(above => @standings[above] is :takes)
  @tree.members[taker else panic("an ancestor took")].name
}
