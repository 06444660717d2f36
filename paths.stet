// The derivation of each share. Paths are built on request, since in a deep tree all of them
// together are far larger than the tree.
part of shares

// One member on the way from the root to a recipient. Their `portion` is the previous step's, times
// `pooled`, divided by `ways`. `pooled` is only ever more than 1 by generation.
pub data Step { name: Text, pooled: Size, ways: Size, portion: Fraction }

// Returns the steps from the root down to a recipient, whose share is the last step's portion. The
// fallback's path is a single step. Returns none for anyone who gets nothing.
pub fn Distribution.path_of(self, name: Str) -> List<Step>? {
  if @tree.position_of(name) is some(position) {
    return if @standings[position] is :takes { @path_to(position) } else { none }
  }

  if @fallback != name or @standings[0].is_reached() { return none }
  [Step { name, pooled: 1, ways: 1, portion: Fraction.one() }]
}

fn Distribution.path_to(self, recipient: Size) -> List<Step> {
  @tree.line_to(recipient).map(position => Step {
    name: @tree.members[position].name,
    pooled: @splits[position].pooled,
    ways: @splits[position].ways,
    portion: @portions[position],
  })
}
