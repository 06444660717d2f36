// The derivation of each share. Paths are built on request, since in a deep tree all of them
// together are far larger than the tree.
part of shares

// One member on the way from the root to a recipient. Their `portion` is the previous step's, times
// `pooled`, divided by `ways`. Those are head counts, so they're never canceled against each other.
// Both are 1 in the first step. After that, by head, they count the takers in the member's branch
// and in their parent's, so the portion is what the member's branch gets in total.
pub data Step { name: Text, pooled: Size, ways: Size, portion: Fraction }

// Returns the steps from the root down to a recipient, whose share is the last step's portion. The
// fallback's path is a single step. Returns none for anyone who gets nothing.
pub fn Distribution.path_of(self, name: Str) -> List<Step>? {
  claim never panics
  claim terminates
  claim if @tree.position_of(name) is some(position) {
    match result {
      some(path) => takes(@tree.members, position) and @is_path_to(path, position)
      none => not takes(@tree.members, position)
    }
  }

  claim if not @tree.has(name) {
    if @fallback == name and not anyone_can_receive(@tree.members) {
      result is some([only]) and only.name == name and only.is_whole()
    } else {
      result is none
    }
  }

  proof whole_reaches_root(@tree.members)
  if @tree.position_of(name) is some(position) {
    return if @standings[position] is :takes { @path_to(position) } else { none }
  }

  if @fallback != name or not needs_fallback(@standings) { return none }
  [Step { name, pooled: 1, ways: 1, portion: Fraction.one() }]
}

fn Distribution.path_to(self, recipient: Size) -> List<Step> {
  proved require recipient < @tree.members.size, takes(@tree.members, recipient)

  claim @is_path_to(result, recipient)

  line = @tree.line_to(recipient)
  path = line.map(position => Step {
    name: @tree.members[position].name,
    pooled: @splits[position].pooled,
    ways: @splits[position].ways,
    portion: @portions[position],
  })

  proof line_passes_down(@tree.members, line, line.size - 1)
  prove path[0].is_whole() by {
    prove follows(@tree.members, @splits, @portions, 0)
    prove @splits[0].pooled == 1 and @splits[0].ways == 1
  }

  prove every index in 1..path.size { @is_next_step(path[index - 1], path[index]) } by {
    prove follows(@tree.members, @splits, @portions, line[index])
    prove parent_of(@tree.members, line[index]) == line[index - 1]
    prove passes_down(@tree.members, line[index - 1]) and gets_portion(@tree.members, line[index])
    prove @has_head_counts(path[index], line[index])
    prove @tree.position_of(path[index].name) == line[index]
    prove @tree.position_of(path[index - 1].name) == line[index - 1]
  }

  prove every index, step in path { @has_own_portion(step) } by {
    prove @tree.position_of(step.name) == line[index]
  }

  prove is_due(path[path.size - 1].portion, @tree.members, @rule, recipient) by {
    portion_is_due(@tree.members, @rule, @splits, @portions, recipient)
  }

  path
}

// By head, the portion that anyone's path shows for a member is the total of the shares in that
// member's branch.
pub proof fn by_head_shows_branch_totals(
  distribution: Distribution,
  name: Str,
  head: Int,
  portion: Fraction,
) {
  require distribution.rule is :by_head, distribution.path_shows(name, head, portion)

  spec fractions = distribution.shares_in_branch(head)

  claim portion.is_ratio(sum_top(fractions), sum_bottom(fractions))

  distribution.shown_is_reached(name, head, portion)
  distribution.branch_shares_make_its_portion(head)
}

// Under every rule, the portions that are shown for a generation's members, each counted once, and
// the shares of the earlier generations add up to one. A fallback comes before every generation.
pub proof fn each_generation_shows_the_whole(distribution: Distribution, generation: Int) {
  require generation >= 0

  claim add_up_to_one(distribution.shown_in(generation) + distribution.shares_before(generation))

  if anyone_can_receive(distribution.tree.members) {
    distribution.takers_show_the_whole(generation)
  } else {
    distribution.fallback_shows_nobody(generation)
  }
}

// That sum leaves out nothing that a path shows, and two paths never differ about a member.
pub proof fn all_that_is_shown_is_counted(
  distribution: Distribution,
  name: Str,
  position: Int,
  portion: Fraction,
) {
  require distribution.path_shows(name, position, portion)

  claim distribution.is_shown(position) and portion == distribution.portion_at(position)

  distribution.shown_is_reached(name, position, portion)
}

// The claims are written in terms of these definitions, which are never compiled.

// Whether the path of `name` has a step with this portion for the member at `position`.
spec fn Distribution.path_shows(self, name: Str, position: Int, portion: Fraction) -> Bool {
  @path_of(name) is some(path) and any step in path {
    @tree.position_of(step.name) is some(found) and found == position and step.portion == portion
  }
}

spec fn Distribution.portion_at(self, position: Int) -> Fraction {
  @portions.get(position) else Fraction.zero()
}

spec fn Distribution.is_shown(self, position: Int) -> Bool {
  opaque

  any member in @tree.members { @path_shows(member.name, position, @portion_at(position)) }
}

spec fn Distribution.shown_in(self, generation: Int) -> [Fraction] {
  range_list(0, @tree.members.size)
    .filter(
      position => generation_of(@tree.members, position) == generation and @is_shown(position)
    )
    .map(position => @portion_at(position))
}

spec fn Distribution.shares_before(self, generation: Int) -> [Fraction] {
  @shares.filter(share => @generation_for(share) < generation).map(share => share.fraction)
}

// A path starts at the root with the whole, and goes from parent to successor. Each step's
// head counts and arithmetic are right, and the last step is the recipient's, with the share that
// they're due.
spec fn Distribution.is_path_to(self, path: [Step], recipient: Size) -> Bool {
  first = path.first() else return false
  last = path.last() else return false
  @tree.position_of(first.name) == 0
    and first.is_whole()
    and (every index in 1..path.size { @is_next_step(path[index - 1], path[index]) })
    and (every step in path { @has_own_portion(step) })
    and @tree.position_of(last.name) == recipient
    and is_due(last.portion, @tree.members, @rule, recipient)
}

spec fn Distribution.is_next_step(self, above: Step, step: Step) -> Bool {
  @tree.position_of(step.name) is some(position)
    and @tree.members[position].parent == @tree.position_of(above.name)
    and passes_down(@tree.members, parent_of(@tree.members, position))
    and @has_head_counts(step, position)
    and step.ways > 0
    and step.portion.is_ratio(above.portion.top() * step.pooled, above.portion.bottom() * step.ways)
}

spec fn Distribution.has_own_portion(self, step: Step) -> Bool {
  @tree.position_of(step.name) is some(position)
    and gets_portion(@tree.members, position)
    and step.portion == @portions[position]
}

spec fn Step.is_whole(self) -> Bool { @pooled == 1 and @ways == 1 and @portion.is_ratio(1, 1) }

// Whether the numbers in a step below the root are the ones that its reader would count in the
// tree. It names the counts themselves, since `pooled_for` and `ways_for` could be rescaled without
// changing any share.
spec fn Distribution.has_head_counts(self, step: Step, position: Int) -> Bool {
  opaque

  members = @tree.members
  generation = generation_of(members, position)
  match @rule {
    :by_branch => step.pooled == 1
      and step.ways == count_reached_successors(members, parent_of(members, position), members.size)
    :by_head => step.pooled == count_takers_in(members, position)
      and step.ways == count_takers_in(members, parent_of(members, position))
    :by_generation => step.pooled == count_passing_in(members, generation - 1, members.size)
      and step.ways == count_reached_in(members, generation, members.size)
  }
}
