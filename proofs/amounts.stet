// Lemmas that turn a distribution's shares into whole amounts, over a common denominator.
part of shares

spec fn Distribution.scale(self) -> Int { sum_bottom(@portions) }
spec fn Distribution.amounts(self) -> [Int] { amounts_of(@portions) }

proof fn Distribution.share_is_portion(self, index: Int) {
  require anyone_can_receive(@tree.members), 0 <= index < @shares.size

  spec position = takers(@tree.members, @tree.members.size)[index]

  claim @recipient_of(@shares[index]) == position and @shares[index].fraction == @portions[position]

  portion_is_due(@tree.members, @rule, @splits, @portions, position)
  equal_values_are_equal_fractions(@shares[index].fraction, @portions[position])
}

proof fn Distribution.share_is_amount(self, share: Share) {
  require anyone_can_receive(@tree.members), @shares.has(share)

  spec position = @recipient_of(share)

  claim 0 <= position < @tree.members.size and takes(@tree.members, position)
  claim are_amounts(@tree.members, @rule, @amounts())
  claim share.fraction.is_ratio(at(@amounts(), position), @scale())

  whole_reaches_root(@tree.members)
  portions_are_amounts(@tree.members, @rule, @splits, @portions)
  if @shares.find(share) is some(index) { @share_is_portion(index) }

  // Without these, the proof takes a long search.
  prove 0 <= position < @portions.size and share.fraction == @portions[position]
  prove @portions[position].is_ratio(@amounts()[position], @scale())
}

proof fn Distribution.shares_compare_as_amounts(self, a: Share, b: Share) {
  require anyone_can_receive(@tree.members), @shares.has(a), @shares.has(b)

  spec first = at(@amounts(), @recipient_of(a))
  spec second = at(@amounts(), @recipient_of(b))

  claim if first == second { a.fraction == b.fraction }
  claim if first >= second { not b.fraction.exceeds(a.fraction) }

  @share_is_amount(a)
  @share_is_amount(b)
  units_keep_order(a.fraction, b.fraction, first, second, @scale())
}
