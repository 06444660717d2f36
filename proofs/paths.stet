// Lemmas about whom the paths show, and with what portions.
part of shares

proof fn Distribution.shown_is_reached(self, name: Str, position: Int, portion: Fraction) {
  require @path_shows(name, position, portion)

  claim 0 <= position < @tree.members.size and gets_portion(@tree.members, position)
  claim portion == @portions[position]
}
