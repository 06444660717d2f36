// Shows that a name is on only one share, so that an index by name loses nobody.
part of shares

proof fn Distribution.recipient_is_new(self, index: Int) {
  require 0 <= index < @shares.size

  claim every earlier in 0..index { @shares[earlier].recipient != @shares[index].recipient }

  if anyone_can_receive(@tree.members) {
    positions = takers(@tree.members, @tree.members.size)
    prove every earlier in 0..index { positions[earlier] < positions[index] }
  }
}
