// Shows that a name is on only one share, so that an index by name loses nobody, and compares a
// payout that favors someone with one that doesn't.
part of shares

proof fn Distribution.recipient_is_new(self, index: Int) {
  require 0 <= index < @shares.size

  claim every earlier in 0..index { @shares[earlier].recipient != @shares[index].recipient }

  if anyone_can_receive(@tree.members) {
    positions = takers(@tree.members, @tree.members.size)
    prove every earlier in 0..index { positions[earlier] < positions[index] }
  }
}

proof fn compare_payouts(named: Payout, plain: Payout, name: Str) {
  require identical(named.payees.distribution, plain.payees.distribution),
    named.total == plain.total
  require named.favors(name)
  require is_rounded_once(
    fractions_of(plain.payees.distribution.shares),
    plain.total,
    amounts_in(plain.allotments),
  )

  claim (named.amount_of(name) else 0) >= (plain.amount_of(name) else 0)
  claim if named.amount_of(name) == plain.amount_of(name) { named.allotments == plain.allotments }

  shares = plain.payees.distribution.shares
  favored: Int = shares.find_where(share => share.recipient == name) else -1
  if favored >= 0 {
    prove named.amount_of(name) == amounts_in(named.allotments)[favored]
    prove plain.amount_of(name) == amounts_in(plain.allotments)[favored]
    prove shortfall(
      fractions_of(shares)[favored],
      plain.total,
      amounts_in(named.allotments)[favored],
    ) <= 0
    prove amounts_in(named.allotments)[favored] >= amounts_in(plain.allotments)[favored]
  }

  if named.amount_of(name) == plain.amount_of(name) {
    others_are_rounded_alike(
      fractions_of(shares),
      plain.total,
      favored,
      amounts_in(named.allotments),
      amounts_in(plain.allotments),
    )
    prove every index in 0..shares.size {
      amounts_in(named.allotments)[index] == amounts_in(plain.allotments)[index]
        and named.allotments[index] == plain.allotments[index]
    }
  }
}

proof fn whole_dues_are_paid_alike(a: Payout, b: Payout) {
  require identical(a.payees.distribution, b.payees.distribution), a.total == b.total
  require every share in a.payees.distribution.shares {
    a.total * share.fraction.top() % share.fraction.bottom() == 0
  }

  claim a.allotments == b.allotments

  prove every index, share in fractions_of(a.payees.distribution.shares) {
    a.allotments[index] == b.allotments[index]
  } by {
    whole_due_is_paid_exactly(share, a.total, amounts_in(b.allotments)[index])
  }
}

proof fn whole_due_is_paid_exactly(share: Fraction, total: Int, paid: Int) {
  require total * share.top() % share.bottom() == 0
  require -share.bottom() < shortfall(share, total, paid) < share.bottom()

  claim paid == total * share.top() / share.bottom()
}
