// These functions exist only to be proved. Each plays the same turn in two sessions that may be at
// different levels, and says that the level makes no difference to it.
part of session

// A person's move has the same result in both, or is refused for the same reason.
pub fn moves_ignore_the_level(
  edit one: Session,
  edit other: Session,
  order: Order,
  insists: Bool,
) -> ProofOnly<Bool> fails nothing {
  proved require identical(one.game, other.game)

  claim result

  first = one.reply_to(order, insists)
  second = other.reply_to(order, insists)
  proof_only(first == second and identical(one.game, other.game))
}

// The shark starts in the same column, and will in the next dive too, however the two were played.
pub fn dives_ignore_the_level(edit one: Session, edit other: Session) -> ProofOnly<Bool>
    fails nothing {
  proved require one.scene().phase is :breathing and other.scene().phase is :breathing
  proved require identical(one.sea_rng, other.sea_rng)

  claim result

  first = one.play_computer().after.position
  second = other.play_computer().after.position
  proof_only(first.shark == second.shark and identical(one.sea_rng, other.sea_rng))
}
