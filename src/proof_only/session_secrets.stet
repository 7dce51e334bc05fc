// These functions exist only to be proved. Each plays the same turn in two sessions that differ
// only in what one side mustn't know, and says that this side can't tell them apart.
//
// They cover what a session adds to the referee: the players, their luck, refusals and the history.
// That the referee shows two naps alike in the first place is in game_secrets.stet.
part of session

// The sessions may differ in the length of the seal's nap and in the seal's luck, and in nothing
// else. So a field that's added to Session later can't be used to carry the secret either.
spec fn are_alike_to_shark(one: Session, other: Session) -> Bool {
  one.scene() == other.scene()
    and identical(one, Session { ..other, game: one.game, seal_rng: one.seal_rng })
}

// Two sessions stay alike while both seals sleep, and after that until the sea itself differs. A
// catch ends the game, and the record of that last turn is all that tells the nap's length.
spec fn is_secret_kept(one: Session, other: Session) -> Bool {
  are_both_asleep = one.scene().phase is :asleep(_) and other.scene().phase is :asleep(_)
  if one.scene() == other.scene() and one.scene().phase is :over(:caught) {
    one.history.size == other.history.size
      and (every at in 0..one.history.size - 1 { one.history[at] == other.history[at] })
      and identical(one, Session {
        ..other,
        game: one.game,
        seal_rng: one.seal_rng,
        history: one.history,
      })
  } else if are_both_asleep or one.scene() == other.scene() {
    are_alike_to_shark(one, other)
  } else {
    true
  }
}

// The computer shark makes the same move and the same plan, even if just one seal is about to wake.
pub fn computer_keeps_the_secret(edit one: Session, edit other: Session) -> ProofOnly<Bool>
    fails nothing {
  proved require are_alike_to_shark(one, other)

  claim result

  first = one.play_computer().after.position
  second = other.play_computer().after.position
  proof_only(
    first.shark == second.shark
      and first.has_lunge == second.has_lunge
      and identical(one.shark, other.shark)
      and is_secret_kept(one, other)
  )
}

// The other way round matters too: a nap that was drawn from the shark's luck would be no secret.
pub fn seal_only_uses_its_own_luck(edit one: Session, edit other: Session) -> ProofOnly<Bool>
    fails nothing {
  proved require one.scene().phase is :seal_turn
  proved require identical(one, Session { ..other, sea_rng: one.sea_rng, shark: one.shark })

  claim result

  _ = one.play_computer()
  _ = other.play_computer()
  proof_only(identical(one.game, other.game) and identical(one.seal_rng, other.seal_rng))
}

// The length that a person gives for a nap goes to the referee, and nowhere else.
pub fn typed_naps_keep_the_secret(
  edit one: Session,
  edit other: Session,
  length: sea.NapLength,
  other_length: sea.NapLength,
  insists: Bool,
  other_insists: Bool,
) -> ProofOnly<Bool> fails nothing {
  proved require are_alike_to_shark(one, other)

  claim result

  // Only the seal's player sees these refusals, and they change nothing.
  first = one.play_order(:nap(length), insists) catch _ { return proof_only(true) }
  second = other.play_order(:nap(other_length), other_insists) catch _ { return proof_only(true) }
  proof_only(first == second and are_alike_to_shark(one, other))
}

// A person learns nothing by trying a move: it's accepted in both, or refused for the same reason.
pub fn refusals_keep_the_secret(
  edit one: Session,
  edit other: Session,
  order: Order,
  insists: Bool,
) -> ProofOnly<Bool> fails nothing {
  proved require are_alike_to_shark(one, other)

  claim result

  first = one.reply_to(order, insists)
  second = other.reply_to(order, insists)
  proof_only(first == second and is_secret_kept(one, other))
}
