// These functions exist only to be proved. Together they say that two naps of different lengths
// look exactly alike, turn after turn, until the shorter one ends or the seal is caught.
//
// session_secrets.stet doesn't say all of that, and the comments here say what each one adds.
part of game

// `typed_naps_keep_the_secret` only covers naps that a person typed, and only if both were
// accepted. This covers any two that the rules allow, whoever chose them.
pub fn naps_begin_alike(
  edit one: Game,
  edit other: Game,
  length: NapLength,
  other_length: NapLength,
) -> ProofOnly<Bool> {
  proved require identical(one, other) and one.scene.phase is :seal_turn
  proved require one.scene.position.refuse_seal(:nap(length)) is none
  proved require one.scene.position.refuse_seal(:nap(other_length)) is none

  claim succeeds and result

  first = one.move_seal(:nap(length))
  second = other.move_seal(:nap(other_length))
  proof_only(first == second and one.scene == other.scene)
}

// `is_secret_kept` asks nothing once just one seal has woken or been caught, and doesn't compare
// the turn of a catch. This says that the games can't part while both naps have turns left, and
// that a catch tells nothing but the length.
pub fn naps_go_on_alike(edit one: Game, edit other: Game, move: SharkMove) -> ProofOnly<Bool> {
  proved require one.scene == other.scene
  proved require one.scene.phase is :asleep(nap)
    and nap.slept < min(one.nap_length, other.nap_length)
  proved require one.scene.position.refuse_shark(move, one.scene.target()) is none

  claim succeeds and result

  first = one.move_shark(move)
  expected = if first.event is :caught(_) {
    Turn { ..first, event: :caught(other.nap_length) }
  } else {
    first
  }

  second = other.move_shark(move)
  proof_only(second == expected and one.scene == other.scene)
}
