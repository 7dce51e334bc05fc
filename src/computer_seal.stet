// The computer's seal.
import random { Rng }
import ./position { Position, SealMove }
import ./sea
import ./values { Values, are_tied }

// The seal either has one best move, or should nap with these odds for each length.
pub type Strategy = play(SealMove) | nap(List<F64>)

pub fn strategy(values: Values, now: Position) -> Strategy {
  if now.is_rested() { return :play(:climb) }

  best = values.seal_to_move(now)
  for (move, chance) in values.plain_moves(now) {
    if are_tied(chance, best) { return :play(move) }
  }

  duel = values.nap_duel(now) else panic("a position's value comes from one of its moves")
  :nap(duel.length_mix)
}

pub fn choose(values: Values, now: Position, edit rng: Rng) -> SealMove {
  claim now.is_safe(result)

  // A nap leaves at least one air for each row that the seal will have to climb.
  claim if result is :nap(length) { now.air - length >= sea.spiral(now.seal, length).depth }

  match strategy(values, now) {
    :play(move) => move
    :nap(mix) => :nap(1 + (rng.weighted(mix) else panic("a mix adds up to 1")))
  }
}
