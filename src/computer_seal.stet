// The computer's seal.
import random { Rng }
import ./level { Level }
import ./position { Position, SealMove }
import ./sea { NapLength }
import ./values { Values, are_tied }

pub fn choose(level: Level, values: Values, now: Position, edit rng: Rng) -> SealMove {
  claim now.is_safe(result)

  // A nap leaves at least one air for each row that the seal will have to climb.
  claim if result is :nap(length) { now.air - length >= sea.spiral(now.seal, length).depth }

  match level {
    :easy => easy_move(now, edit rng)
    :normal => normal_move(now, edit rng)
    :perfect => perfect_move(values, now, edit rng)
  }
}

// ---- Easy and normal, which follow habits ----

const shortest_restful_nap = 2

fn easy_move(now: Position, edit rng: Rng) -> SealMove {
  swim_or_climb(now, nap_depth: 2) else :nap(any_restful_nap(now, edit rng))
}

fn normal_move(now: Position, edit rng: Rng) -> SealMove {
  swim_or_climb(now, nap_depth: 3) else :nap(wary_nap(now, edit rng))
}

// What an easy or a normal seal does, or none if it's time to nap.
fn swim_or_climb(now: Position, nap_depth: sea.Depth) -> SealMove? {
  if now.is_rested() { return :climb }

  if now.seal.depth < nap_depth
      and now.seal.shifted(0, 1) is some(below)
      and now.is_safe(:swim(below)) {
    return :swim(below)
  }

  if now.longest_safe_nap() < shortest_restful_nap { :climb } else { none }
}

fn any_restful_nap(now: Position, edit rng: Rng) -> NapLength {
  rng.between(shortest_restful_nap, now.longest_safe_nap())
}

// The longest restful nap whose outlook is safe. If there's none, a coin decides whether to feint.
fn wary_nap(now: Position, edit rng: Rng) -> NapLength {
  for length in reverse shortest_restful_nap..=now.longest_safe_nap() {
    if not now.can_be_caught_napping(length) { return length }
  }

  if rng.below(2) == 0 { 1 } else { any_restful_nap(now, edit rng) }
}

// ---- Perfect, which follows the values ----

fn perfect_move(values: Values, now: Position, edit rng: Rng) -> SealMove {
  match perfect_strategy(values, now) {
    :play(move) => move
    :nap(mix) => :nap(1 + (rng.weighted(mix) else panic("a mix adds up to 1")))
  }
}

// A perfect seal either has one best move, or should nap with these odds for each length.
pub type PerfectStrategy = play(SealMove) | nap(List<F64>)

pub fn perfect_strategy(values: Values, now: Position) -> PerfectStrategy {
  if now.is_rested() { return :play(:climb) }

  best = values.seal_to_move(now)
  for (move, chance) in values.plain_moves(now) {
    if are_tied(chance, best) { return :play(move) }
  }

  duel = values.nap_duel(now) else panic("a position's value comes from one of its moves")
  :nap(duel.length_mix)
}
