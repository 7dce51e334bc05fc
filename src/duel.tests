import random
import ./helpers { diving }
import ./values { Values }

fn solved(start: Position, worth: fn(Position) -> F64) -> Duel {
  solve(start, worth) else panic("the seal can afford a nap")
}

fn is_near(a: F64, b: F64) -> Bool { (a - b).abs() < 1e-3 }

test "there is no duel where the seal can't afford a nap" {
  expect solve(diving("A1", "D3", air: 15, dives: 1), _ => 1.0) is none
  expect solve(diving("A6", "D3", air: 6, dives: 1), _ => 1.0) is none
}

test "a seal that only wants rest sleeps until just before the shark can strike" {
  duel = solved(diving("A6", "F3", air: 16, dives: 1), woken => F64(woken.rest) / 6.0)
  expect is_near(duel.length_mix[3], 1.0) and is_near(duel.value, 4.0 / 6.0)
}

test "when a wasted lunge is as good as a rest, each side tosses a coin" {
  start = diving("A4", "C5", air: 7, dives: 1)
  duel = solved(start, woken => if woken.rest > 0 or not woken.has_lunge { 1.0 } else { 0.0 })
  expect is_near(duel.value, 0.5)
  expect duel.length_mix.size == 2 and duel.length_mix.all(odds => is_near(odds, 0.5))
}

test "a seal that is sure to be caught still tries the nap that it needs" {
  duel =
    solved(diving("A2", "C3", air: 14, dives: 1), woken => if woken.rest == 4 { 1.0 } else { 0.0 })
  expect is_near(duel.value, 0.0) and is_near(duel.length_mix[3], 1.0)
}

// An arbitrary chance for each position. It's never 0, so a catch is always the shark's best
// result.
fn arbitrary_worth(seed: u16, woken: Position) -> F64 {
  shark = if woken.has_lunge { woken.shark.index() } else { 0 }
  var rng = random.stream(seed, woken.air * 100 + shark)
  0.05 + 0.95 * rng.float()
}

// Tries every cell and lunge that the rules allow, and returns the least that the seal can expect.
fn worst_for_seal(start: Position, seed: u16, mix: [F64], slept: Int, shark: Cell) -> F64 {
  if slept > mix.size { return 0.0 }
  woken = Position { ..start.after_nap(slept), shark }
  odds = mix[slept - 1]
  var worst = F64.infinity()
  if woken.refuse_shark(:lunge, sea.next_in_spiral(start.seal, slept)) is none {
    worst = odds * arbitrary_worth(seed, Position { ..woken, has_lunge: false })
  }

  for to in sea.underwater_cells {
    if woken.refuse_shark(:swim(to), none) is not none { continue }
    now = odds * arbitrary_worth(seed, Position { ..woken, shark: to })
    worst = min(worst, now + worst_for_seal(start, seed, mix, slept + 1, to))
  }

  worst
}

fn outcome(start: Position, seed: u16, plan: Plan, length: NapLength) -> F64 {
  var woken = start.after_nap(length)
  for at, move in plan[..min(length, plan.size)] {
    expect woken.refuse_shark(move, sea.next_in_spiral(start.seal, at + 1)) is none
    match move {
      :swim(to) => woken.shark = to
      :lunge if at + 1 < length => return 0.0
      :lunge => woken.has_lunge = false
    }
  }

  arbitrary_worth(seed, woken)
}

test "neither side can beat the other's mix" (seed: u16) {
  var rng = random.new(seed)
  seal = Cell { column: rng.below(7), depth: rng.between(2, 7) }
  shark = Cell { column: rng.below(7), depth: rng.between(1, 7) }
  start = diving("{seal}", "{shark}", air: rng.between(seal.depth + 1, 16), dives: 1)
  duel = solved(start, woken => arbitrary_worth(seed, woken))

  expect is_near(worst_for_seal(start, seed, duel.length_mix, 1, shark), duel.value)
  for length in 1..=duel.length_mix.size {
    outcomes = duel.plans.map(plan => outcome(start, seed, plan, length))
    expect average(outcomes, duel.plan_mix) < duel.value + 1e-6
  }
}

// Real payoffs have many near ties, which is where rounding could lead the simplex method astray.
fn expect_both_mixes_hold(values: Values, start: Position) {
  duel = values.nap_duel(start) else return
  stakes = List.filled_by(
    duel.length_mix.size,
    at => Stakes.new(start, at + 1, it => values.seal_to_move(it)),
  )
  expect (duel.length_mix.sum() - 1.0).abs() < 1e-6 and (duel.plan_mix.sum() - 1.0).abs() < 1e-6

  answer = best_plan(start, stakes, duel.length_mix)
  expect average(payoffs_of(answer, stakes), duel.length_mix) > duel.value - 1e-6
  payoffs = duel.plans.map(plan => payoffs_of(plan, stakes))
  for at in 0..stakes.size {
    expect average(payoffs.map(paid => paid[at]), duel.plan_mix) < duel.value + 1e-6
  }
}

test "both mixes hold in every nap of a real game" {
  set_time_limit(120s)
  dives = 3
  values = Values.new(dives)
  first = Position.before_first_dive(dives)
  for seal in sea.underwater_cells.filter(it => it.column == 3) {
    for shark in sea.underwater_cells {
      for air in seal.depth..=position.full_air - seal.depth {
        for dive in 1..=dives {
          for rest in 0..first.rest_goal() {
            expect_both_mixes_hold(values, Position { ..first, dive, rest, air, seal, shark })
          }
        }
      }
    }
  }
}
