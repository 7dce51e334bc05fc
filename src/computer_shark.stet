// The computer's shark. It is only ever given a Scene, which doesn't say when the seal will wake.
import random { Rng }
import ./duel { Plan }
import ./game { Nap, Scene }
import ./position { Position, SharkMove }
import ./sea { Cell }
import ./values { Values, are_tied }

// The shark has random numbers of its own. If it drew from the seal's, then what it drew could
// depend on what the seal had chosen.
pub type Shark { pub readonly rng: Rng, plan: Plan = [] }

pub fn Shark.new(take rng: Rng) -> Shark { Shark { rng } }

// This has to be asked on every turn of a nap, since it picks its plan on the first.
pub fn Shark.choose(edit self, values: Values, scene: Scene) -> SharkMove {
  now = scene.position
  if not now.has_lunge { return :swim(now.shark) }
  :asleep(nap) = scene.phase else return :swim(stalk(values, now))

  if nap.slept == 1 { @plan = pick_plan(values, nap, edit @rng) }

  // A seal that outsleeps the plan is going to drown, so there's nothing to save the lunge for.
  @plan.get(nap.slept - 1) else if scene.can_lunge() { :lunge } else { :swim(now.shark) }
}

fn pick_plan(values: Values, nap: Nap, edit rng: Rng) -> Plan {
  duel = values.nap_duel(nap.start) else return []
  duel.plans[rng.weighted(duel.plan_mix) else panic("a mix adds up to 1")]
}

// The best cell to swim to while the seal is awake. Of equally good ones, it's the nearest to the
// seal.
pub fn stalk(values: Values, now: Position) -> Cell {
  best = values.shark_to_move(now)
  position.shark_strokes
      .filter_map(((right, down)) => now.shark.shifted(right, down))
      .filter(shark => are_tied(values.seal_to_move(Position { ..now, shark }), best))
      .min_by(shark => sea.distance(shark, now.seal))
    else panic("a position's value comes from one of its moves")
}
