// The computer's shark. It is only ever given a Scene, which doesn't say when the seal will wake.
import random { Rng }
import ./duel { Plan }
import ./game { Nap, Scene }
import ./level { Level }
import ./position { Position, SharkMove }
import ./sea { Cell }
import ./values { Values, are_tied }

// The shark has random numbers of its own. If it drew from the seal's, then what it drew could
// depend on what the seal had chosen.
pub type Shark { pub readonly rng: Rng, plan: Plan = [] }

pub fn Shark.new(take rng: Rng) -> Shark { Shark { rng } }

// This has to be asked on every turn of a nap, since a perfect shark picks its plan on the first.
pub fn Shark.choose(edit self, level: Level, values: Values, scene: Scene) -> SharkMove {
  now = scene.position
  if not now.has_lunge { return :swim(now.shark) }

  match level {
    :easy => easy_move(scene, edit @rng)
    :normal => normal_move(scene, edit @rng)
    :perfect => @perfect_move(values, scene)
  }
}

// ---- Easy and normal, which follow habits ----

// An easy shark chases the seal.
fn easy_move(scene: Scene, edit rng: Rng) -> SharkMove {
  if scene.can_lunge() and rng.below(6) == 0 { return :lunge }
  :swim(stroke_toward(scene.position.shark, scene.position.seal))
}

// A normal shark heads the seal off.
fn normal_move(scene: Scene, edit rng: Rng) -> SharkMove {
  now = scene.position
  :asleep(nap) = scene.phase else return :swim(stroke_toward(now.shark, sea.spiral(now.seal, 1)))

  // Each turn of sleep after the first adds a quarter to the odds of a lunge.
  if scene.can_lunge() and rng.below(4) < nap.slept - 1 { return :lunge }
  :swim(stroke_toward(now.shark, scene.target() else now.seal))
}

// An easy or a normal shark breaks its ties in this order: wait, down, right, left and up. A
// perfect one follows `position.shark_strokes`, which has left before right.
const strokes_by_habit = [(0, 0), (0, 1), (1, 0), (-1, 0), (0, -1)]

fn stroke_toward(shark: Cell, aim: Cell) -> Cell {
  strokes_by_habit
      .filter_map(((right, down)) => shark.shifted(right, down))
      .min_by(to => sea.distance(to, aim))
    else panic("the shark can always wait")
}

// ---- Perfect, which follows the values ----

fn Shark.perfect_move(edit self, values: Values, scene: Scene) -> SharkMove {
  now = scene.position
  :asleep(nap) = scene.phase else return :swim(perfect_stroke(values, now))

  if nap.slept == 1 { @plan = pick_plan(values, nap, edit @rng) }

  // A seal that outsleeps the plan is going to drown, so there's nothing to save the lunge for.
  @plan.get(nap.slept - 1) else if scene.can_lunge() { :lunge } else { :swim(now.shark) }
}

fn pick_plan(values: Values, nap: Nap, edit rng: Rng) -> Plan {
  duel = values.nap_duel(nap.start) else return []
  duel.plans[rng.weighted(duel.plan_mix) else panic("a mix adds up to 1")]
}

// The best cell to swim to while the seal is awake. Of equally good ones, it's the nearest to the
// seal, and then the first in `position.shark_strokes`.
pub fn perfect_stroke(values: Values, now: Position) -> Cell {
  best = values.shark_to_move(now)
  position.shark_strokes
      .filter_map(((right, down)) => now.shark.shifted(right, down))
      .filter(shark => are_tied(values.seal_to_move(Position { ..now, shark }), best))
      .min_by(shark => sea.distance(shark, now.seal))
    else panic("a position's value comes from one of its moves")
}
