import ./cells { cell }
import ./position { Position }

// The seal needs one more rest, and has the air for one feint before a nap of two turns.
fn last_chance() -> Position {
  Position {
    ..Position.before_first_dive(1),
    dive: 1,
    rest: 3,
    air: 6,
    seal: cell("A2"),
    shark: cell("C3"),
  }
}

test "a hint gives the odds of a guessing game to either side" {
  values = Values.new(1)
  start = last_chance()
  expect advise(values, Scene { position: start, phase: :seal_turn })
    == "The seal's chance is 50%. The computer would nap 1 (50%) or nap 2 (50%)."
  expect advise(values, Scene {
    position: start.after_drift(1),
    phase: :asleep(Nap { start, slept: 1 }),
  }) == "A perfect seal would sleep on 50% of the time."
}

test "a hint names the best move when there is just one" {
  values = Values.new(1)
  expect advise(values, Scene {
    position: Position { ..last_chance(), has_lunge: false },
    phase: :seal_turn,
  }) == "The seal's chance is 100%. The computer would nap 2."

  expect advise(values, Scene {
    position: Position { ..last_chance(), air: 5 },
    phase: :shark_turn,
  }) == "The shark's chance is 100%. The computer would swim to B3."
}
