import ./helpers { cell, diving }

test "the seal swims one cell in any direction, under water" {
  position = diving("A1", "D3", air: 10, dives: 3)
  expect position.refuse_seal(:swim(cell(each("G1", "A1", "B1", "G2", "A2", "B2")))) is none
  expect position.refuse_seal(:swim(cell("C1"))) == :too_far_for_seal
  expect position.refuse_seal(:swim(cell("A3"))) == :too_far_for_seal
  expect position.refuse_seal(:swim(cell("A0"))) == :not_under_water
}

test "a nap needs deep enough water, and a breath for each turn" {
  expect diving("A1", "D3", air: 10, dives: 3).refuse_seal(:nap(1)) == :too_shallow
  expect diving("A2", "D3", air: 4, dives: 3).refuse_seal(:nap(4)) is none
  expect diving("A2", "D3", air: 4, dives: 3).refuse_seal(:nap(5)) == :out_of_breath
}

test "the seal can't climb from the surface" {
  expect diving("A0", "D3", air: 10, dives: 3).refuse_seal(:climb) == :not_diving
}

test "the shark swims one cell, but not diagonally" {
  position = diving("D4", "A1", air: 10, dives: 3)
  expect position.refuse_shark(:swim(cell(each("G1", "A1", "B1", "A2"))), none) is none
  expect position.refuse_shark(:swim(cell("B2")), none) == :too_far_for_shark
  expect position.refuse_shark(:swim(cell("A0")), none) == :not_under_water
}

test "a lunge needs a sleeper within reach" {
  position = diving("B4", "A4", air: 10, dives: 3)
  expect position.refuse_shark(:lunge, cell("C4")) is none
  expect position.refuse_shark(:lunge, cell("C5")) == :out_of_reach
  expect position.refuse_shark(:lunge, none) == :no_target
}

test "a shark that has lunged can only wait" {
  position = Position { ..diving("B4", "A4", air: 10, dives: 3), has_lunge: false }
  expect position.refuse_shark(:swim(cell("A4")), none) is none
  expect position.refuse_shark(:swim(cell("A5")), none) == :shark_is_spent
  expect position.refuse_shark(:lunge, cell("C4")) == :shark_is_spent
}

test "a nap costs air for its turns, and more for the longer climb" {
  position = diving("A3", "D3", air: 10, dives: 3)
  expect position.after_nap(4) == diving("E5", "D3", air: 6, dives: 3, rest: 4)
  expect position.spare_air() == 7 and position.spare_air_after_nap(4) == 1
}

// Tries every way that the shark could swim before it lunges.
fn can_catch(start: Position, length: NapLength, slept: NapLength, shark: Cell) -> Bool {
  if slept == length { return false }
  now = Position { ..start, shark }
  now.refuse_shark(:lunge, sea.spiral(start.seal, slept + 1)) is none
    or sea.underwater_cells.any(
      to => now.refuse_shark(:swim(to), none) is none and can_catch(start, length, slept + 1, to)
    )
}

test "a nap is risky exactly when the shark has some way to catch it" {
  has_lunge = each(true, false)
  for depth in 2..=7 {
    for shark in sea.underwater_cells {
      start = Position { ..diving("F{depth}", "{shark}", air: 10, dives: 3), has_lunge }
      for length in 1..=5 {
        expect start.can_be_caught_napping(length) == can_catch(start, length, 1, shark)
      }
    }
  }
}
