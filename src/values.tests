import ./helpers { diving }

fn percent(chance: F64) -> Text { (chance * 100.0).to_fixed(0) }

test "the ends of a dive have the values that can be worked out by hand" {
  values = Values.new(1)

  // It is rested, and only has to climb.
  expect percent(values.seal_to_move(diving("A4", "B4", air: 4, dives: 1, rest: 4))) == "100"

  // It needs one more rest. That takes two turns and sinks it a row, for three air in all.
  expect percent(values.seal_to_move(diving("A4", "F1", air: 6, dives: 1, rest: 3))) == "0"
  expect percent(values.seal_to_move(diving("A4", "F1", air: 7, dives: 1, rest: 3))) == "100"

  // With the shark close by and no air for a feint, the shark knows when to lunge.
  expect percent(values.seal_to_move(diving("A2", "C3", air: 5, dives: 1, rest: 3))) == "0"
  spent = Position { ..diving("A2", "C3", air: 5, dives: 1, rest: 3), has_lunge: false }
  expect percent(values.seal_to_move(spent)) == "100"

  // With air for one feint the shark has two naps to choose from, and with air for two, three.
  expect percent(values.seal_to_move(diving("A2", "C3", air: 6, dives: 1, rest: 3))) == "50"
  expect percent(values.seal_to_move(diving("A2", "D3", air: 7, dives: 1, rest: 3))) == "67"
}

test "more rest or more air never hurts the seal, and nor does a spent shark" {
  values = Values.new(1)
  for seal in sea.underwater_cells.filter(it => it.column == 2) {
    for shark in sea.underwater_cells {
      for air in seal.depth..position.full_air - seal.depth {
        for rest in 0..4 {
          now = diving("{seal}", "{shark}", air, dives: 1, rest: rest)
          least = values.seal_to_move(now) - 1e-6
          expect values.seal_to_move(Position { ..now, rest: rest + 1 }) > least
          expect values.seal_to_move(Position { ..now, air: air + 1 }) > least
          expect values.seal_to_move(Position { ..now, has_lunge: false }) > least
        }
      }
    }
  }
}

test "short games are close to fair" {
  (dives, expected) = each((1, "59"), (2, "53"), (3, "46"))
  expect percent(Values.new(dives).surfaced(Position.before_first_dive(dives))) == expected
}
