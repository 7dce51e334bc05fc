import ./game { Game }
import ./helpers { cell }

test "a dive is told turn by turn, and leaves out a spent shark" {
  var referee = Game.new(1)
  turns = [
    referee.start_dive(6),
    referee.move_seal(:swim(cell("D1"))),
    referee.move_shark(:swim(cell("F3"))),
    referee.move_seal(:swim(cell("D2"))),
    referee.move_shark(:swim(cell("F3"))),
    referee.move_seal(:nap(2)),
    referee.move_shark(:swim(cell("G3"))),
    referee.move_shark(:lunge),
    referee.move_seal(:swim(cell("F3"))),
    referee.move_shark(:swim(cell("G3"))),
    referee.move_seal(:nap(1)),
    referee.move_shark(:swim(cell("G3"))),
    referee.move_seal(:climb),
  ]

  expect turns.filter_map(tell).join("\n") == """
    The seal takes a last breath at D0. The shark is cruising at G3.
    The seal swims to D1.
    The shark swims to F3.
    The seal swims to D2.
    The shark waits at F3.
    The seal falls asleep, and drifts to E2.
    The shark swims to G3. The seal sleeps on at F3, in reach of a lunge!
    The shark lunges at G3, and bites on water! It is spent for this dive.
    The seal woke just in time, after 2 turns, with +1 rest.
    The seal treads water.
    The seal falls asleep, and drifts to G3.
    The seal wakes after a one-turn feint.
    The seal climbs from G3, and surfaces with 7 air to spare.
    """

  expect conclude(:sleepless, referee.scene.position)
    == "The shark wins. The seal is out of dives, with only 1 of the 4 rest it needed."
}
