import ./cells { cell }
import ./game { Game }

test "the log charts each dive's depth, rest and close calls" {
  var referee = Game.new(2)
  history = [
    referee.start_dive(6),
    referee.move_seal(:swim(cell("D1"))),
    referee.move_shark(:swim(cell("G3"))),
    referee.move_seal(:swim(cell("D2"))),
    referee.move_shark(:swim(cell("G3"))),
    referee.move_seal(:nap(2)),
    referee.move_shark(:swim(cell("G3"))),
    referee.move_shark(:lunge),
    referee.move_seal(:nap(3)),
    referee.move_shark(:swim(cell("G3"))),
    referee.move_shark(:swim(cell("G3"))),
    referee.move_shark(:swim(cell("G3"))),
    referee.move_seal(:climb),
    referee.start_dive(2),
    referee.move_seal(:swim(cell("B1"))),
    referee.move_shark(:swim(cell("C3"))),
    referee.move_seal(:swim(cell("B2"))),
    referee.move_shark(:swim(cell("C3"))),
    referee.move_seal(:nap(4)),
    referee.move_shark(:lunge),
  ]

  expect draw(history) == """
    Log of dive 1: down to 4, +3 rest, 2 close calls
        depth 0 | o  ~  ~  ~  ~  ~  ~  ~  ~  ~  ~  ^
              1 |    o                          ^
              2 |       o  z                 ^
              3 |             z  z        ^
              4 |                   z  z
           rest |             1        3
    close calls |             *!
    Nap 1 from D2: 2 turns, +1 rest, dodged a lunge.
    Nap 2 from F3: 3 turns, +2 rest.

    Log of dive 2: down to 3, +0 rest, 0 close calls
        depth 0 | o  ~  ~  ~  ~
              1 |    o
              2 |       o  z
              3 |             X
           rest |
    close calls |
    Nap 1 from B2: 4 turns, caught on turn 2.

    {key}
    """
}
