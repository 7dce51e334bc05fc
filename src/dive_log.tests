import random { Rng }
import ./game { Game }
import ./helpers { cell, listed_naps }
import ./position { SealMove, SharkMove }

test "the log charts each dive's depth, rest and close calls" {
  var referee = Game.new(2)
  history = [
    referee.start_dive(6),
    referee.move_seal(:swim(cell("D1"))),
    referee.move_shark(:swim(cell("G3"))),
    referee.move_seal(:swim(cell("D2"))),
    referee.move_shark(:swim(cell("G3"))),
    referee.move_seal(:nap(2)),
    referee.move_shark(:swim(cell("G3"))),
    referee.move_shark(:lunge),
    referee.move_seal(:nap(3)),
    referee.move_shark(:swim(cell("G3"))),
    referee.move_shark(:swim(cell("G3"))),
    referee.move_shark(:swim(cell("G3"))),
    referee.move_seal(:climb),
    referee.start_dive(2),
    referee.move_seal(:swim(cell("B1"))),
    referee.move_shark(:swim(cell("C3"))),
    referee.move_seal(:swim(cell("B2"))),
    referee.move_shark(:swim(cell("C3"))),
    referee.move_seal(:nap(4)),
    referee.move_shark(:lunge),
  ]

  expect draw(history) == """
    Log of dive 1: down to 4, +3 rest, 2 close calls
        depth 0 | o  ~  ~  ~  ~  ~  ~  ~  ~  ~  ~  ^
              1 |    o                          ^
              2 |       o  z                 ^
              3 |             z  z        ^
              4 |                   z  z
           rest |             1        3
    close calls |             *!
    Nap 1 from D2: 2 turns, +1 rest, dodged a lunge.
    Nap 2 from F3: 3 turns, +2 rest.

    Log of dive 2: down to 3, +0 rest, 0 close calls
        depth 0 | o  ~  ~  ~  ~
              1 |    o
              2 |       o  z
              3 |             X
           rest |
    close calls |
    Nap 1 from B2: 4 turns, caught on turn 2.

    {key}
    """
}

// The referee may refuse this move, and it may drown the seal.
fn any_seal_move(referee: Game, edit rng: Rng) -> SealMove {
  seal = referee.scene.position.seal
  match rng.below(8) {
    0 => :climb
    1..=3 => :swim(seal.shifted(rng.between(-1, 1), rng.between(0, 1)) else seal)
    else => :nap(rng.between(1, 5))
  }
}

fn any_shark_move(referee: Game, edit rng: Rng) -> SharkMove {
  if referee.scene.can_lunge() and rng.chance(0.3) { return :lunge }
  :swim(referee.scene.position.shark)
}

// The number in each "+4 rest".
fn gains(text: Str) -> List<Int> {
  text.words().filter_map(word => (try word.strip_prefix("+")).to_int())
}

// Plays a nap out, and returns its line as worked out from the moves, without the turns' events.
fn sleep_through(
  edit referee: Game,
  edit history: List<Turn>,
  length: NapLength,
  edit rng: Rng,
) -> Text {
  before = referee.scene.position
  opening = "from {before.seal}: {length} {if length == 1 { "turn" } else { "turns" }}"
  lists = listed_naps(draw(history))
  history.push(referee.move_seal(:nap(length)))

  var has_lunged = false
  while referee.scene.phase is :asleep(_) {
    expect listed_naps(draw(history)) == lists
    move = any_shark_move(referee, edit rng)
    has_lunged = move is :lunge
    history.push(referee.move_shark(move))
  }

  now = referee.scene.position
  if referee.scene.phase is :over(:caught) {
    return "{opening}, caught on turn {(now.shark.column - before.seal.column).floor_mod(7)}."
  }

  "{opening}, +{now.rest - before.rest} rest{if has_lunged { ", dodged a lunge" } else { "" }}."
}

test "in random games, each nap is listed once it ends, and the rest adds up to the heading's" {
  set_time_limit(120s)
  var rng = random.new(1), endings = Set<game.Ending>()
  for _ in 0..500 {
    var referee = Game.new(rng.between(1, 5)), history = List<Turn>(), model = List<List<Text>>()
    while referee.scene.phase is not :over(_) {
      if referee.scene.phase is :breathing {
        history.push(referee.start_dive(rng.below(7)))
        model.push([])
      } else if referee.scene.phase is :shark_turn {
        history.push(referee.move_shark(:swim(referee.scene.position.shark)))
      } else {
        move = any_seal_move(referee, edit rng)
        if referee.scene.position.refuse_seal(move) is not none { continue }
        if move is :nap(length) {
          summary = sleep_through(edit referee, edit history, length, edit rng)
          edit naps = model[model.size - 1]
          naps.push("Nap {naps.size + 1} {summary}")
        } else {
          history.push(referee.move_seal(move))
        }
      }
    }

    log = draw(history)
    expect listed_naps(log) == model
    expect listed_naps(log).map(naps => gains(naps.join(" ")).sum())
      == log.lines().filter(line => line.starts_with("Log of dive")).flat_map(line => gains(line))
    if referee.scene.phase is :over(ending) { endings.add(ending) }
  }

  expect endings.size == 4
}
