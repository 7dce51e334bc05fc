import ./game { Event, Game }
import ./helpers { cell, diving, every_position, napping }

// The seal swims straight down and naps. Returns the shark's moves during the nap, and how it
// ended.
fn hunt_nap(
  values: Values,
  seed: Int,
  depth: Int,
  length: sea.NapLength,
  level: Level = :perfect,
) -> (Plan, Event) {
  var referee = Game.new(1), shark = Shark.new(random.new(seed))
  _ = referee.start_dive(seed % 7)
  for row in 1..=depth {
    _ = referee.move_seal(:swim(cell("D{row}")))
    _ = referee.move_shark(shark.choose(level, values, referee.scene))
  }

  var moves = Plan(), event = referee.move_seal(:nap(length)).event
  while referee.scene.phase is :asleep(_) {
    move = shark.choose(level, values, referee.scene)
    moves.push(move)
    event = referee.move_shark(move).event
  }

  (moves, event)
}

test "the shark moves the same way whatever length the seal chose, even one that drowns it" {
  level = each(Level.all)
  values = Values.new(1)
  for seed in 0..70 {
    for depth in 2..=7 {
      (longest, _) = hunt_nap(values, seed, depth, 5, level)
      for length in 1..5 {
        expect hunt_nap(values, seed, depth, length, level).0 == longest.first_items(length)
      }
    }
  }
}

test "a perfect shark sometimes lunges at a feint, and sometimes holds back" {
  values = Values.new(1)
  events = List.filled_by(70, seed => hunt_nap(values, seed, 2, 1).1)
  expect events.has(:dodged) and events.has(:woke)
}

test "a seal that just takes the nap it needs wins no more often than a perfect one" {
  values = Values.new(1)
  for depth in 2..=5 {
    escapes = List
      .filled_by(700, seed => hunt_nap(values, seed, depth, 4).1)
      .count(it => it is not :caught(_))

    // The value is 59%, and three standard deviations are 39 games.
    expect escapes < 413 + 39
  }
}

// The shark follows this plan against the longest nap that a person could insist on.
fn expect_plan_is_allowed(values: Values, start: Position, plan: Plan) {
  var shark = Shark.new(random.new(0)), cell = start.shark
  for slept in 1..=min(sea.longest_nap, start.air) {
    var scene = napping(start, slept)
    scene.position.shark = cell

    // On the first turn, `choose` would draw a plan of its own.
    shark.plan = plan
    move = if slept == 1 and plan.first() is some(first) {
      first
    } else {
      shark.choose(:perfect, values, scene)
    }

    expect scene.position.refuse_shark(move, scene.target()) is none
    :swim(to) = move else return
    cell = to
  }
}

test "a perfect shark's moves are allowed in any position, whichever plan it draws" {
  set_time_limit(120s)
  dives = each(1..=position.most_dives)
  values = Values.new(dives)
  for now in every_position(dives) {
    if not now.has_lunge or now.seal.depth == 0 { continue }
    expect now.refuse_shark(:swim(perfect_stroke(values, now)), none) is none

    if now.seal.depth < position.shallowest_nap { continue }
    if values.nap_duel(now) is some(duel) {
      expect (duel.plan_mix.sum() - 1.0).abs() < 1e-6
      for plan in duel.plans { expect_plan_is_allowed(values, now, plan) }
    } else {
      expect_plan_is_allowed(values, now, [])
    }
  }
}

test "an easy shark lunges one time in six, and a normal one more often as the nap goes on" {
  (level, twelfths) = each((Level.easy, [2, 2, 2, 2, 0]), (Level.normal, [0, 3, 6, 9, 0]))
  values = Values.new(1)
  var shark = Shark.new(random.new(1))
  for at, share in twelfths {
    var scene = napping(diving("D2", "D2", air: 14, dives: 1), slept: at + 1)
    scene.position.shark = scene.position.seal
    moves = List.filled_by(12_000, _ => shark.choose(level, values, scene))

    // Four standard deviations are at most 220 lunges.
    margin = if share == 0 { 0 } else { 220 }
    expect (moves.count(move => move is :lunge) - 1000 * share).abs() <= margin
  }
}

// A slow model of the habits, which counts the way to the aim for itself.
fn habitual_stroke(level: Level, now: Position, slept: Int) -> Cell {
  leads = level is :normal and slept < 5
  aim_column = if leads { now.seal.column + 1 } else { now.seal.column }
  sinks = leads and slept is 1 | 3 and now.seal.depth < 7
  aim_depth = if sinks { now.seal.depth + 1 } else { now.seal.depth }

  Cell { column, depth } = now.shark
  (right, left) = ((column + 1) % 7, (column + 6) % 7)
  for way in 0..=9 {
    for (x, y) in [
      (column, depth),
      (column, depth + 1),
      (right, depth),
      (left, depth),
      (column, depth - 1),
    ] {
      across = min((x - aim_column).floor_mod(7), (aim_column - x).floor_mod(7))
      if 1 <= y <= 7 and across + (y - aim_depth).abs() == way {
        return Cell { column: x, depth: y }
      }
    }
  }

  panic("no two cells are farther apart")
}

test "easy and normal sharks follow their habits from any cell, and only wait once spent" {
  level = each(Level.easy, Level.normal)
  values = Values.new(1)
  var shark = Shark.new(random.new(1))
  for seal in sea.underwater_cells {
    for from in sea.underwater_cells {
      start = diving("{seal}", "{from}", air: 16 - seal.depth, dives: 1)
      for slept in 0..=5 {
        var scene = if slept == 0 {
          Scene { position: start, phase: :shark_turn }
        } else {
          napping(start, slept)
        }

        move = shark.choose(level, values, scene)
        expect scene.position.refuse_shark(move, scene.target()) is none
        expect move is :lunge or move == :swim(habitual_stroke(level, scene.position, slept))

        scene.position.has_lunge = false
        expect shark.choose(level, values, scene) == :swim(from)
      }
    }
  }
}
