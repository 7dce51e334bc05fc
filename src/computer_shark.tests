import ./cells { cell }
import ./game { Event, Game }
import ./positions { every_position }

// The seal swims straight down and naps. Returns the shark's moves during the nap, and how it
// ended.
fn hunt_nap(values: Values, seed: Int, depth: Int, length: sea.NapLength) -> (Plan, Event) {
  var referee = Game.new(1), shark = Shark.new(random.new(seed))
  _ = referee.start_dive(seed % 7)
  for row in 1..=depth {
    _ = referee.move_seal(:swim(cell("D{row}")))
    _ = referee.move_shark(shark.choose(values, referee.scene))
  }

  var moves = Plan(), event = referee.move_seal(:nap(length)).event
  while referee.scene.phase is :asleep(_) {
    move = shark.choose(values, referee.scene)
    moves.push(move)
    event = referee.move_shark(move).event
  }

  (moves, event)
}

test "the shark moves the same way whatever length the seal chose, even one that drowns it" {
  values = Values.new(1)
  for seed in 0..70 {
    for depth in 2..=7 {
      (longest, _) = hunt_nap(values, seed, depth, 5)
      for length in 1..5 {
        expect hunt_nap(values, seed, depth, length).0 == longest.first_items(length)
      }
    }
  }
}

test "the shark sometimes lunges at a feint, and sometimes holds back" {
  values = Values.new(1)
  events = List.filled_by(70, seed => hunt_nap(values, seed, 2, 1).1)
  expect events.has(:dodged) and events.has(:woke)
}

test "a seal that just takes the nap it needs wins no more often than a perfect one" {
  values = Values.new(1)
  for depth in 2..=5 {
    escapes =
      List.filled_by(700, seed => hunt_nap(values, seed, depth, 4).1).count(it => it is not :caught)

    // The value is 59%, and three standard deviations are 39 games.
    expect escapes < 413 + 39
  }
}

// The shark follows this plan against the longest nap that a person could insist on.
fn expect_plan_is_allowed(values: Values, start: Position, plan: Plan) {
  var shark = Shark.new(random.new(0)), cell = start.shark
  for slept in 1..=min(sea.longest_nap, start.air) {
    now = Position { ..start.after_drift(slept), shark: cell }
    scene = Scene { position: now, phase: :asleep(Nap { start, slept }) }

    // On the first turn, `choose` would draw a plan of its own.
    shark.plan = plan
    move = if slept == 1 and plan.first() is some(first) {
      first
    } else {
      shark.choose(values, scene)
    }

    expect now.refuse_shark(move, scene.target()) is none
    :swim(to) = move else return
    cell = to
  }
}

test "the shark's moves are allowed in any position, whichever plan it draws" {
  set_time_limit(120s)
  dives = each(1..=position.most_dives)
  values = Values.new(dives)
  for now in every_position(dives) {
    if not now.has_lunge or now.seal.depth == 0 { continue }
    expect now.refuse_shark(:swim(stalk(values, now)), none) is none

    if now.seal.depth < position.shallowest_nap { continue }
    if values.nap_duel(now) is some(duel) {
      expect (duel.plan_mix.sum() - 1.0).abs() < 1e-6
      for plan in duel.plans { expect_plan_is_allowed(values, now, plan) }
    } else {
      expect_plan_is_allowed(values, now, [])
    }
  }
}
