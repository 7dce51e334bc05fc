import ./cells { cell }
import ./game { Event, Game }

// The seal swims straight down and naps. Returns the shark's moves during the nap, and how it
// ended.
fn hunt_nap(values: Values, seed: Int, depth: Int, length: sea.NapLength) -> (Plan, Event) {
  var referee = Game.new(1), shark = Shark.new(random.new(seed))
  _ = referee.start_dive(seed % 7)
  for row in 1..=depth {
    _ = referee.move_seal(:swim(cell("D{row}")))
    _ = referee.move_shark(shark.choose(values, referee.scene))
  }

  var moves = Plan(), event = referee.move_seal(:nap(length)).event
  while referee.scene.phase is :asleep(_) {
    move = shark.choose(values, referee.scene)
    moves.push(move)
    event = referee.move_shark(move).event
  }

  (moves, event)
}

test "the shark moves the same way whatever length the seal chose, even one that drowns it" {
  values = Values.new(1)
  for seed in 0..70 {
    for depth in 2..=7 {
      (longest, _) = hunt_nap(values, seed, depth, 5)
      for length in 1..5 {
        expect hunt_nap(values, seed, depth, length).0 == longest.first_items(length)
      }
    }
  }
}

test "the shark sometimes lunges at a feint, and sometimes holds back" {
  values = Values.new(1)
  events = List.filled_by(70, seed => hunt_nap(values, seed, 2, 1).1)
  expect events.has(:dodged) and events.has(:woke)
}

test "a seal that just takes the nap it needs wins no more often than a perfect one" {
  values = Values.new(1)
  for depth in 2..=5 {
    escapes =
      List.filled_by(700, seed => hunt_nap(values, seed, depth, 4).1).count(it => it is not :caught)

    // The value is 59%, and three standard deviations are 39 games.
    expect escapes < 413 + 39
  }
}
