import ./helpers { cell }

fn Game.let_shark_wait(edit self) -> Event { @move_shark(:swim(@scene.position.shark)).event }

// The seal swims straight down column D, while the shark waits at depth 3.
fn descended(depth: Int, shark_column: Column, dives: DiveCount = 1) -> Game {
  var game = Game.new(dives)
  _ = game.start_dive(shark_column)
  for row in 1..=depth {
    _ = game.move_seal(:swim(cell("D{row}")))
    expect game.let_shark_wait() == :stalked
  }

  game
}

test "a nap follows the spiral for exactly its length" {
  length = each(1..=5)
  var game = descended(2, 0)
  _ = game.move_seal(:nap(length))
  var path: List<Text> = []
  while game.scene.phase is :asleep(_) {
    path.push("{game.scene.position.seal}")
    _ = game.let_shark_wait()
  }

  spiral: List<Text> = ["E2", "F3", "G3", "A4", "B4"]
  expect path == spiral[..length]
  expect game.scene.phase == :seal_turn
  expect game.scene.position.air == 14 - length
  expect game.scene.position.rest == [0, 1, 2, 4, 6][length - 1]
}

test "a lunge catches a seal that sleeps on, and tells how long its nap was to be" {
  length = each(2..=5)
  var game = descended(2, 0)
  _ = game.move_seal(:nap(length))
  expect game.move_shark(:lunge).event == :caught(length)
  expect game.scene.phase == :over(:caught) and game.scene.position.rest == 0
}

test "a lunge misses a seal that wakes, and spends the shark until the next dive" {
  var game = descended(2, 0, dives: 2)
  _ = game.move_seal(:nap(1))
  expect game.move_shark(:lunge).event == :dodged
  expect game.scene.position.shark == cell("F3") and game.scene.position.seal == cell("E2")

  _ = game.move_seal(:nap(2))
  expect game.move_shark(:lunge) fails :shark_is_spent
  expect [game.let_shark_wait(), game.let_shark_wait()] == [Event.slept_on, :woke]

  _ = game.move_seal(:climb)
  after = game.start_dive(5).after.position
  expect after.has_lunge and after.air == 16 and after.rest == 1 and after.shark == cell("F3")
}

test "there is nothing to lunge at on the last turn of the longest nap" {
  var game = descended(2, 2)
  _ = game.move_seal(:nap(5))
  for _ in 0..4 { _ = game.let_shark_wait() }
  expect game.move_shark(:lunge) fails :no_target
}

test "sleeping within the shark's reach is noticed" {
  var game = descended(2, 2)
  _ = game.move_seal(:nap(5))
  expect List.filled_by(5, _ => game.let_shark_wait())
    == [Event.slept_near, :slept_near, :slept_on, :slept_near, :woke]
}

test "the seal wins on surfacing with enough rest, and loses when its dives run out" {
  (length, ending) = each((4, Ending.rested), (3, Ending.sleepless))
  var game = descended(2, 0)
  _ = game.move_seal(:nap(length))
  for _ in 0..length { _ = game.let_shark_wait() }
  expect game.scene.phase == :seal_turn
  expect game.move_seal(:climb).after.phase == :over(ending)
}

test "a nap that leaves too little air runs its course, and then the seal drowns" {
  (length, phase) = each((3, Phase.seal_turn), (4, Phase.over(:drowned)))
  var game = descended(6, 0)
  _ = game.move_seal(:nap(length))
  for _ in 1..length { expect game.let_shark_wait() == :slept_on }
  expect game.let_shark_wait() == :woke
  expect game.scene.phase == phase
}

test "a seal that lingers too long drowns" {
  var game = descended(7, 0)
  for _ in 0..2 {
    _ = game.move_seal(:swim(cell("D7")))
    _ = game.let_shark_wait()
  }

  expect game.move_seal(:swim(cell("D7"))).after.phase == :over(:drowned)
}
