import ./cells { cell }
import ./computer_shark { Shark }
import ./game { Ending, Game }
import ./sea

type Hunter = perfect | aimless | eager

// An eager shark lunges whenever it can, and otherwise heads for the seal.
fn hunt(
  hunter: Hunter,
  edit shark: Shark,
  values: Values,
  scene: game.Scene,
  edit rng: Rng,
) -> position.SharkMove {
  if hunter is :perfect { return shark.choose(values, scene) }
  if scene.can_lunge() and (hunter is :eager or rng.chance(0.5)) { return :lunge }

  var cells =
    sea.underwater_cells.filter(to => scene.position.refuse_shark(:swim(to), none) is none)
  rng.shuffle(edit cells)
  if hunter is :eager { cells.sort_by(to => sea.distance(to, scene.position.seal)) }
  :swim(cells[0])
}

fn play(values: Values, dives: position.DiveCount, hunter: Hunter, seed: Int) -> Ending {
  var referee = Game.new(dives)
  var rng = random.stream(seed, 0)
  var shark = Shark.new(random.stream(seed, 1))
  loop {
    scene = referee.scene
    _ = match scene.phase {
      :over(ending) => return ending
      :breathing => referee.start_dive(rng.below(7))
      :seal_turn => referee.move_seal(choose(values, scene.position, edit rng))
      :shark_turn | :asleep(_) =>
        referee.move_shark(hunt(hunter, edit shark, values, scene, edit rng))
    }
  }
}

test "the seal never drowns, and wins as often as its values say, or more against a weaker shark" {
  values = Values.new(2)
  for hunter in Hunter.all {
    endings = List.filled_by(2000, seed => play(values, 2, hunter, seed))
    expect not endings.has(:drowned)

    // The value is 53%, and three standard deviations are 67 games.
    wins = endings.count(ending => ending is :rested)
    expect wins > 1060 - 67
    if hunter is :perfect { expect wins < 1060 + 67 }
  }
}

test "the seal climbs when it is rested or has no hope, and sleeps when the shark is spent" {
  values = Values.new(1)
  now = Position { ..Position.before_first_dive(1), dive: 1, seal: cell("C3"), air: 9 }
  expect strategy(values, Position { ..now, rest: 4 }) == :play(:climb)
  expect strategy(values, Position { ..now, air: 7 }) == :play(:climb)
  expect strategy(values, Position { ..now, has_lunge: false }) == :play(:nap(4))
}

// A dive gives 8 rest at most, so a seal that climbs with 3 of its 12 has already lost.
test "the seal takes the nap that it needs, even if its last dive will be just as desperate" {
  now = Position {
    ..Position.before_first_dive(3),
    dive: 2,
    rest: 3,
    air: 5,
    seal: cell("A2"),
    shark: cell("A4"),
  }

  var rng = random.new(1)
  expect choose(Values.new(3), now, edit rng) == :nap(2)
}
