import ./cells { cell }
import ./computer_shark { Shark }
import ./game { Ending, Game }
import ./positions { every_position }
import ./sea

type Hunter = perfect | aimless | eager

// An eager shark lunges whenever it can, and otherwise heads for the seal.
fn hunt(
  hunter: Hunter,
  edit shark: Shark,
  values: Values,
  scene: game.Scene,
  edit rng: Rng,
) -> position.SharkMove {
  if hunter is :perfect { return shark.choose(values, scene) }
  if scene.can_lunge() and (hunter is :eager or rng.chance(0.5)) { return :lunge }

  var cells =
    sea.underwater_cells.filter(to => scene.position.refuse_shark(:swim(to), none) is none)
  rng.shuffle(edit cells)
  if hunter is :eager { cells.sort_by(to => sea.distance(to, scene.position.seal)) }
  :swim(cells[0])
}

fn play(values: Values, dives: position.DiveCount, hunter: Hunter, seed: Int) -> Ending {
  var referee = Game.new(dives)
  var rng = random.stream(seed, 0)
  var shark = Shark.new(random.stream(seed, 1))
  loop {
    scene = referee.scene
    _ = match scene.phase {
      :over(ending) => return ending
      :breathing => referee.start_dive(rng.below(7))
      :seal_turn => referee.move_seal(choose(values, scene.position, edit rng))
      :shark_turn | :asleep(_) =>
        referee.move_shark(hunt(hunter, edit shark, values, scene, edit rng))
    }
  }
}

test "the seal never drowns, and wins as often as its values say, or more against a weaker shark" {
  values = Values.new(2)
  for hunter in Hunter.all {
    endings = List.filled_by(2000, seed => play(values, 2, hunter, seed))
    expect not endings.has(:drowned)

    // The value is 53%, and three standard deviations are 67 games.
    wins = endings.count(ending => ending is :rested)
    expect wins > 1060 - 67
    if hunter is :perfect { expect wins < 1060 + 67 }
  }
}

test "the seal climbs when it is rested or has no hope, and sleeps when the shark is spent" {
  values = Values.new(1)
  now = Position { ..Position.before_first_dive(1), dive: 1, seal: cell("C3"), air: 9 }
  expect strategy(values, Position { ..now, rest: 4 }) == :play(:climb)
  expect strategy(values, Position { ..now, air: 7 }) == :play(:climb)
  expect strategy(values, Position { ..now, has_lunge: false }) == :play(:nap(4))
}

// A dive gives 8 rest at most, so a seal that climbs with 3 of its 12 has already lost.
test "the seal takes the nap that it needs, even if its last dive will be just as desperate" {
  now = Position {
    ..Position.before_first_dive(3),
    dive: 2,
    rest: 3,
    air: 5,
    seal: cell("A2"),
    shark: cell("A4"),
  }

  var rng = random.new(1)
  expect choose(Values.new(3), now, edit rng) == :nap(2)
}

// The most rest that the seal could still get in this dive if the shark left it alone, found by
// trying every safe move. `known` keeps the answer for each depth and air.
fn most_rest(now: Position, edit known: Map<(Int, Int), Int>) -> Int {
  if known.get((now.seal.depth, now.air)) is some(rest) { return rest }

  var most = 0
  for to in now.safe_swims() { most = max(most, most_rest(now.after_swim(to), edit known)) }
  for length in 1..=now.longest_safe_nap() {
    most = max(most, position.rest_from(length) + most_rest(now.after_nap(length), edit known))
  }

  known[(now.seal.depth, now.air)] = most
  most
}

// Whether the seal could win from here against a shark that never lunged.
fn has_hope(now: Position, edit known: Map<(Int, Int), Int>) -> Bool {
  in_whole_dive = most_rest(Position.before_first_dive(1), edit known)
  has_surfaced = now.seal.depth == 0 and now.air < position.full_air
  in_this_dive = if has_surfaced { 0 } else { most_rest(now, edit known) }
  now.rest + in_this_dive + (now.dives - now.dive) * in_whole_dive >= now.rest_goal()
}

// Every move that the seal might make here, however rarely.
fn possible_moves(values: Values, now: Position) -> List<SealMove> {
  match strategy(values, now) {
    :play(move) => [move]
    :nap(mix) => {
      var naps = List<SealMove>()
      for at, odds in mix {
        if odds > 0.0 { naps.push(:nap(at + 1)) }
      }

      naps
    }
  }
}

test "the seal's moves are allowed, and never throw away its last hope, in any position" {
  set_time_limit(120s)
  dives = each(1..=position.most_dives)
  values = Values.new(dives)
  var known = Map<(Int, Int), Int>()
  for now in every_position(dives) {
    moves = possible_moves(values, now)
    expect moves.size > 0 and moves.all(move => now.refuse_seal(move) is none)

    if not has_hope(now, edit known) { continue }
    for move in moves {
      after = match move {
        :swim(to) => now.after_swim(to)
        :nap(length) => now.after_nap(length)
        :climb => now.after_climb()
      }

      expect has_hope(after, edit known)
    }
  }
}
