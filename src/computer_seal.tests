import ./board
import ./computer_shark { Shark }
import ./game { Ending, Game }
import ./helpers { diving, every_position }
import ./sea

type Hunter = perfect | aimless | eager

// An eager shark lunges whenever it can, and otherwise heads for the seal.
fn hunt(
  hunter: Hunter,
  edit shark: Shark,
  values: Values,
  scene: game.Scene,
  edit rng: Rng,
) -> position.SharkMove {
  if hunter is :perfect { return shark.choose(:perfect, values, scene) }
  if scene.can_lunge() and (hunter is :eager or rng.chance(0.5)) { return :lunge }

  var cells =
    sea.underwater_cells.filter(to => scene.position.refuse_shark(:swim(to), none) is none)
  rng.shuffle(edit cells)
  if hunter is :eager { cells.sort_by(to => sea.distance(to, scene.position.seal)) }
  :swim(cells[0])
}

fn play(values: Values, dives: position.DiveCount, hunter: Hunter, seed: Int) -> Ending {
  var referee = Game.new(dives)
  var rng = random.stream(seed, 0)
  var shark = Shark.new(random.stream(seed, 1))
  loop {
    scene = referee.scene
    _ = match scene.phase {
      :over(ending) => return ending
      :breathing => referee.start_dive(rng.below(7))
      :seal_turn => referee.move_seal(choose(:perfect, values, scene.position, edit rng))
      :shark_turn | :asleep(_) =>
        referee.move_shark(hunt(hunter, edit shark, values, scene, edit rng))
    }
  }
}

test "a perfect seal never drowns, and wins as its values say, or more against a weaker shark" {
  values = Values.new(2)
  for hunter in Hunter.all {
    endings = List.filled_by(2000, seed => play(values, 2, hunter, seed))
    expect not endings.has(:drowned)

    // The value is 53%, and three standard deviations are 67 games.
    wins = endings.count(ending => ending is :rested)
    expect wins > 1060 - 67
    if hunter is :perfect { expect wins < 1060 + 67 }
  }
}

test "a perfect seal climbs when it is rested or has no hope, and sleeps when the shark is spent" {
  values = Values.new(1)
  now = diving("C3", "A3", air: 9, dives: 1)
  expect perfect_strategy(values, Position { ..now, rest: 4 }) == :play(:climb)
  expect perfect_strategy(values, Position { ..now, air: 7 }) == :play(:climb)
  expect perfect_strategy(values, Position { ..now, has_lunge: false }) == :play(:nap(4))
}

// A dive gives 8 rest at most, so a seal that climbs with 3 of its 12 has already lost.
test "a perfect seal takes the nap that it needs, even if its last dive will be just as desperate" {
  now = diving("A2", "A4", air: 5, dives: 3, dive: 2, rest: 3)
  var rng = random.new(1)
  expect choose(:perfect, Values.new(3), now, edit rng) == :nap(2)
}

// The most rest that the seal could still get in this dive if the shark left it alone, found by
// trying every safe move. `known` keeps the answer for each depth and air.
fn most_rest(now: Position, edit known: Map<(Int, Int), Int>) -> Int {
  if known.get((now.seal.depth, now.air)) is some(rest) { return rest }

  var most = 0
  for to in now.safe_swims() { most = max(most, most_rest(now.after_swim(to), edit known)) }
  for length in 1..=now.longest_safe_nap() {
    most = max(most, position.rest_from(length) + most_rest(now.after_nap(length), edit known))
  }

  known[(now.seal.depth, now.air)] = most
  most
}

// Whether the seal could win from here against a shark that never lunged.
fn has_hope(now: Position, edit known: Map<(Int, Int), Int>) -> Bool {
  in_whole_dive = most_rest(Position.before_first_dive(1), edit known)
  has_surfaced = now.seal.depth == 0 and now.air < position.full_air
  in_this_dive = if has_surfaced { 0 } else { most_rest(now, edit known) }
  now.rest + in_this_dive + (now.dives - now.dive) * in_whole_dive >= now.rest_goal()
}

// Every move that a perfect seal might make here, however rarely.
fn perfect_moves(values: Values, now: Position) -> List<SealMove> {
  match perfect_strategy(values, now) {
    :play(move) => [move]
    :nap(mix) => {
      var naps = List<SealMove>()
      for at, odds in mix {
        if odds > 0.0 { naps.push(:nap(at + 1)) }
      }

      naps
    }
  }
}

test "a perfect seal's moves are allowed, and never throw away its last hope, in any position" {
  set_time_limit(120s)
  dives = each(1..=position.most_dives)
  values = Values.new(dives)
  var known = Map<(Int, Int), Int>()
  for now in every_position(dives) {
    moves = perfect_moves(values, now)
    expect moves.size > 0 and moves.all(move => now.refuse_seal(move) is none)

    if not has_hope(now, edit known) { continue }
    for move in moves {
      after = match move {
        :swim(to) => now.after_swim(to)
        :nap(length) => now.after_nap(length)
        :climb => now.after_climb()
      }

      expect has_hope(after, edit known)
    }
  }
}

// Expects each length of nap, from 1 to 5, so many times in 24.
fn expect_naps(level: Level, now: Position, shares: [Int]) {
  values = Values.new(1)
  var rng = random.new(1)
  moves = List.filled_by(24_000, _ => choose(level, values, now, edit rng))
  for at, share in shares {
    // Four standard deviations are at most 310 naps.
    margin = if share is 0 | 24 { 0 } else { 310 }
    expect (moves.count(move => move == :nap(at + 1)) - 1000 * share).abs() <= margin
  }
}

test "an easy seal draws evenly from the restful naps that it can afford, or climbs" {
  hunted = diving("D2", "E3", air: 14, dives: 1)
  expect_naps(:easy, hunted, [0, 6, 6, 6, 6])
  expect_naps(:easy, Position { ..hunted, has_lunge: false }, [0, 6, 6, 6, 6])
  expect_naps(:easy, diving("D3", "E3", air: 9, dives: 1), [0, 8, 8, 8, 0])
  expect_naps(:easy, diving("D6", "E3", air: 9, dives: 1), [0, 24, 0, 0, 0])

  var rng = random.new(1)
  expect choose(:easy, Values.new(1), diving("D6", "E3", air: 8, dives: 1), edit rng) == :climb
}

test "a normal seal takes the longest safe nap, and feints half of the time if there's none" {
  hunted = diving("D3", "E3", air: 13, dives: 1)
  expect_naps(:normal, hunted, [12, 3, 3, 3, 3])
  expect_naps(:normal, Position { ..hunted, air: 7 }, [12, 6, 6, 0, 0])
  expect_naps(:normal, Position { ..hunted, has_lunge: false }, [0, 0, 0, 0, 24])
}

// A slow model of the habits, which reads the outlook that a person would be shown.
fn habitual_moves(level: Level, now: Position) -> List<SealMove> {
  if now.rest >= 4 * now.dives { return [:climb] }

  depth = now.seal.depth
  if depth < 2 or (depth < 3 and level is :normal) {
    would_drown = now.air - 1 < depth + 1
    return if would_drown { [:climb] } else { [:swim(sea.Cell { ..now.seal, depth: depth + 1 })] }
  }

  menu = board.nap_menu(now)
  outlooks = menu.lines()[2].words().list()
  affordable = [2, 3, 4, 5].filter(length => outlooks[length] != "drown")
  if affordable.is_empty() { return [:climb] }

  naps = affordable.map(length => SealMove.nap(length))
  if level is :easy { return naps }
  if affordable.last_where(length => outlooks[length] == "safe") is some(safe) {
    return [:nap(safe)]
  }

  naps + [SealMove.nap(1)]
}

test "easy and normal seals follow their habits in any position, with allowed and safe moves" {
  set_time_limit(120s)
  level = each(Level.easy, Level.normal)
  values = Values.new(2)
  var rng = random.new(1)
  for now in every_position(2) {
    // The rarest move is made one time in eight, so 200 draws all but surely find it.
    var moves = List<SealMove>()
    for _ in 0..200 { moves.push_unique(choose(level, values, now, edit rng)) }

    expected = habitual_moves(level, now)
    expect moves.size == expected.size and moves.all(move => expected.has(move))
    expect moves.all(move => now.refuse_seal(move) is none and now.is_safe(move))
  }
}
