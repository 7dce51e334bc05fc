import ./board
import ./dive_log
import ./hint
import ./story

// Anything that a person could type, with many of the moves that do something.
fn any_order(edit rng: Rng) -> Order {
  match rng.below(20) {
    0..=5 => :stroke(rng.between(-1, 1), 1)
    6..=10 => :stroke(rng.between(-1, 1), rng.between(-1, 1))
    11..=14 => :nap(rng.between(1, 5))
    15..=17 => :lunge
    18 => :swim_to(sea.Cell { column: rng.below(7), depth: rng.below(8) })
    else => :climb
  }
}

// Plays one side at random, looking at all that a person could, and returns how the game ended.
fn play_at_random(edit session: Session, is_seal: Bool, edit rng: Rng) -> game.Ending {
  loop {
    scene = session.scene()
    if scene.phase is :over(ending) { return ending }

    is_asked = if is_seal {
      scene.phase is :seal_turn
    } else {
      scene.is_shark_to_move() and scene.position.has_lunge
    }

    if not is_asked {
      _ = session.play_computer()
      continue
    }

    expect board.draw(scene).count("\n") == 9
    expect not hint.advise(session.values, scene).contains("NaN")
    _ = session.play_order(any_order(edit rng), insists: rng.chance(0.3)) catch _ {
      expect session.scene() == scene
    }
  }
}

data Outcomes {
  endings: Set<game.Ending> = Set(),
  full_games: Size = 0,  // those that reached their last dive
}

// Plays so many games at random, and expects that each can be told and charted. The session is
// reset between games, since a new one would work out its values again, which is slow.
fn play_random_games(edit session: Session, count: Size, is_seal: Bool, edit rng: Rng) -> Outcomes {
  dives = session.scene().position.dives
  var outcomes = Outcomes {}
  for _ in 0..count {
    session.game = Game.new(dives)
    session.history.clear()
    outcomes.endings.add(play_at_random(edit session, is_seal, edit rng))

    reached = session.scene().position.dive
    if reached == dives { outcomes.full_games += 1 }

    log = dive_log.draw(session.history)
    expect log.starts_with("Log of dive 1") and log.count("Log of dive") == reached
    expect session.history.filter_map(story.tell).size > 2
  }

  outcomes
}

test "the computer has an answer to any play, and every ending can be told and charted" {
  set_time_limit(120s)
  is_seal = each(true, false)
  var session = Session.new(2, 1, :perfect), rng = random.new(2)

  // A seal that plays at random only wins about one game in 700.
  count = if is_seal { 5000 } else { 400 }
  endings = play_random_games(edit session, count, is_seal, edit rng).endings
  expect endings.has(:rested) and endings.has(:caught)

  // A perfect seal never drowns, and risks a hopeless nap sooner than run out of dives.
  expect endings.has(:drowned) == is_seal and endings.has(:sleepless) == is_seal
}

test "the computer has an answer in the late dives of longer games too" {
  set_time_limit(120s)
  var session = Session.new(each(3..=5), 1, :perfect), rng = random.new(2)
  for is_seal in [true, false] {
    outcomes = play_random_games(edit session, 200, is_seal, edit rng)
    expect outcomes.full_games > 0
    expect is_seal or outcomes.endings.all(ending => ending is :rested | :caught)
  }
}

test "easy and normal have an answer to any play, and their seals never drown" {
  set_time_limit(120s)
  level = each(Level.easy, Level.normal)
  var rng = random.new(2), endings = Set<game.Ending>()
  for dives in 1..=5 {
    var session = Session.new(dives, 1, level)
    for is_seal in [true, false] {
      outcomes = play_random_games(edit session, 200, is_seal, edit rng)
      if not is_seal { endings.add_all(outcomes.endings) }
    }
  }

  expect endings.has(:rested) and endings.has(:caught) and not endings.has(:drowned)

  // Even its shortest naps give an easy seal 4 rest in a dive, but a normal one's feints waste air.
  expect endings.has(:sleepless) == (level is :normal)
}

fn Session.enter(edit self, line: Str) -> Turn {
  {
    :move(order, insists) = commands.parse(line) else panic("not a move")
    @play_order(order, insists)
  } catch _ {
    panic("the line was refused")
  }
}

// Visits each dive of the longest game at each level, with the seal at depth 2 and to move.
fn in_every_dive(visit: fn(Session)) {
  var session = Session.new(5, 1, each(Level.all))
  for _ in 1..=5 {
    expect session.play_computer().event == :dived
    for line in ["down", "wait", "down", "wait"] { _ = session.enter(line) }
    visit(session)
    _ = session.enter("climb")
  }
}

test "a seal sleeps for the turns that its player typed, in every dive" {
  set_time_limit(120s)
  in_every_dive(
    session => for length in 1..=5 {
      var napping = copy session
      _ = napping.enter("nap {length}")
      for _ in 1..length { expect napping.enter("wait").after.phase is :asleep(_) }
      expect napping.enter("wait").event == :woke
    }
  )
}

// Where the computer shark is after each turn of a nap, and whether it still has its lunge.
fn shark_path(session: Session, luck: Int, length: Int) -> List<(sea.Cell, Bool)> {
  var napping = Session { ..session, shark: Shark.new(random.new(luck)) }
  var path = List<(sea.Cell, Bool)>()
  _ = napping.enter("nap {length}")
  while napping.scene().phase is :asleep(_) {
    now = napping.play_computer().after.position
    path.push((now.shark, now.has_lunge))
  }

  path
}

test "the session's shark hunts alike whatever length the seal chose, in every dive" {
  set_time_limit(120s)
  in_every_dive(
    session => for luck in 0..8 {
      longest = shark_path(session, luck, 5)
      for length in 1..5 {
        expect shark_path(session, luck, length) == longest.first_items(length)
      }
    }
  )
}

// The first numbers that a stream would give.
fn draws(rng: Rng) -> List<u64> {
  var stream = copy rng
  List.filled_by(100, _ => stream.next())
}

test "the sea, the seal and the shark share no luck, in one game or between two" {
  set_time_limit(120s)
  var numbers = List<u64>()
  for seed in [0, 1, 2, 3, -1, Int.min_value(), Int.max_value()] {
    session = Session.new(1, seed, :perfect)
    numbers += draws(session.sea_rng) + draws(session.seal_rng) + draws(session.shark.rng)
  }

  expect Set.of(numbers).size == numbers.size
}

// The computer's values, and so its hints, take each column to be as likely as any other.
test "the shark starts a dive in each column about equally often" {
  var session = Session.new(1, 1, :perfect), counts = List.filled(7, 0)
  for _ in 0..7000 {
    session.game = Game.new(1)
    counts[session.play_computer().after.position.shark.column] += 1
  }

  // Four standard deviations are 117 dives.
  expect counts.all(count => (count - 1000).abs() < 117)
}

type Owner = sea | seal | shark

// A seal that drew the same number every time would give its later naps away by its first.
test "each stream of luck moves on from one draw to the next" {
  owner = each(Owner.all)
  first = Session.new(1, 1, each(Level.all))
  var session = copy first, games = List<List<Turn>>()
  for _ in 0..20 {
    while session.scene().phase is not :over(_) { _ = session.play_computer() }
    games.push_unique(session.history)
    session = match owner {
      :sea => Session { ..first, sea_rng: session.sea_rng }
      :seal => Session { ..first, seal_rng: session.seal_rng }
      :shark => Session { ..first, shark: session.shark }
    }
  }

  expect games.size > 1
}
