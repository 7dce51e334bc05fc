import ./board
import ./dive_log
import ./hint
import ./story

// Anything that a person could type, with many of the moves that do something.
fn any_order(edit rng: Rng) -> Order {
  match rng.below(20) {
    0..=5 => :stroke(rng.between(-1, 1), 1)
    6..=10 => :stroke(rng.between(-1, 1), rng.between(-1, 1))
    11..=14 => :nap(rng.between(1, 5))
    15..=17 => :lunge
    18 => :swim_to(sea.Cell { column: rng.below(7), depth: rng.below(8) })
    else => :climb
  }
}

// Plays one side at random, looking at all that a person could, and returns how the game ended.
fn play_at_random(edit session: Session, is_seal: Bool, edit rng: Rng) -> game.Ending {
  loop {
    scene = session.scene()
    if scene.phase is :over(ending) { return ending }

    is_asked = if is_seal {
      scene.phase is :seal_turn
    } else {
      scene.is_shark_to_move() and scene.position.has_lunge
    }

    if not is_asked {
      _ = session.play_computer()
      continue
    }

    expect board.draw(scene).count("\n") == 9
    expect not hint.advise(session.values, scene).contains("NaN")
    _ = session.play_order(any_order(edit rng), insists: rng.chance(0.3)) catch _ {
      expect session.scene() == scene
    }
  }
}

test "the computer has an answer to any play, and every ending can be told and charted" {
  is_seal = each(true, false)
  var session = Session.new(2, 1), rng = random.new(2), endings = Set<game.Ending>()
  for _ in 0..400 {
    session.game = Game.new(2)
    session.history.clear()
    endings.add(play_at_random(edit session, is_seal, edit rng))
    expect session.history.filter_map(story.tell).size > 2
    expect dive_log.draw(session.history).starts_with("Log of dive 1")
  }

  expect endings.has(:rested) and endings.has(:caught)

  // The computer seal never drowns, and risks a hopeless nap sooner than run out of dives.
  expect endings.has(:drowned) == is_seal and endings.has(:sleepless) == is_seal
}

fn Session.enter(edit self, line: Str) -> Turn {
  :move(order, insists) = commands.parse(line) else panic("not a move")
  @play_order(order, insists)
}

test "a seal sleeps for the turns that its player typed, in every dive" {
  set_time_limit(120s)
  var session = Session.new(5, 1)
  for _ in 1..=5 {
    expect session.play_computer().event == :dived
    for line in ["down", "wait", "down", "wait"] { _ = session.enter(line) }

    for length in 1..=5 {
      var napping = copy session
      _ = napping.enter("nap {length}")
      for _ in 1..length { expect napping.enter("wait").after.phase is :asleep(_) }
      expect napping.enter("wait").event == :woke
    }

    _ = session.enter("climb")
  }
}
