import random
import system { FakeStdin, FakeStdout }
import ./commands { Order }
import ./helpers { any_line, wide_lines }
import ./level { Level }
import ./position { Position }

// All that's printed for a person who takes over this session and types these lines.
fn transcript(session: Session, role: Role, typed: Str) -> Text {
  var playing = copy session
  var screen = FakeStdout.new()
  with Stdin = FakeStdin.new(typed), Stdout, Console = edit screen { run(edit playing, role) }
  screen.out.utf8_lossy()
}

fn after(session: Session, orders: [Order]) -> Session {
  var playing = copy session
  for order in orders { _ = playing.play_order(order, insists: false) }
  playing
}

const down = Order.stroke(0, 1)
const wait = Order.stroke(0, 0)

// Every question that a shark can ask, and several lines that are refused.
const prying = "look\nhint\nlog\nhelp\ndl\na0\nnap 2\nwhen\n"

test "a person playing the shark is shown the same whatever length the seal chose, in every dive" {
  set_time_limit(120s)
  var session = Session.new(5, 1, each(Level.all))
  for dive in 1..=5 {
    _ = session.play_computer()
    session = after(session, [down, wait, down, wait])

    for slept in 1..5 {
      typed = "{prying}wait\n".repeat(slept - 1) + prying
      longest = transcript(after(session, [:nap(5)]), :shark, typed)

      // With no rest by the fourth dive the seal has no hope, and a perfect one wouldn't sleep on.
      with_odds = if dive < 4 { slept } else { 1 }
      expect longest.count("A perfect seal would sleep on") == with_odds
      expect longest.count("A perfect seal would have woken by now.") == slept - with_odds
      for length in slept..5 {
        expect transcript(after(session, [:nap(length)]), :shark, typed) == longest
      }
    }

    session = after(session, [:climb])
  }
}

test "a spent shark's player isn't asked for a move until the next dive" {
  var session = Session.new(2, 1, :perfect)
  _ = session.play_computer()
  for _ in 0..3 {
    column = session.scene().position.shark.column
    session = after(session, [down, :stroke((3 - column).sign(), 0)])
  }

  // The shark is now at D3 with the seal, which feints from B2.
  session = after(session, [:stroke(-1, -1), wait, :stroke(-1, 0), wait, :nap(1)])
  shown = transcript(session, :shark, "lunge\n")
  (_, some(spent)) = shown.cut_text("It is spent for this dive.") else panic("no lunge")
  (same_dive, some(next_dive)) = spent.cut_text("takes a last breath") else panic("no second dive")
  expect not same_dive.contains("Shark, your move") and next_dive.contains("Shark, your move")
}

test "only a nap that the seal has the air to finish can be insisted on" {
  var session = Session.new(1, 1, :perfect)
  _ = session.play_computer()
  session = after(session, [down, wait, down, wait] + List.filled(20, wait))
  shown = transcript(session, :seal, "nap 5!\nnap 5\nnap 4\n")
  expect shown.count(Refusal.out_of_breath.message) == 2
    and shown.count(Mistake.would_drown.message) == 1
  expect not shown.contains("falls asleep")
  expect transcript(session, :seal, "nap 4!\n").contains("falls asleep")
}

test "an easier level is suggested last, and only to a person who lost" {
  set_time_limit(120s)
  (level, suggestion) = each<(Level, Text?)>(
    (Level.easy, none),
    (Level.normal, "For an easier game, try --level easy."),
    (Level.perfect, "For an easier game, try --level normal."),
  )

  players: List<(Role, Text)> = [
    (:seal, "d\nd\nd\nnap 4\nclimb"),
    (:seal, "d\nd\nnap 5\nclimb"),
    (:seal, "d\nclimb"),
    (:seal, "d\n" + "w!\n".repeat(16)),
    (:seal, "quit"),
    (:shark, "wait\n".repeat(20)),
    (:shark, "wait\nlunge\n".repeat(20)),
    (:shark, "d\nd\nr\nlunge\n".repeat(20)),
    (:shark, "quit"),
    (:watch, ""),
  ]

  var outcomes = Set<(Role, Text)>()
  for seed in 0..12 {
    session = Session.new(1, seed, level)
    for (role, typed) in players {
      shown = transcript(session, role, typed)
      outcome = ["seal wins", "shark wins", "unfinished"].first_where(it => shown.contains(it))
        else panic("no closing line")
      outcomes.add((role, outcome))

      has_lost = (role, outcome) is (:seal, "shark wins") | (:shark, "seal wins")
      if has_lost and suggestion is some(line) {
        expect shown.ends_with(".\n{line}\n") and shown.count("For an easier") == 1
      } else {
        expect not shown.contains("For an easier")
      }
    }
  }

  // Each side has won, lost and quit, and each has won a watched game.
  expect outcomes.size == 8
}

test "a shark that asks for a hint at every prompt gets an answer, and the same game" {
  set_time_limit(120s)
  level = each(Level.easy, Level.normal)
  var hints = Set<Text>()
  for seed in 0..30 {
    session = Session.new(1 + seed % 2, seed, level)
    var rng = random.new(seed)
    lines = List.filled_by(100, _ => copy ["w", "u", "d", "l", "r", "lunge"][rng.below(6)])
    shown = transcript(session, :shark, lines.map(line => "hint\n{line}\n").join(""))

    var rest = shown.lines().map(line => copy line)
    while rest.find_where(line => line.contains("A perfect ")) is some(at) {
      expect rest[at].ends_with(".") and not rest[at].contains("NaN")
      hints.add(rest[at])
      rest.remove_range(at, at + 2)  // the hint, and the prompt again
    }

    expect rest.join("\n") + "\n" == transcript(session, :shark, lines.join("\n"))
    expect not shown.contains("unfinished")
  }

  expect hints.has("A perfect seal would have woken by now.")
}

test "a person who asks for the log at every prompt gets the same game" {
  set_time_limit(120s)
  level = each(Level.all)
  (role, moves) = each<(Role, List<Text>)>(
    (Role.seal, ["d", "d", "dl", "nap 1", "nap 3", "nap 4", "climb"]),
    (Role.shark, ["w", "u", "d", "l", "r", "lunge"]),
  )

  for seed in 0..5 {
    session = Session.new(2, seed, level)
    var rng = random.new(seed)
    lines = List.filled_by(150, _ => copy moves[rng.below(moves.size)])
    shown = transcript(session, role, lines.map(line => "log\n{line}\n").join(""))

    var rest = shown.lines().map(line => copy line)
    for _ in 1..shown.count("Log of dive 1:") {
      first = rest.find_where(line => line.starts_with("Log of dive 1:")) else panic("no log")
      key = rest.find_where(line => line.starts_with("o swimming")) else panic("no key")

      // the log, a blank line each side, and the prompt again
      rest.remove_range(first - 1, key + 3)
    }

    expect rest.join("\n") + "\n" == transcript(session, role, lines.join("\n"))
    expect not shown.contains("unfinished")
  }
}

test "every line of a random game fits in 80 columns" {
  set_time_limit(120s)
  session = Session.new(each(1, position.most_dives), 1, each(Level.all))
  var rng = random.new(1)
  for role in Role.all {
    for _ in 0..20 {
      typed = List.filled_by(200, _ => any_line(edit rng)).join("\n")
      expect wide_lines(transcript(session, role, typed)) == []
    }
  }
}

test "every refusal fits in 80 columns" {
  expect wide_lines(each(Mistake.all).message) == []
  expect wide_lines(each(Refusal.all).message) == []
}

test "the board and the closing sentence fit in 80 columns, with any amount of rest" {
  start = Position.before_first_dive(each(1..=position.most_dives))
  ending = each(Ending.all)

  // The last dive starts short of the goal, and no nap gives as much as 2 rest for each air.
  for rest in 0..start.rest_goal() + 2 * position.full_air {
    now = Position { ..start, dive: start.dives, rest }
    expect wide_lines(board.draw(Scene { position: now, phase: :seal_turn })) == []
    expect wide_lines(story.conclude(ending, now)) == []
  }
}
