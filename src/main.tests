// These tests run the real main on a simulated machine. They're grouped by subject, so add a new
// one under its heading.
import random
import tasks
import unix
import server/scenarios { run_command, start_command }
import ./helpers { any_line, listed_naps, wide_lines }

// All that this game prints. It only needs editing when a change is meant to alter that.
const watched_game: Str = embed "golden/watch-5-dives-seed-1997.txt"

const readme: Str = embed "../README.md"

fn with_tool(scene: fn()) { scenarios.run(main, autostart: false, scene) }

// Runs a game with these options, types the lines, and returns all that was printed.
fn play(options: Str, lines: [Str] = []) -> Text {
  result = run_command(options, input: lines.join("\n"))
  expect result.exit_code == 0 and result.stderr == ""
  result.stdout
}

// Types the text, and presses Ctrl-C once the game has answered it. Returns all that was printed.
fn interrupt(options: Str, typed: Str) -> Text {
  process = start_command(options)
  process.type_text(typed)
  _ = tasks.sleep(1s)
  process.signal(:int)
  expect process.wait_for_exit(1s) == 130 and process.stderr() == ""
  process.stdout()
}

// The lines that tell what happened, from the start of the first dive.
fn story_of(shown: Str) -> List<Str> {
  start = shown.find_bytes("The seal takes a last breath") else panic("no dive")
  shown[start..].lines().filter(line => line.starts_with("The "))
}

// ---- Options and help ----

test "a bad option is refused" with scenarios {
  with_tool(() => {
    expect run_command(each("whale", "--dives 0", "--dives 6", "--seed x")).exit_code == 2
  })
}

test "an unknown level starts no game" with scenarios {
  level = each("hard", "Easy", "e", "0", "")
  with_tool(() => {
    result = run_command("--level {level}".trim())
    expect result.exit_code == 2 and result.stdout == ""
  })
}

test "a person's game opens with the help" with scenarios {
  role = each("seal", "shark")
  with_tool(() => {
    expect play("{role} --dives 1 --seed 1").contains("leave the game\n\nThe seal takes a last")
  })
}

test "? prints what help does" with scenarios {
  with_tool(() => {
    options = "seal --level easy --dives 1 --seed 7"
    expect play(options, ["down", "down", "down", "nap 5", "?"])
      == play(options, ["down", "down", "down", "nap 5", "help"])
  })
}

test "--help and help both name the levels" with scenarios {
  with_tool(() => {
    expect play("--help").contains("easy, normal, perfect")

    // The game opens with the help, too.
    expect play("seal --dives 1 --seed 1", ["help"]).count("easy, normal or perfect") == 2
  })
}

test "--help and help fit in 80 columns" with scenarios {
  options = each("--help", "seal --dives 1 --seed 7")
  with_tool(() => {
    shown = play(options, ["help", "quit"])
    expect wide_lines(shown) == []
  })
}

// ---- Seeds and replays ----

test "the computer plays itself to the end, and the seed replays the game" with scenarios {
  option = each("", " --level easy", " --level normal")
  with_tool(() => {
    first = play("watch --dives 1{option}")
    expect first.contains(" wins")
    (_, some(options)) = first.trim().cut_text("To replay this game: ") else panic("no seed")
    expect play(options) == first
  })
}

test "a negative seed replays its game too" with scenarios {
  with_tool(() => {
    shown = play("seal --level easy --dives 1 --seed -7", ["quit"])
    expect shown.ends_with("\nTo replay this game: seal --dives 1 --seed -7 --level easy\n")
    expect play("seal --dives 1 --seed -7 --level easy", ["quit"]) == shown
  })
}

test "the seed is only told on the last line" with scenarios {
  role = each("seal", "shark", "watch")
  with_tool(() => {
    shown = play("{role} --dives 1 --seed 987654", ["look", "log", "hint", "help", "d", "d"])
    expect shown.count("987654") == 1
    expect shown.ends_with("\nTo replay this game: {role} --dives 1 --seed 987654\n")
  })
}

test "each game gets a fresh seed, unless one is given" with scenarios {
  with_tool(() => {
    last_lines = List.filled_by(3, _ => copy play("--dives 1").cut_text("To replay").1 else "")
    expect Set.of(last_lines).size > 1
  })
}

// Where the shark starts and how long the seal naps narrow the seed down, and the seed gives away
// every later nap. A million seeds can be tried between two moves.
test "a fresh seed is one of too many to search" with scenarios {
  with_tool(() => {
    seeds = List.filled_by(3, _ => {
      shown = play("--dives 1")
      shown.trim().cut_last(' ').1?.to_int() else panic("no seed")
    })

    expect seeds.any(seed => seed > 1 << 56)
  })
}

test "a game with the longest seed fits in 80 columns, down to its replay line" with scenarios {
  options =
    "{each(Role.all).name} --dives 1 --seed {Int.min_value()} --level {each(Level.all).name}"
  with_tool(() => { expect wide_lines(play(options)) == [] })
}

// ---- Prompts, moves and refusals ----

test "a refused line is explained, and costs no turn" with scenarios {
  long_line = "x".repeat(5000)
  (role, line, message) = each(
    ("seal", "climb", "The seal is at the surface, and has to swim down."),
    ("seal", "nap 2", "It's too rough to sleep here. Swim down to depth 2 or deeper."),
    ("seal", "left", "Swim between depths 1 and 7. The seal surfaces by typing climb."),
    ("seal", "a1", "The seal swims one cell at a time."),
    ("seal", "lunge", "Only the shark can do that."),
    ("seal", long_line[..], "That isn't a command. Type help to see them."),
    ("shark", "dl", "The shark swims one cell at a time, and not diagonally."),
    ("shark", "lunge", "There's no spiral to lunge at. The seal is awake, or is about to wake."),
    ("shark", "nap 2", "Only the seal can do that."),
  )

  with_tool(() => {
    options = "{role} --dives 1 --seed 1"
    var lines = play(options, [line, "d", "d"]).lines().map(it => copy it)
    at = lines.find(message) else panic("no message")
    lines.remove_range(at, at + 2)  // the message, and the prompt again
    expect lines.join("\n") + "\n" == play(options, ["d", "d"])
  })
}

test "a seal is warned before it drowns, and may insist" with scenarios {
  with_tool(() => {
    options = "seal --dives 1 --seed 1"
    descent = List.filled(7, "d"[..])
    warned = play(options, descent + ["nap 3"])
    expect warned.contains("too little air to surface") and not warned.contains("falls asleep")
    expect play(options, descent + ["w", "w", "w!"]).contains("The seal drowns, 7 deep with 6 air.")
  })
}

test "a seal with just enough air is told so, is offered no nap, and can still climb"
    with scenarios {
  with_tool(() => {
    lines = List.filled(7, "down"[..]) + ["wait", "wait", "wait", "climb"]
    shown = play("seal --level easy --dives 1 --seed 7", lines)
    (_, some(last_board)) = shown.cut_text("Air [#######---------] 7 ") else panic("no board")
    expect last_board.lines()[9..14] == [
      "  7   .   .   .   SX  .   .   .   |",
      "Seal, you have just enough air to climb.",
      "That would leave too little air to surface. To drown anyway, end the line with !",
      "Seal, you have just enough air to climb.",
      "The seal climbs from D7, and surfaces with 0 air to spare.",
    ]
  })
}

test "a seal with more rest than it needs is told to climb, by the prompt and by a hint"
    with scenarios {
  with_tool(() => {
    shown = play("seal --level easy --dives 1 --seed 7", ["down", "down", "down", "nap 5", "hint"])
    gauges = "\nDive 1 of 1   Air [########--------] 8   Rest [####] 6 of 4\n"
    (_, some(rested)) = shown.cut_text(gauges) else panic("no board")
    expect rested.contains(
      "\nSeal, you have all the rest you need. Climb to win!\n"
        + "The seal's chance is 100%. A perfect player would climb.\n"
    )
  })
}

test "the shark is offered a lunge at the very end of its reach, and round the ring"
    with scenarios {
  with_tool(() => {
    shown = play("shark --level easy --dives 1 --seed 7", ["left", "left", "left"])
    expect shown.lines().filter(line => line.starts_with("Shark, ")) == [
      "Shark, your move: swim or wait?",
      "Shark, your move: swim or wait?",
      "Shark, your move: swim, wait, or lunge at F3 if you think it will sleep on?",
      "Shark, your move: swim, wait, or lunge at G3 if you think it will sleep on?",
    ]
    expect shown.contains("The shark swims to C3.") and shown.contains("The shark swims to B3.")
  })
}

test "capitals, spaces, short forms and CR LF play the same game as plain lines" with scenarios {
  with_tool(() => {
    options = "seal --level easy --dives 1 --seed 7"
    shown = play(options, ["DOWN\r\n  D2  \r\nn 2 !\r\nq\r\n"])
    expect shown == play(options, ["down", "down", "nap 2", "quit"])
    expect shown.contains("\nLog of dive 1: down to 3, +1 rest, 1 close call\n")
  })
}

// ---- Winning and losing ----

test "the short game in README.md runs as shown" with scenarios {
  (_, some(from_heading)) = readme.cut_text("## A short game") else panic("no short game")
  section = from_heading.cut_text("\n## ").0
  quoted = section.lines().filter_map(line => line.strip_prefix("    "))
  options = quoted[0].strip_prefix("tmp/main ") else panic("no command")
  typed = quoted.filter_map(line => line.strip_prefix("> "))
  printed = quoted[1..].filter(line => not line.starts_with("> "))
  with_tool(() => {
    shown = play(options, typed)
    (_, some(after_help)) = shown.cut_text("leave the game\n") else panic("no help")
    expect after_help.lines().filter(line => not line.is_empty()) == printed
  })
}

test "a seal that climbs without sleeping loses" with scenarios {
  with_tool(() => {
    expect play("seal --dives 1 --seed 1", ["down", "climb"])
      .contains("The seal is out of dives, with only 0 of the 4")
  })
}

test "a seal that's out of dives is told the rest it needed" with scenarios {
  set_time_limit(120s)
  with_tool(() => {
    expect play("seal --seed 1", List.filled(3, "down\nclimb"[..])).contains(
      "\nThe shark wins. The seal is out of dives, with only 0 of the 12 rest it needed.\n"
    )
  })
}

test "the seal gets every dive that was asked for, and no more" with scenarios {
  set_time_limit(120s)
  dives = each(2..=5)
  with_tool(() => {
    game = play("seal --dives {dives} --seed 1", List.filled(6, "down\nclimb"[..]))
    expect game.count("The seal takes a last breath") == dives
    expect game.contains("Dive {dives} of {dives} ") and game.count("Log of dive") == dives
    expect game.contains("The seal is out of dives, with only 0 of the {4 * dives} rest")
  })
}

test "a reckless nap is sometimes caught, and sometimes wins" with scenarios {
  with_tool(() => {
    lines = ["d", "d", "d", "nap 4", "climb"]
    games = List.filled_by(8, seed => play("seal --dives 1 --seed {seed}", lines))
    expect games.any(game => game.contains("It caught the seal napping"))
    expect games.any(game => game.contains("The seal wins!"))
  })
}

test "a shark that only waits loses" with scenarios {
  with_tool(() => {
    expect play("shark --dives 1 --seed 1", List.filled(20, "wait"[..])).contains("The seal wins!")
  })
}

// ---- Levels ----

test "perfect is the default level, and prints the game that's on file" with scenarios {
  set_time_limit(120s)
  option = each("", " --level perfect")
  with_tool(() => {
    expect play("watch --dives 5 --seed 1997{option}") == watched_game
  })
}

test "an easy shark trails a sleeper, and never gets in reach" with scenarios {
  with_tool(() => {
    shown = play("seal --level easy --dives 1 --seed 7", ["down", "down", "down", "nap 4", "climb"])
    expect shown.starts_with("A Nap on the Way Down. You are the seal. Level: easy.\n")
    expect shown.ends_with("\nTo replay this game: seal --dives 1 --seed 7 --level easy\n")
    expect story_of(shown) == [
      "The seal takes a last breath at D0. The shark is cruising at E3.",
      "The seal swims to D1.",
      "The shark swims to D3.",
      "The seal swims to D2.",
      "The shark swims to D2.",
      "The seal swims to D3.",
      "The shark swims to D3.",
      "The seal falls asleep, and drifts to E3.",
      "The shark swims to E3. The seal sleeps on, and drifts to F4.",
      "The shark swims to E4. The seal sleeps on, and drifts to G4.",
      "The shark swims to F4. The seal sleeps on, and drifts to A5.",
      "The shark swims to F5. The seal wakes after 4 turns, with +4 rest.",
      "The seal climbs from A5, and surfaces with 4 air to spare.",
      "The seal wins! It hauls out on the beach, with 4 rest.",
    ]
  })
}

test "a normal shark keeps ahead of the seal, and doesn't lunge at a feint" with scenarios {
  with_tool(() => {
    shown = play("seal --level normal --dives 1 --seed 7", ["down", "down", "nap 1", "climb"])
    expect shown.lines().last_items(2) == [
      "For an easier game, try --level easy.",
      "To replay this game: seal --dives 1 --seed 7 --level normal",
    ]
    expect story_of(shown) == [
      "The seal takes a last breath at D0. The shark is cruising at E3.",
      "The seal swims to D1.",
      "The shark swims to E2.",
      "The seal swims to D2.",
      "The shark waits at E2.",
      "The seal falls asleep, and drifts to E2.",
      "The shark swims to E3. The seal wakes after a one-turn feint.",
      "The seal climbs from E2, and surfaces with 11 air to spare.",
      "The shark wins. The seal is out of dives, with only 0 of the 4 rest it needed.",
    ]
  })
}

test "an easy seal naps beside the shark, and is caught" with scenarios {
  with_tool(() => {
    shown = play("shark --level easy --dives 1 --seed 7", ["wait", "wait", "lunge"])
    expect story_of(shown) == [
      "The seal takes a last breath at D0. The shark is cruising at E3.",
      "The seal swims to D1.",
      "The shark waits at E3.",
      "The seal swims to D2.",
      "The shark waits at E3.",
      "The seal falls asleep, and drifts to E2.",
      "The shark lunges at F3, and the seal drifts into its jaws.",
      "The shark wins. It caught the seal napping, with 0 of the 4 rest it needed.",
    ]
  })
}

test "a normal seal takes a long nap when the shark is far off" with scenarios {
  with_tool(() => {
    shown = play("shark --level normal --dives 1 --seed 7", ["up", "up", "wait\n".repeat(6)])
    expect shown.starts_with("A Nap on the Way Down. You are the shark. Level: normal.\n")
    expect story_of(shown) == [
      "The seal takes a last breath at D0. The shark is cruising at E3.",
      "The seal swims to D1.",
      "The shark swims to E2.",
      "The seal swims to D2.",
      "The shark swims to E1.",
      "The seal swims to D3.",
      "The shark waits at E1.",
      "The seal falls asleep, and drifts to E3.",
      "The shark waits at E1. The seal sleeps on, and drifts to F4.",
      "The shark waits at E1. The seal sleeps on, and drifts to G4.",
      "The shark waits at E1. The seal sleeps on, and drifts to A5.",
      "The shark waits at E1. The seal sleeps on, and drifts to B5.",
      "The shark waits at E1. The seal wakes after 5 turns, with +6 rest.",
      "The seal climbs from B5, and surfaces with 3 air to spare.",
      "The seal wins! It hauls out on the beach, with 6 rest.",
    ]
  })
}

// ---- Hints ----

test "a hint gives perfect advice at every level" with scenarios {
  level = each(Level.all)
  with_tool(() => {
    expect play("shark --level {level.name} --dives 1 --seed 7", ["hint"])
      .contains("\nThe shark's chance is 40%. A perfect player would swim to D3.\n")
  })
}

test "a hint that offers three or more naps breaks after the second" with scenarios {
  set_time_limit(120s)
  with_tool(() => {
    expect play("seal --dives 2 --seed 2", ["down", "down", "hint"]).contains(
      "\nThe seal's chance is 48%. A perfect player would nap 1 (48%) or nap 2 (27%)\n"
        + "or nap 3 (15%) or nap 4 (8%) or nap 5 (2%).\n"
    )
    expect play("seal --dives 2 --seed 1", ["down", "down", "down", "hint"]).contains(
      "\nThe seal's chance is 54%. A perfect player would nap 3 (54%) or nap 4 (34%)\n"
        + "or nap 5 (13%).\n"
    )
  })
}

// ---- The log and its lists of naps ----

test "the log is shown on request, and at the end" with scenarios {
  with_tool(() => {
    game = play("seal --dives 1 --seed 1", ["d", "log", "d"])
    expect game.contains("Log of dive 1: down to 1,") and game.contains("Log of dive 1: down to 2,")
  })
}

test "a dive that's left before its first move is charted at the surface" with scenarios {
  with_tool(() => {
    shown = play("seal --level easy --dives 2 --seed 7", ["down", "climb", "quit"])
    charts = shown.split_text("\n\n").filter(paragraph => paragraph.starts_with("Log of dive"))
    expect charts[1] == """
      Log of dive 2: down to 0, +0 rest, 0 close calls
          depth 0 | o
             rest |
      close calls |
      """
  })
}

test "a nap is listed under its chart, both on request and at the end" with scenarios {
  with_tool(() => {
    lines = ["down", "down", "down", "nap 4", "log", "climb"]
    shown = play("seal --level easy --dives 1 --seed 7", lines)
    expect shown.count("\nclose calls |\nNap 1 from D3: 4 turns, +4 rest.\n\no swimming ") == 2
  })
}

test "a dive without naps has no list, and each nap is listed with its own rest" with scenarios {
  with_tool(() => {
    lines = ["down", "climb", "down", "down", "down", "nap 4", "nap 3", "climb"]
    expect listed_naps(play("seal --level easy --dives 2 --seed 7", lines))
      == [[], ["Nap 1 from D3: 4 turns, +4 rest.", "Nap 2 from A5: 3 turns, +2 rest."]]
  })
}

test "naps are numbered from 1 in each dive" with scenarios {
  with_tool(() => {
    shown = play("watch --level normal --dives 2 --seed 1")
    expect listed_naps(shown) == [
      ["Nap 1 from D3: 1 turn, +0 rest.", "Nap 2 from E3: 5 turns, +6 rest."],
      ["Nap 1 from C3: 1 turn, +0 rest.", "Nap 2 from D3: 5 turns, +6 rest."],
    ]
    expect shown.contains("+6 rest.\n\nLog of dive 2:")
  })
}

test "the list says which nap dodged a lunge" with scenarios {
  with_tool(() => {
    lines = ["wait", "wait", "right", "right", "right", "lunge"]
    shown = play("shark --level easy --dives 1 --seed 7", lines)
    expect shown.contains("The shark lunges at B4, and bites on water!")
    expect listed_naps(shown) == [["Nap 1 from D2: 4 turns, +4 rest, dodged a lunge."]]
  })
}

test "a shark that catches the seal is told how long the nap was to be" with scenarios {
  with_tool(() => {
    shown = play("shark --level easy --dives 1 --seed 7", ["wait", "wait", "lunge"])
    expect shown.contains("The shark lunges at F3, and the seal drifts into its jaws.")
    expect listed_naps(shown) == [["Nap 1 from D2: 4 turns, caught on turn 2."]]
  })
}

test "a person's seal that's caught is listed with the length that they typed" with scenarios {
  with_tool(() => {
    shown = play("seal --level normal --dives 1 --seed 2", ["down", "down", "nap 5"])
    expect shown.contains("The shark lunges at A4, and the seal drifts into its jaws.")
    expect listed_naps(shown) == [["Nap 1 from D2: 5 turns, caught on turn 4."]]
  })
}

test "a nap that drowns the seal is listed like any other" with scenarios {
  with_tool(() => {
    lines = ["down", "down", "down", "nap 4", "nap 4!"]
    shown = play("seal --level easy --dives 1 --seed 7", lines)
    expect shown.contains("The seal drowns")
    expect listed_naps(shown)
      == [["Nap 1 from D3: 4 turns, +4 rest.", "Nap 2 from A5: 4 turns, +4 rest."]]
  })
}

test "a nap isn't listed while it's going on, even if the shark leaves" with scenarios {
  with_tool(() => {
    lines = ["wait", "wait", "log", "wait", "log", "quit"]
    shown = play("shark --level easy --dives 1 --seed 7", lines)
    expect shown.contains("The seal sleeps on") and listed_naps(shown) == [[], [], []]
  })
}

// ---- Leaving a game ----

test "quitting and the end of input both leave the game" with scenarios {
  with_tool(() => {
    options = "seal --dives 1 --seed 1"
    expect play(options, ["d"]).contains("You leave the game unfinished.")
    expect play(options, ["d", "quit", "d"]) == play(options, ["d"])
  })
}

test "Ctrl-C prints what quit would, and a line that wasn't finished isn't played" with scenarios {
  unfinished = each("", "climb")
  with_tool(() => {
    options = "seal --level easy --dives 1 --seed 7"
    shown = interrupt(options, "down\ndown\ndown\nnap 4\n{unfinished}")
    expect listed_naps(shown) == [["Nap 1 from D3: 4 turns, +4 rest."]]
    expect shown.lines().last_items(2) == [
      "You leave the game unfinished.",
      "To replay this game: seal --dives 1 --seed 7 --level easy",
    ]
    expect shown == play(options, ["down", "down", "down", "nap 4", "quit"])
  })
}

test "Ctrl-C while the seal sleeps doesn't list its nap" with scenarios {
  with_tool(() => {
    shown = interrupt("shark --level easy --dives 1 --seed 7", "wait\nwait\n")
    (_, some(log)) = shown.cut_text("Log of dive 1:") else panic("no log")
    expect log.cut_text("\n\n").0.count("z") == 1 and listed_naps(shown) == [[]]
    expect shown.ends_with("\nTo replay this game: shark --dives 1 --seed 7 --level easy\n")
  })
}

test "quit, the end of input and Ctrl-C leave any prompt with the same log and replay line"
    with scenarios {
  set_time_limit(120s)
  role = each("seal", "shark")
  level = each(Level.all)
  with_tool(() => {
    var games_left = 0
    for seed in 0..8 {
      var rng = random.new(seed)
      options = "{role} --dives 1 --seed {seed} --level {level.name}"
      typed = List.filled_by(2 * seed, _ => "{any_line(edit rng)}\n").join("")
      unplayed = any_line(edit rng)

      after_quit = run_command(options, input: "{typed}quit\n{unplayed}\n")
      if not after_quit.stdout.contains("unfinished.\nTo replay this game: ") { continue }

      games_left += 1
      expect run_command(options, input: typed) == after_quit
      expect interrupt(options, typed + unplayed) == after_quit.stdout
    }

    expect games_left >= 4  // The others were over before their lines ran out.
  })
}

test "Ctrl-C ends a game that's still answering earlier lines" with scenarios {
  with_tool(() => {
    process = start_command("--dives 1")
    _ = tasks.sleep(1s)
    process.type_text("look\n".repeat(20))
    process.signal(:int)
    expect process.wait_for_exit(1s) == 130
  })
}

test "other signals end the game with no log or replay line" with scenarios {
  (signal, exit_code) = each<(unix.SignalKind, Int)>((:hup, 129), (:quit, 131), (:term, 143))
  with_tool(() => {
    process = start_command("--dives 1")
    _ = tasks.sleep(1s)
    process.signal(signal)
    expect process.wait_for_exit(1s) == exit_code
    expect process.stdout().ends_with("Seal, your move: down, down left or down right?\n")
  })
}
