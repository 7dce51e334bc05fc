import ./helpers { cell, diving, every_position, napping, wide_lines }
import ./position { Position }

// The seal needs one more rest, and has the air for one feint before a nap of two turns.
fn last_chance() -> Position { diving("A2", "C3", air: 6, dives: 1, rest: 3) }

test "a hint gives the odds of a guessing game to either side" {
  values = Values.new(1)
  start = last_chance()
  expect advise(values, Scene { position: start, phase: :seal_turn })
    == "The seal's chance is 50%. A perfect player would nap 1 (50%) or nap 2 (50%)."
  expect advise(values, napping(start, slept: 1))
    == "A perfect seal would sleep on 50% of the time."
}

test "a hint names the best move when there is just one" {
  values = Values.new(1)
  expect advise(values, Scene {
    position: Position { ..last_chance(), has_lunge: false },
    phase: :seal_turn,
  }) == "The seal's chance is 100%. A perfect player would nap 2."

  expect advise(values, Scene {
    position: Position { ..last_chance(), air: 5 },
    phase: :shark_turn,
  }) == "The shark's chance is 100%. A perfect player would swim to B3."
}

test "a hint says when a perfect seal would never have slept this long" {
  // Two turns would have won the game, and a third only lets the shark get near.
  start = Position { ..last_chance(), air: 14, shark: cell("F4") }
  (slept, expected) = each(
    (2, "A perfect seal would sleep on 0% of the time."),
    (3, "A perfect seal would have woken by now."),
    (5, "A perfect seal would have woken by now."),
  )

  expect advise(Values.new(1), napping(start, slept)) == expected
}

fn is_whole_sentence(hint: Str) -> Bool {
  words = hint.words().map(word => word.trim_chars(ascii_set("().")))
  chances = words.filter_map(word => word.strip_suffix("%"))
  hint.ends_with(".")
    and not words.has("")
    and chances.all(chance => chance.to_u64() is some(number) and number <= 100)
}

test "a hint is a whole sentence that fits, with chances of 0% to 100%, in any position or safe nap" {
  set_time_limit(120s)
  dives = each(1..=position.most_dives)
  values = Values.new(dives)
  var hints = Set<Text>()
  for now in every_position(dives) {
    hints.add(advise(values, Scene { position: now, phase: :seal_turn }))
    if not now.has_lunge or now.seal.depth == 0 { continue }

    hints.add(advise(values, Scene { position: now, phase: :shark_turn }))
    for slept in 1..=now.longest_safe_nap() { hints.add(advise(values, napping(now, slept))) }
  }

  for hint in hints {
    expect is_whole_sentence(hint) and wide_lines(hint) == []

    // Any naps after the second go on a line of their own.
    naps = hint.count("nap ")
    naps_by_line: List<Int> = if naps > 2 { [2, naps - 2] } else { [naps] }
    expect hint.lines().map(line => line.count("nap ")) == naps_by_line
  }
}
