import ./helpers { cell }

test parse {
  ""            => :look
  " HELP "      => :help
  "log"         => :log
  "hint"        => :hint
  "q"           => :quit
  "d"           => :move(:stroke(0, 1), insists: false)
  "Down   left" => :move(:stroke(-1, 1), insists: false)
  "ur"          => :move(:stroke(1, -1), insists: false)
  "wait!"       => :move(:stroke(0, 0), insists: true)
  "d4"          => :move(:swim_to(cell("D4")), insists: false)
  "G7"          => :move(:swim_to(cell("G7")), insists: false)
  "nap 1"       => :move(:nap(1), insists: false)
  "n 5 !"       => :move(:nap(5), insists: true)
  "climb"       => :move(:climb, insists: false)
  "lunge"       => :move(:lunge, insists: false)
}

test "each direction has a long name and a short one" {
  (long, short, right, down) = each(
    ("wait", "w", 0, 0),
    ("up", "u", 0, -1),
    ("down", "d", 0, 1),
    ("left", "l", -1, 0),
    ("right", "r", 1, 0),
    ("up left", "ul", -1, -1),
    ("up right", "ur", 1, -1),
    ("down left", "dl", -1, 1),
    ("down right", "dr", 1, 1),
  )

  expect parse(each(long, short)) == :move(:stroke(right, down), insists: false)
}

test "a nap needs a length from 1 to 5" {
  line = each("nap", "nap 0", "nap 6", "nap -1", "nap two", "nap 1 2", "nap 99999999999999999999")
  expect parse(line) fails :bad_nap
}

test "anything else is unknown" {
  expect parse(each("h4", "a8", "é", "down down", "climb now")) fails :unknown
}
