// Reads what a player types.
part proof_only/commands_naps

import ./position { Position, Refusal, SealMove, SharkMove }
import ./sea { Cell, Column, Depth, NapLength }

// A move as the player put it, which may not be one that its side can make.
pub type Order = stroke(right: Int, down: Int) | swim_to(Cell) | nap(NapLength) | climb | lunge

// A line that ends in ! insists on its move, even if the seal would drown.
pub type Command = move(Order, insists: Bool) | look | log | hint | help | quit

pub table Mistake | message: Str {
  unknown         | "That isn't a command. Type help to see them."
  bad_nap         | "Say how many turns to sleep, from 1 to 5, as in: nap 3"
  only_for_seal   | "Only the seal can do that."
  only_for_shark  | "Only the shark can do that."
  would_drown     | "That would leave too little air to surface. To drown anyway, end the line with !"
}

pub fn parse(line: Str) -> Command {
  // No spelling of a move drowns the seal by accident.
  claim if succeeds and result is :move(_, insists) and insists { line.has('!') }

  typed = line.trim().lower_ascii()
  words = typed.trim_suffix("!").words().list()
  match words {
    [] | ["look"] => :look
    ["log"] => :log
    ["hint"] => :hint
    ["help"] | ["?"] => :help
    ["quit"] | ["q"] => :quit
    else => :move(parse_order(words), insists: typed.ends_with("!"))
  }
}

fn parse_order(words: [Str]) -> Order {
  match words {
    ["nap" | "n", number] => :nap(parse_length(number) else fail Mistake.bad_nap)
    ["nap" | "n", ..] => fail Mistake.bad_nap
    ["climb"] => :climb
    ["lunge"] => :lunge
    [word] if parse_cell(word) is some(cell) => :swim_to(cell)
    else => {
      (right, down) = direction(words.join(" ")) else fail Mistake.unknown
      :stroke(right, down)
    }
  }
}

fn parse_length(word: Str) -> NapLength? { NapLength.of(try word.to_int()) }

fn parse_cell(word: Str) -> Cell? {
  [letter, digit] = word.bytes else return none
  Cell { column: try Column.of(Int(letter) - 'a'), depth: try Depth.of(Int(digit) - '0') }
}

table direction(name: Str) -> (Int, Int)? {
  "wait" or "w"        => (0, 0)
  "up" or "u"          => (0, -1)
  "down" or "d"        => (0, 1)
  "left" or "l"        => (-1, 0)
  "right" or "r"       => (1, 0)
  "up left" or "ul"    => (-1, -1)
  "up right" or "ur"   => (1, -1)
  "down left" or "dl"  => (-1, 1)
  "down right" or "dr" => (1, 1)
  else                 => none
}

// What an order means to a seal in this cell, if anything.
pub spec fn Order.as_seal_move(self, seal: Cell) -> SealMove? {
  match self {
    :stroke(right, down) => :swim(try seal.shifted(right, down))
    :swim_to(cell) => :swim(cell)
    :nap(length) => :nap(length)
    :climb => :climb
    :lunge => none
  }
}

pub spec fn Order.as_shark_move(self, shark: Cell) -> SharkMove? {
  match self {
    :stroke(right, down) => :swim(try shark.shifted(right, down))
    :swim_to(cell) => :swim(cell)
    :lunge => :lunge
    :nap(_) | :climb => none
  }
}

pub fn Order.for_seal(self, now: Position, insists: Bool) -> SealMove {
  claim if succeeds { insists or now.is_safe(result) }

  // The move is the one that was typed. Above all, a nap is as long as its player said.
  claim if succeeds { @as_seal_move(now.seal) == result }

  // It's accepted whenever the rules allow it, unless it would drown a seal that didn't insist.
  claim succeeds
    == (@as_seal_move(now.seal) is some(typed)
      and now.refuse_seal(typed) is none
      and (insists or now.is_safe(typed)))

  move: SealMove = match self {
    :stroke(right, down) => :swim(now.seal.shifted(right, down) else fail Refusal.not_under_water)
    :swim_to(cell) => :swim(cell)
    :nap(length) => :nap(length)
    :climb => :climb
    :lunge => fail Mistake.only_for_shark
  }

  // A move that isn't allowed at all shouldn't be offered as one to insist on.
  if now.refuse_seal(move) is some(refusal) { fail refusal }
  if not insists and not now.is_safe(move) { fail Mistake.would_drown }
  move
}

pub fn Order.for_shark(self, now: Position) -> SharkMove {
  claim if succeeds {
    @as_shark_move(now.shark) == result
  } else {
    @as_shark_move(now.shark) is none
  }

  match self {
    :stroke(right, down) => :swim(now.shark.shifted(right, down) else fail Refusal.not_under_water)
    :swim_to(cell) => :swim(cell)
    :lunge => :lunge
    :nap(_) | :climb => fail Mistake.only_for_seal
  }
}
