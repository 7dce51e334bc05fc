// Reads what a player types.
import ./sea { Cell, Column, Depth, NapLength }

// A move as the player put it, which may not be one that its side can make.
pub type Order = stroke(right: Int, down: Int) | swim_to(Cell) | nap(NapLength) | climb | lunge

// A line that ends in ! insists on its move, even if the seal would drown.
pub type Command = move(Order, insists: Bool) | look | help | quit

pub table Mistake | message: Str {
  unknown         | "That isn't a command. Type help to see them."
  bad_nap         | "Say how many turns to sleep, from 1 to 5, as in: nap 3"
}

pub fn parse(line: Str) -> Command {
  typed = line.trim().lower_ascii()
  words = typed.trim_suffix("!").words().list()
  match words {
    [] | ["look"] => :look
    ["help"] | ["?"] => :help
    ["quit"] | ["q"] => :quit
    else => :move(parse_order(words), insists: typed.ends_with("!"))
  }
}

fn parse_order(words: [Str]) -> Order {
  match words {
    ["nap" | "n", number] => :nap(parse_length(number) else fail Mistake.bad_nap)
    ["nap" | "n", ..] => fail Mistake.bad_nap
    ["climb"] => :climb
    ["lunge"] => :lunge
    [word] if parse_cell(word) is some(cell) => :swim_to(cell)
    else => {
      (right, down) = direction(words.join(" ")) else fail Mistake.unknown
      :stroke(right, down)
    }
  }
}

fn parse_length(word: Str) -> NapLength? { NapLength.of(try word.to_int()) }

fn parse_cell(word: Str) -> Cell? {
  [letter, digit] = word.bytes else return none
  Cell { column: try Column.of(Int(letter) - 'a'), depth: try Depth.of(Int(digit) - '0') }
}

table direction(name: Str) -> (Int, Int)? {
  "wait" or "w"        => (0, 0)
  "up" or "u"          => (0, -1)
  "down" or "d"        => (0, 1)
  "left" or "l"        => (-1, 0)
  "right" or "r"       => (1, 0)
  "up left" or "ul"    => (-1, -1)
  "up right" or "ur"   => (1, -1)
  "down left" or "dl"  => (-1, 1)
  "down right" or "dr" => (1, 1)
  else                 => none
}
