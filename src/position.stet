// A position is what both players can see. This module says which moves it allows and what they
// cost, for the game itself and for the computer's look ahead.
import ./sea { Cell, Column, NapLength }

pub const full_air = 16
pub const most_dives = 5
pub const rest_per_dive = 4
pub const shallowest_nap = 2
pub const shark_start_depth = 3

pub type Air = Int where 0 <= it <= full_air
pub type DiveCount = Int where 1 <= it <= most_dives

pub data Position {
  dives: DiveCount,
  dive: Size,  // This counts from 1, and is 0 before the first dive.
  rest: Size,
  air: Air,
  seal: Cell,
  shark: Cell,
  has_lunge: Bool,  // The shark has one lunge in each dive, and can't swim once it has used it.
}

// To tread water, either player swims to the cell that it is in.
pub type SealMove = swim(Cell) | nap(NapLength) | climb
pub type SharkMove = swim(Cell) | lunge

// The shark's strokes, as columns to the right and rows down: wait, down, left, right and up.
// A perfect shark breaks its ties in this order, so changing it would change games and hints. Easy
// and normal have an order of their own, `strokes_by_habit`, with right before left.
pub const shark_strokes = [(0, 0), (0, 1), (-1, 0), (1, 0), (0, -1)]

pub table Refusal   | message: Str {
  too_far_for_seal  | "The seal swims one cell at a time."
  too_far_for_shark | "The shark swims one cell at a time, and not diagonally."
  not_under_water   | "Swim between depths 1 and 7. The seal surfaces by typing climb."
  not_diving        | "The seal is at the surface, and has to swim down."
  too_shallow       | "It's too rough to sleep here. Swim down to depth 2 or deeper."
  out_of_breath     | "The seal hasn't the air for that."
  no_target         | "There's no spiral to lunge at. The seal is awake, or is about to wake."
  out_of_reach      | "The next cell of the seal's spiral is out of reach."
  shark_is_spent    | "The shark is spent until the next dive."
}

// Sleep deepens as it goes on. A nap of one turn gives no rest, and is only good as a feint.
pub table rest_from(length: NapLength) -> Size {
  1 => 0
  2 => 1
  3 => 2
  4 => 4
  5 => 6
}

claim every length: NapLength { rest_from(length) == [0, 1, 2, 4, 6][length - 1] }

pub fn Position.before_first_dive(dives: DiveCount) -> Position {
  seal = Cell { column: sea.column_count / 2, depth: 0 }
  shark = Cell { column: 0, depth: shark_start_depth }
  Position { dives, dive: 0, rest: 0, air: full_air, seal, shark, has_lunge: true }
}

pub fn Position.rest_goal(self) -> Size { @dives * rest_per_dive }
pub fn Position.is_rested(self) -> Bool { @rest >= @rest_goal() }

// The climb takes one air for each row, so the seal drowns if this is negative.
pub fn Position.spare_air(self) -> Int { @air - @seal.depth }

pub fn Position.spare_air_after_nap(self, length: NapLength) -> Int {
  @air - length - sea.spiral(@seal, length).depth
}

// Whether the seal can still surface once this move is over.
pub fn Position.is_safe(self, move: SealMove) -> Bool {
  match move {
    :swim(to) => to.depth < @air
    :nap(length) => @spare_air_after_nap(length) >= 0
    :climb => true
  }
}

// The longest nap that leaves enough air to surface, or 0 if the seal can't afford any nap here.
pub fn Position.longest_safe_nap(self) -> Int {
  claim 0 <= result <= sea.longest_nap
  claim every length: NapLength {
    (length <= result) == (@seal.depth >= shallowest_nap and @spare_air_after_nap(length) >= 0)
  }

  if @seal.depth < shallowest_nap { return 0 }
  var longest = 0
  while longest < sea.longest_nap and @spare_air_after_nap(longest + 1) >= 0 { longest += 1 }
  longest
}

// Whether a shark that guessed right could strike during this nap. The first turn of a nap is free,
// and the shark needs a move for the lunge itself, so it has two strokes fewer than the turn's
// number.
pub fn Position.can_be_caught_napping(self, length: NapLength) -> Bool {
  if not @has_lunge { return false }
  for turn in 2..=length {
    target = sea.spiral(@seal, turn)
    if sea.distance(@shark, target) - (turn - 2) <= sea.zone_at(target.depth).reach { return true }
  }

  false
}

pub fn Position.refuse_seal(self, move: SealMove) -> Refusal? {
  claim (result is none) == match move {
    :swim(to) => @air > 0
      and to.depth > 0
      and sea.columns_apart(@seal, to) <= 1
      and (to.depth - @seal.depth).abs() <= 1
    :nap(length) => @seal.depth >= 2 and length <= @air
    :climb => @seal.depth > 0
  }

  match move {
    :swim(to) if to.depth == 0 => :not_under_water
    :swim(to) if sea.columns_apart(@seal, to) > 1 or sea.rows_apart(@seal, to) > 1 =>
      :too_far_for_seal
    :swim(_) if @air == 0 => :out_of_breath
    :nap(_) if @seal.depth < shallowest_nap => :too_shallow
    :nap(length) if length > @air => :out_of_breath
    :climb if @seal.depth == 0 => :not_diving
    :swim(_) | :nap(_) | :climb => none
  }
}

// `target` is the next cell of the seal's spiral, or none if it has no spiral left to follow.
pub fn Position.refuse_shark(self, move: SharkMove, target: Cell?) -> Refusal? {
  claim (result is none) == match move {
    :swim(to) => to == @shark
      or (@has_lunge
        and to.depth > 0
        and sea.columns_apart(@shark, to) + (to.depth - @shark.depth).abs() == 1)
    :lunge => @has_lunge and target is some(cell) and sea.is_within_reach(@shark, cell)
  }

  match move {
    :swim(to) if to == @shark => none
    _ if not @has_lunge => :shark_is_spent
    :swim(to) if to.depth == 0 => :not_under_water
    :swim(to) => if sea.distance(@shark, to) > 1 { :too_far_for_shark } else { none }
    :lunge => {
      cell = target else return :no_target
      if sea.is_within_reach(@shark, cell) { none } else { :out_of_reach }
    }
  }
}

// The cells that the seal can swim to and still surface, deepest first.
pub fn Position.safe_swims(self) -> List<Cell> {
  claim every to in result { @is_safe(:swim(to)) }

  var cells = List<Cell>()
  for down in [1, 0, -1] {
    for right in [0, -1, 1] {
      if @seal.shifted(right, down) is some(to) and @is_safe(:swim(to)) { cells.push(to) }
    }
  }

  cells
}

pub fn Position.next_dive(self, shark_column: Column) -> Position {
  shark = Cell { column: shark_column, depth: shark_start_depth }
  Position { ..self, dive: @dive + 1, air: full_air, shark, has_lunge: true }
}

pub fn Position.after_swim(self, to: Cell) -> Position {
  Position { ..self, seal: to, air: @air - 1 }
}

// The seal is still asleep here, and only gets its rest when it wakes.
pub fn Position.after_drift(self, turns: NapLength) -> Position {
  Position { ..self, seal: sea.spiral(@seal, turns), air: @air - turns }
}

pub fn Position.after_nap(self, length: NapLength) -> Position {
  Position { ..@after_drift(length), rest: @rest + rest_from(length) }
}

pub fn Position.after_climb(self) -> Position {
  Position { ..self, seal: Cell { ..@seal, depth: 0 }, air: @spare_air() }
}
