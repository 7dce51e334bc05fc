// The water: a ring of columns, the zones of light in it, and the spiral that a sleeper follows.
part proof_only/sea_shape

pub const column_count = 7
pub const floor_depth = 7
pub const longest_nap = 5

// The last column is next to the first, so a body that keeps drifting right goes round in circles.
pub type Column = Int where 0 <= it < column_count

// Depth 0 is the surface.
pub type Depth = Int where 0 <= it <= floor_depth

pub type NapLength = Int where 1 <= it <= longest_nap

pub data Cell { column: Column, depth: Depth }

// A cell is named by its column's letter and its depth, as in C4.
pub Cell is Shown {
  fn text(self) -> Text { "{column_letter(@column)}{@depth}" }
}

pub const cell_count = column_count * (floor_depth + 1)

pub const underwater_cells: List<Cell> = List.filled_by(column_count * floor_depth, at => Cell {
  column: at % column_count,
  depth: 1 + at / column_count,
})

// Numbers the cells from 0, for tables that hold something for each.
pub fn Cell.index(self) -> Int { @depth * column_count + @column }

pub fn column_letter(column: Column) -> Char { Char('A' + u8(column)) }

// `reach` is the farthest that the shark can lunge at a cell in the zone.
pub table Zone | reach: Int {
  sunlit       | 3
  twilight     | 2
  midnight     | 1
}

pub table zone_at(depth: Depth) -> Zone {
  0..=3 => :sunlit
  4..=5 => :twilight
  else  => :midnight
}

// The cell that is so many columns to the right and rows down, if that is under water.
pub fn Cell.shifted(self, right: Int, down: Int) -> Cell? {
  claim (result is not none) == (1 <= @depth + down <= 7)
  claim if result is some(to) {
    to.depth == @depth + down and (@column + right - to.column) % 7 == 0
  }

  depth = @depth + down
  if depth < 1 or depth > floor_depth { return none }
  Cell { column: (@column + right).floor_mod(column_count), depth }
}

// Counts columns the short way round the ring.
pub fn columns_apart(a: Cell, b: Cell) -> Int {
  claim 0 <= result <= 3
  claim (a.column + result) % 7 == b.column or (b.column + result) % 7 == a.column

  gap = (a.column - b.column).abs()
  min(gap, column_count - gap)
}

pub fn rows_apart(a: Cell, b: Cell) -> Int { (a.depth - b.depth).abs() }

// Counts the shark's strokes from one cell to the other. It can't swim diagonally.
pub fn distance(a: Cell, b: Cell) -> Int { columns_apart(a, b) + rows_apart(a, b) }

pub fn is_within_reach(shark: Cell, target: Cell) -> Bool {
  // Reach is counted across plus up or down, and depends on how deep the target is.
  claim result
    == (columns_apart(shark, target) + (shark.depth - target.depth).abs()
      <= [3, 3, 3, 3, 2, 2, 1, 1][target.depth])

  distance(shark, target) <= zone_at(target.depth).reach
}

// Where a seal that fell asleep in `start` is after so many turns. It drifts one column to the
// right on every turn, and sinks one row on every second turn until it meets the sea floor.
pub fn spiral(start: Cell, turns: NapLength) -> Cell {
  Cell {
    column: (start.column + turns) % column_count,
    depth: min(start.depth + turns / 2, floor_depth),
  }
}

// The cell that a sleeper drifts into if it sleeps on. There is none after the longest nap there
// is.
pub fn next_in_spiral(start: Cell, slept: NapLength) -> Cell? {
  spiral(start, try NapLength.of(slept + 1))
}
