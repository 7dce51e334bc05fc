// A helper for the tests of other modules.
import ./sea { Cell }

// Reads a name such as "C4".
pub fn cell(name: Str) -> Cell {
  Cell { column: Int(name[0] - 'A'), depth: Int(name[1] - '0') }
}
