fn is_near(actual: [F64], expected: [F64]) -> Bool {
  actual.size == expected.size
    and List.filled_by(actual.size, at => (actual[at] - expected[at]).abs()).all(gap => gap < 1e-9)
}

test "rock, paper, scissors is played evenly" {
  solution = solve([[0.5, 1.0, 0.0], [0.0, 0.5, 1.0], [1.0, 0.0, 0.5]])
  thirds = List.filled(3, 1.0 / 3.0)
  expect is_near([solution.value], [0.5])
  expect is_near(solution.row_mix, thirds) and is_near(solution.column_mix, thirds)
}

test "an uneven guessing game is played unevenly, and a bad choice is never played" {
  solution = solve([[1.0, 0.0], [1.0, 1.0], [0.25, 0.5]])
  expect is_near([solution.value], [0.4])
  expect is_near(solution.row_mix, [0.4, 0.6]) and is_near(solution.column_mix, [0.2, 0.0, 0.8])
}

// Few payoffs, so that there are many ties.
type Quarters = Int where 0 <= it <= 4
type RowCount = Int where 1 <= it <= 5
type Columns = List<[Quarters; 5]> where 1 <= it.size <= 12

test "neither player can do better against the other's mix" (drawn: Columns, row_count: RowCount) {
  columns = drawn.map(column => column[..row_count].map(quarters => F64(quarters) / 4.0))
  solution = solve(columns)
  expect is_near([solution.row_mix.sum(), solution.column_mix.sum()], [1.0, 1.0])
  expect (solution.row_mix + solution.column_mix).all(odds => odds >= 0.0)

  for column in columns {
    paid = List.filled_by(row_count, row => solution.row_mix[row] * column[row]).sum()
    expect paid > solution.value - 1e-9
  }

  for row in 0..row_count {
    paid = List.filled_by(columns.size, at => solution.column_mix[at] * columns[at][row]).sum()
    expect paid < solution.value + 1e-9
  }
}
