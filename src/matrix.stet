// Solves a game in which two players each choose once, in secret, and one's gain is the other's
// loss. The answer is a mix for each player: the odds with which to pick each choice.

pub data Solution { value: F64, row_mix: List<F64>, column_mix: List<F64> }

// Anything nearer to zero than this is taken for rounding error.
const noise = 1e-11

// `columns[c][r]` is what the row player gets, from 0 to 1, when row r meets column c.
//
// With 1 added to each payoff, the column player's problem is a linear program: make the columns'
// weights add up to as much as possible, while no row pays more than 1. This is the simplex method.
pub fn solve(columns: [List<F64>]) -> Solution {
  require columns.size > 0 and columns[0].size > 0

  claim result.row_mix.size == columns[0].size

  var tableau = Tableau.new(columns)
  while tableau.entering_variable() is some(variable) {
    tableau.pivot(tableau.leaving_row(variable), variable)
  }

  tableau.solution(columns.size)
}

// The variables are the columns' weights, and then each row's slack. Each equation has a
// coefficient for each variable, followed by its right-hand side.
type Tableau {
  equations: List<List<F64>>,
  objective: List<F64>,
  basis: List<Int>,  // the variable that each equation is solved for
}

fn Tableau.new(columns: [List<F64>]) -> Tableau {
  row_count = columns[0].size
  variable_count = columns.size + row_count
  equations = List.filled_by(row_count, row => {
    var equation = List.filled(variable_count + 1, 0.0)
    for index, column in columns { equation[index] = column[row] + 1.0 }
    equation[columns.size + row] = 1.0
    equation[variable_count] = 1.0
    equation
  })

  Tableau {
    equations,
    objective: List.filled_by(variable_count + 1, at => if at < columns.size { -1.0 } else { 0.0 }),
    basis: List.filled_by(row_count, row => columns.size + row),
  }
}

fn Tableau.right_side(self) -> Int { @objective.size - 1 }

// Taking the lowest variable, here and in a tie below, is Bland's rule, which prevents cycles.
fn Tableau.entering_variable(self) -> Int? {
  @objective[..@right_side()].find_where(cost => cost < -noise)
}

fn Tableau.leaving_row(self, variable: Int) -> Int {
  var best: Int? = none, best_limit = F64.infinity()
  for row, equation in @equations {
    if equation[variable] <= noise { continue }
    limit = equation[@right_side()] / equation[variable]
    is_tie_winner = limit == best_limit and best is some(other) and @basis[row] < @basis[other]
    if limit < best_limit or is_tie_winner {
      best = row
      best_limit = limit
    }
  }

  best else panic("every payoff is positive, so some row limits every weight")
}

fn Tableau.pivot(edit self, row: Int, variable: Int) {
  scale = @equations[row][variable]
  solved = @equations[row].map(coefficient => coefficient / scale)
  for edit equation in @equations { eliminate(edit equation, solved, variable) }
  eliminate(edit @objective, solved, variable)
  @equations[row] = solved
  @basis[row] = variable
}

fn eliminate(edit equation: [F64], solved: [F64], variable: Int) {
  factor = equation[variable]
  for at, coefficient in solved { equation[at] -= factor * coefficient }
}

fn Tableau.solution(self, column_count: Size) -> Solution {
  total = @objective[@right_side()]
  var column_mix = List.filled(column_count, 0.0)
  for row, variable in @basis {
    if variable < column_count {
      column_mix[variable] = share(@equations[row][@right_side()], total)
    }
  }

  // The row player's mix is the solution of the dual problem, which is left under the slacks.
  row_mix = @objective[column_count..@right_side()].map(weight => share(weight, total))
  Solution { value: 1.0 / total - 1.0, row_mix, column_mix }
}

fn share(weight: F64, total: F64) -> F64 {
  if weight < noise { 0.0 } else { weight / total }
}
