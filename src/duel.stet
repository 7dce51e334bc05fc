// A nap is a guessing game. The seal picks a length, and the shark, which isn't told it, picks a
// plan to follow until the seal wakes. This module works out the best mix of each.
import ./matrix
import ./position { Position, SharkMove }
import ./sea { Cell, NapLength }

// The shark's move after each turn of sleep. A plan ends at its lunge, if it has one.
pub type Plan = List<SharkMove>

// `length_mix` has the odds of a nap of one turn, two turns and so on, for the safe lengths only.
pub data Duel { value: F64, length_mix: List<F64>, plans: List<Plan>, plan_mix: List<F64> }

// The seal supposes that the shark may, very rarely, fail to lunge. So a seal that a perfect shark
// would always catch still tries the nap that it needs, and doesn't just give up.
const shark_slip = 1e-4

// The shark supposes that any length is just possible, so that it punishes a reckless nap too.
const seal_slip = 1e-9

// The search stops when no plan would gain the shark more than this.
const tolerance = 1e-8

// Solves a nap against a shark that still has its lunge, or returns none if the seal can't afford
// any nap here. `worth` gives the seal's chance of winning from a position in which it has woken.
//
// The shark has too many plans to list. So this solves the game for the few found so far, and adds
// the best answer to the seal's mix, until the best answer is no better than those it has.
pub fn solve(start: Position, worth: fn(Position) -> F64) -> Duel? {
  require start.has_lunge

  claim if result is some(duel) { duel.length_mix.size == start.longest_safe_nap() }

  longest = start.longest_safe_nap()
  if longest == 0 { return none }

  stakes = List.filled_by(longest, at => Stakes.new(start, at + 1, worth))
  var plans: List<Plan> = [best_plan(start, stakes, List.filled(longest, 1.0))]
  var payoffs = plans.map(plan => payoffs_of(plan, stakes))
  loop {
    solution = matrix.solve(payoffs)
    answer = best_plan(start, stakes, solution.row_mix)
    paid = payoffs_of(answer, stakes)
    if plans.has(answer) or average(paid, solution.row_mix) > solution.value - tolerance {
      return Duel {
        value: solution.value,
        length_mix: solution.row_mix,
        plans,
        plan_mix: solution.column_mix,
      }
    }

    plans.push(answer)
    payoffs.push(paid)
  }
}

fn average(payoffs: [F64], mix: [F64]) -> F64 {
  var total = 0.0
  for at, odds in mix { total += odds * payoffs[at] }
  total
}

// What a nap of one length is worth to the seal, if it lives to wake.
type Stakes {
  with_shark_at: [F64; sea.cell_count],  // This is filled in where the shark could be by then.
  with_shark_spent: F64,
}

fn Stakes.new(start: Position, length: NapLength, worth: fn(Position) -> F64) -> Stakes {
  woken = start.after_nap(length)
  var with_shark_at = [0.0; sea.cell_count]
  for shark in sea.underwater_cells {
    if sea.distance(start.shark, shark) > length { continue }
    with_shark_at[shark.index()] = worth(Position { ..woken, shark })
  }

  Stakes { with_shark_at, with_shark_spent: worth(Position { ..woken, has_lunge: false }) }
}

// What each length of nap is worth to the seal against this plan.
fn payoffs_of(plan: Plan, stakes: [Stakes]) -> List<F64> {
  List.filled_by(stakes.size, at => match plan.get(at) {
    some(:swim(to)) => stakes[at].with_shark_at[to.index()]
    some(:lunge) => stakes[at].with_shark_spent
    none => shark_slip * stakes[at].with_shark_spent
  })
}

// A move of the shark's, and what the seal gets from the naps that are still going on.
data Choice { move: SharkMove, cost: F64 }

// Finds the plan that leaves least to a seal with this mix, by working backward from the last turn.
fn best_plan(start: Position, stakes: [Stakes], length_mix: [F64]) -> Plan {
  var choices = [[Choice { move: :lunge, cost: 0.0 }; sea.cell_count]; sea.longest_nap + 1]
  var cost_of_catch = 0.0
  for at in reverse 0..stakes.size {
    odds = length_mix[at] + seal_slip
    cost_of_lunge = odds * stakes[at].with_shark_spent + cost_of_catch
    target = sea.next_in_spiral(start.seal, at + 1)
    for shark in sea.underwater_cells {
      if sea.distance(start.shark, shark) > at { continue }

      var best = Choice { move: :swim(shark), cost: F64.infinity() }
      for (right, down) in position.shark_strokes {
        to = shark.shifted(right, down) else continue
        cost = odds * stakes[at].with_shark_at[to.index()] + choices[at + 1][to.index()].cost
        if cost < best.cost { best = Choice { move: :swim(to), cost } }
      }

      if target is some(cell) and sea.is_within_reach(shark, cell) and cost_of_lunge < best.cost {
        best = Choice { move: :lunge, cost: cost_of_lunge }
      }

      choices[at][shark.index()] = best
    }

    cost_of_catch += odds * shark_slip * stakes[at].with_shark_spent
  }

  follow(choices[..stakes.size], start.shark)
}

fn follow(choices: [[Choice; sea.cell_count]], from: Cell) -> Plan {
  var plan = Plan(), shark = from
  for by_cell in choices {
    move = by_cell[shark.index()].move
    plan.push(move)
    :swim(to) = move else break
    shark = to
  }

  plan
}
