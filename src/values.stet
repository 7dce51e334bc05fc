// The value of every position: the seal's chance of winning from it, if both sides play perfectly.
//
// Every move uses air, and every dive leaves one fewer. So the table is filled backward, from the
// last breath of the last dive, and each value only needs ones that are already there.
import ./duel { Duel }
import ./position { Air, DiveCount, Position, SealMove }
import ./sea { Cell }

// A win counts for this much less for each turn that it takes. That's too little to change a real
// decision, but it keeps a seal that is sure to win from dawdling, and a beaten shark trying.
const haste = 1e-5

// Chances that differ by less than this share count as equal, so that rounding doesn't decide
// between two moves. It's a share because a faint chance, however faint, is better than none.
const tie = 1e-7

pub fn are_tied(one: F64, other: F64) -> Bool { (one - other).abs() <= tie * max(one, other) }

// `chances` is for positions with the seal awake and to move. The sea is a ring, so only the gap
// between the two columns matters, and the table is filled with the seal in the first column.
pub type Values { dives: DiveCount, chances: List<F64> }

// There's a slot for each cell that the shark can be in, and one for a shark that is spent.
const shark_slots = sea.cell_count + 1

pub fn Values.new(dives: DiveCount) -> Values {
  first = Position.before_first_dive(dives)
  size = dives * first.rest_goal() * (position.full_air + 1) * (sea.floor_depth + 1) * shark_slots
  var values = Values { dives, chances: List.filled(size, 0.0) }
  for dive in reverse 1..=dives {
    for air in 1..=position.full_air {
      for rest in 0..first.rest_goal() {
        for depth in 0..=sea.floor_depth {
          if not can_be_at(depth, air) { continue }
          values.fill(Position { ..first, dive, rest, air, seal: Cell { column: 0, depth } })
        }
      }
    }
  }

  values
}

// The seal took at least one air for each row on the way down, and needs the same to get back.
fn can_be_at(depth: sea.Depth, air: Air) -> Bool {
  if depth == 0 { air == position.full_air } else { depth <= air <= position.full_air - depth }
}

// Fills in this position for every state of the shark.
fn Values.fill(edit self, now: Position) {
  @record(Position { ..now, has_lunge: false })
  for shark in sea.underwater_cells { @record(Position { ..now, shark, has_lunge: true }) }
}

fn Values.record(edit self, now: Position) {
  var best = if @nap_duel(now) is some(nap) { nap.value } else { 0.0 }
  for (_, chance) in @plain_moves(now) { best = max(best, chance) }
  @chances[slot(now)] = best
}

fn slot(now: Position) -> Int {
  gap = (now.shark.column - now.seal.column).floor_mod(sea.column_count)
  shark = if now.has_lunge { Cell { ..now.shark, column: gap }.index() } else { sea.cell_count }
  stage = (now.dive - 1) * now.rest_goal() + now.rest
  breath = stage * (position.full_air + 1) + now.air
  (breath * (sea.floor_depth + 1) + now.seal.depth) * shark_slots + shark
}

// The seal's chance when it's awake and to move.
pub fn Values.seal_to_move(self, now: Position) -> F64 {
  require now.dives == @dives and can_be_at(now.seal.depth, now.air)

  if now.is_rested() { return @surfaced(now.after_climb()) }
  @chances[slot(now)]
}

// The seal's chance when it's awake and the shark is to move.
pub fn Values.shark_to_move(self, now: Position) -> F64 {
  var least = 1.0
  for (right, down) in position.shark_strokes {
    shark = now.shark.shifted(right, down) else continue
    least = min(least, @seal_to_move(Position { ..now, shark }))
  }

  least
}

// The seal's chance between dives, before it knows which column the shark will be in.
pub fn Values.surfaced(self, now: Position) -> F64 {
  if now.is_rested() {
    return 1.0 - haste * F64(now.dive * position.full_air - now.air)
  }

  if now.dive == now.dives { return 0.0 }

  var total = 0.0
  for column in 0..sea.column_count { total += @seal_to_move(now.next_dive(column)) }
  total / F64(sea.column_count)
}

// The guessing game that a nap here would start. There is none once the shark is spent.
pub fn Values.nap_duel(self, now: Position) -> Duel? {
  if not now.has_lunge { return none }
  duel.solve(now, woken => @seal_to_move(woken))
}

// The seal's safe moves that involve no guessing, each with the chance that it leaves.
pub fn Values.plain_moves(self, now: Position) -> List<(SealMove, F64)> {
  claim every option in result { now.is_safe(option.0) }

  var moves = List<(SealMove, F64)>()
  if now.seal.depth > 0 { moves.push((:climb, @surfaced(now.after_climb()))) }
  if not now.has_lunge {
    for length in reverse 1..=now.longest_safe_nap() {
      moves.push((:nap(length), @seal_to_move(now.after_nap(length))))
    }
  }

  for to in now.safe_swims() { moves.push((:swim(to), @shark_to_move(now.after_swim(to)))) }
  moves
}
