// These functions exist only to be proved. They say how the spiral and the shark's reach change
// from one turn or one depth to the next.
part of sea

// `spiral` jumps to any turn, and this says what each single turn does.
pub proof fn spiral_goes_a_step_at_a_time(start: Cell, turn: NapLength) {
  spec from = if turn == 1 { start } else { spiral(start, turn - 1) }
  spec to = spiral(start, turn)
  claim to.column == if from.column == 6 { 0 } else { from.column + 1 }
  claim to.depth == if turn is 2 | 4 and from.depth < 7 { from.depth + 1 } else { from.depth }
}

pub proof fn deeper_is_never_easier_to_reach(shallow: Depth, deep: Depth) {
  require shallow <= deep
  claim zone_at(deep).reach <= zone_at(shallow).reach
}
