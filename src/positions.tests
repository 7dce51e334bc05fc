// A helper for the tests of other modules.
import ./position { DiveCount, Position }
import ./sea { Cell }

// Every position in which the seal can be awake and to move. The sea is a ring, so the seal is only
// put in one column. All rest beyond the goal is alike, and so are all the cells of a spent shark.
pub fn every_position(dives: DiveCount) -> List<Position> {
  first = Position.before_first_dive(dives)
  var positions = List<Position>()
  for dive in 1..=dives {
    for rest in 0..=first.rest_goal() {
      for depth in 0..=sea.floor_depth {
        // The seal is only at the surface with a full breath, and before it has all its rest.
        if depth == 0 and rest == first.rest_goal() { continue }
        least_air = if depth == 0 { position.full_air } else { depth }
        for air in least_air..=position.full_air - depth {
          now = Position { ..first, dive, rest, air, seal: Cell { ..first.seal, depth } }
          for shark in sea.underwater_cells { positions.push(Position { ..now, shark }) }
          positions.push(Position { ..now, has_lunge: false })
        }
      }
    }
  }

  positions
}
