// The helpers that several modules' tests share. There are no tests here.
import random { Rng }
import ./game { Nap, Scene }
import ./position { Air, DiveCount, Position }
import ./sea { Cell, NapLength }

// Reads a name such as "C4".
pub fn cell(name: Str) -> Cell {
  Cell { column: Int(name[0] - 'A'), depth: Int(name[1] - '0') }
}

// A position in which the shark has its lunge. Unless the caller says otherwise, it's in the first
// of the game's `dives`, and the seal has no rest yet.
pub fn diving(
  seal: Str,
  shark: Str,
  air: Air,
  dives: DiveCount,
  dive: Size = 1,
  rest: Size = 0,
) -> Position {
  Position { dives, dive, rest, air, seal: cell(seal), shark: cell(shark), has_lunge: true }
}

// The seal fell asleep in `start` so many turns ago, and the shark hasn't moved since.
pub fn napping(start: Position, slept: NapLength) -> Scene {
  Scene { position: start.after_drift(slept), phase: :asleep(Nap { start, slept }) }
}

// Every position in which the seal can be awake and to move. The sea is a ring, so the seal is only
// put in one column. All rest beyond the goal is alike, and so are all the cells of a spent shark.
pub fn every_position(dives: DiveCount) -> List<Position> {
  first = Position.before_first_dive(dives)
  var positions = List<Position>()
  for dive in 1..=dives {
    for rest in 0..=first.rest_goal() {
      for depth in 0..=sea.floor_depth {
        // The seal is only at the surface with a full breath, and before it has all its rest.
        if depth == 0 and rest == first.rest_goal() { continue }
        least_air = if depth == 0 { position.full_air } else { depth }
        for air in least_air..=position.full_air - depth {
          now = Position { ..first, dive, rest, air, seal: Cell { ..first.seal, depth } }
          for shark in sea.underwater_cells { positions.push(Position { ..now, shark }) }
          positions.push(Position { ..now, has_lunge: false })
        }
      }
    }
  }

  positions
}

// A move for either side, a question or a mistake.
pub fn any_line(edit rng: Rng) -> Text {
  lines =
    "d,d,d,dl,r,u,w,w,nap 1,nap 3,nap 5!,climb,lunge,look,log,hint,help,when".split(',').list()
  lines[rng.below(lines.size)]
}

// The lines that a terminal of 80 columns would wrap.
pub fn wide_lines(shown: Str) -> List<Str> { shown.lines().filter(line => line.size > 80) }

// The lines under the `close calls` row of each chart that was shown.
pub fn listed_naps(shown: Str) -> List<List<Text>> {
  shown.split_text("\n\n").filter_map(paragraph => {
    from_row = try paragraph.cut_text("\nclose calls |").1
    from_row.split('\n').list()[1..].map(line => copy line)
  })
}
