// Helpers for the tests of other modules, about the lines that are typed and printed.
import random { Rng }

// A move for either side, a question or a mistake.
pub fn any_line(edit rng: Rng) -> Text {
  lines =
    "d,d,d,dl,r,u,w,w,nap 1,nap 3,nap 5!,climb,lunge,look,log,hint,help,when".split(',').list()
  lines[rng.below(lines.size)]
}

// The lines that a terminal of 80 columns would wrap.
pub fn wide_lines(shown: Str) -> List<Str> { shown.lines().filter(line => line.size > 80) }
