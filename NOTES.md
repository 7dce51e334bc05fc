# Notes

## Rules that must always hold

1. A sleeping seal follows its spiral for exactly the turns it chose. Nothing steers it or wakes it,
   and only being caught cuts a nap short. A person's seal sleeps for the turns that they typed.
2. At every level, the computer seal never starts a nap that leaves too little air to surface, and
   never drowns.
3. At every level, the shark, whether the computer or a person, is never told when the seal will
   wake. The two sides share no luck, with each other or with the sea. A nap's length is only told
   once the seal has woken, or has been caught, which ends the game.
4. The seal is only ever caught asleep, by a lunge that was within the shark's reach.
5. The seal wins only by sleeping enough and getting back to the surface. It loses only by being
   caught, by drowning, or by ending its last dive short of rest.
6. A line that the game refuses costs no turn and changes nothing.
7. The level changes only the computer's choices. In the same position, the allowed moves, their
   results, the board, the outlook and the hint are the same at every level.
8. The log lists each nap once it has ended, and never before. The rest in a dive's list adds up to the
   gain in its heading.
9. A seed and a set of moves play the same game, however often `log` is typed. The seed would give away
   the computer's choices, so it's only told on the last line, and no move can be made after that.
10. `quit`, the end of input (Ctrl-D) and Ctrl-C leave any prompt with the same log and replay line.
    After Ctrl-C no more is read, and a line that wasn't finished isn't played.
11. Every line of every game, and of `--help`, fits in 80 columns. A complaint about a bad option may
    be longer.
12. Once output can't be written, the game stops without waiting for another line.

## Other rules that a player would notice

- The spiral goes one column right on every turn, and one row down on every second turn. On the sea
  floor it goes on circling without sinking.
- Each dive starts where the last one surfaced, with the shark at depth 3 in a random column.
- The seal and the shark may share a cell. Only a lunge bites.
- The shark sees that the seal is asleep, and for how long it has slept.
- A close call is a lunge that the seal woke in time for, or a turn that it slept through although a
  lunge would have caught it.
- A move that would drown the seal is refused unless its line ends in `!`. A nap with more turns
  than the seal has air is always refused. A fatal nap runs its course, and the seal drowns on waking.
- A spent shark can't swim, and its player isn't asked for moves until the next dive.
- A perfect seal that a perfect shark would be sure to catch still tries the naps that it needs. So
  it never runs out of dives, and a shark can only beat it by catching it.
- An easy or normal shark measures the way to its aim as reach is measured, and ties go in the order
  wait, down, right, left, up. After a fifth turn of sleep, a normal one aims at the seal itself.
- The first line ends with the level. The replay line names any level but `perfect`.
- When a person loses at perfect or normal, the line before the replay line suggests the next level
  down. Nothing is suggested after a win, a quit, a watched game or a loss at easy.
- `hint` takes a nap as given, even where a perfect seal would have swum or climbed, and tells how long
  one would sleep if it had to nap there. Once the nap outlasts every such length, it says that a
  perfect seal would have woken by now.
- A hint that offers three or more naps breaks after the second, and its second line begins with `or`.
  Other hints take one line.
- Away from a prompt, Ctrl-C plays on to the next prompt or the end of the game, and then prints the log
  and the replay line. A second Ctrl-C, or another signal such as a hangup, ends the program at once
  with neither. `Ctrl-\` may also print the runtime's stacks on standard error.
- The exit code is 0 whoever wins, and 2 for a bad option or input that can't be read. It's 101 if
  output couldn't be written, which is said on standard error. After Ctrl-C the program ends by that
  signal, so a shell reports 130. A closed pipe ends it quietly, with 141.
