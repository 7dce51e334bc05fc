# Notes

## Open questions

SPEC.md is a short brief, so these were decided here.

- **May a person start a nap that drowns the seal?** The spec forbids it only to the computer. So a
  person may, but is warned first and has to confirm.
- **Can the shark catch a seal that is awake?** No. All of the danger is in the naps, and the price
  of depth is air. A hunt on the climb would let the shark just wait at the surface.
- **Does the shark see that the seal is asleep?** Yes, and for how long it has slept. Only the turn
  on which it will wake is secret.
- **Should a short `--seed` be allowed when a person plays the shark?** It is, so that any game can be
  replayed. Whoever knows the seed can work out the computer seal's naps.

## Rules that must always hold

1. A sleeping seal follows its spiral for exactly the turns it chose. Nothing steers it or wakes it,
   and only being caught cuts a nap short. A person's seal sleeps for the turns that they typed.
2. The computer seal never starts a nap that leaves too little air to surface, and never drowns.
3. The shark, whether the computer or a person, is never told when the seal will wake. The two
   sides share no luck, with each other or with the sea.
4. The seal is only ever caught asleep, by a lunge that was within the shark's reach.
5. The seal wins only by sleeping enough and getting back to the surface. It loses only by being
   caught, by drowning, or by ending its last dive short of rest.
6. A line that the game refuses costs no turn and changes nothing.

## Other rules that a player would notice

- The spiral goes one column right on every turn, and one row down on every second turn. On the sea
  floor it goes on circling without sinking.
- Each dive starts where the last one surfaced, with the shark at depth 3 in a random column.
- The seal and the shark may share a cell. Only a lunge bites.
- A close call is a lunge that the seal woke in time for, or a turn that it slept through although a
  lunge would have caught it.
- A move that would drown the seal is refused unless its line ends in `!`. A nap with more turns
  than the seal has air is always refused. A fatal nap runs its course, and the seal drowns on waking.
- A spent shark can't swim, and its player isn't asked for moves until the next dive.
- A computer seal that a perfect shark would be sure to catch still tries the naps that it needs. So
  it never runs out of dives, and a shark can only beat it by catching it.
- The end of input is the same as `quit`. The exit code is 0 whoever wins, and 2 for a bad option or
  input that can't be read. It's 101 if output couldn't be written, and 141 if its pipe was closed.
- The seed is printed only when the game is over, since it would give away the computer's choices.
  A fresh one has up to 19 digits, since a shark could search for a short one.
