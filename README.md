# A Nap on the Way Down

A pursuit game for the terminal. An elephant seal must sleep to win, and each nap commits it to a
spiral that a shark can see coming. Only the seal knows when it will wake.

    stet build
    tmp/main                            # play the seal
    tmp/main shark                      # play the shark
    tmp/main watch                      # watch the computer play both
    tmp/main seal --dives 1 --seed 7    # a short game, with the same luck each time

## How to play

The seal has 3 dives in which to get 12 rest, and wins when it surfaces with that much. The shark
wins if the seal is caught, drowns or runs out of dives. `--dives` gives from 1 to 5 dives, and the
seal needs 4 rest for each.

    Dive 1 of 3   Air [##############--] 14   Rest [------------] 0 of 12
          A   B   C   D   E   F   G
      0   ~   ~   ~   ~   ~   ~   ~   surface
      1   .   .   .   .   .   .   .   + sunlit: a lunge reaches 3
      2   .   .   .   .   S   1   .   |
      3   3   .   .   .   .   .   2   |
      4   .   X4  5   .   .   .   .   + twilight: a lunge reaches 2
      5   .   .   .   .   .   .   .   |
      6   .   .   .   .   .   .   .   + midnight: a lunge reaches 1
      7   .   .   .   .   .   .   .   |
    Nap for      1      2      3      4      5
    Rest        +0     +1     +2     +4     +6
    Outlook   safe  risky  risky  risky  risky

S is the seal, X is the shark, and the digits are the spiral that the seal would drift along. The
columns form a ring, so G is next to A. The players take turns.

- **Swim** one cell with `up`, `down`, `left`, `right` or a cell's name, or `wait`. Only the seal
  can go diagonally, as in `down left`.
- **`nap 3`** puts the seal to sleep for 3 turns, at depth 2 or deeper. Until it wakes, only the
  shark has moves. A nap of one turn is a feint.
- **`lunge`** strikes the next cell of the spiral, once in each dive. A seal that sleeps on is caught.
  If it wakes instead, the shark is spent for the rest of the dive. Deep water shortens its reach.
- **`climb`** ends the dive, and takes 1 air for each row. Every other turn takes 1 of the dive's 16.
- **`log`** charts each dive's depth, rest and close calls, and is also printed at the end. `hint`
  shows how the computer values the position. There are also `look`, `help` and `quit`.

The computer works out the seal's chance from every position before the game starts, going backward
from the last breath of the last dive. It solves each nap as a guessing game, so both of its players
bluff. When it plays itself, the seal wins about 46% of games.

## What's proved

- A sleeping seal takes one step along its spiral on each turn, whatever the shark does, and wakes
  after exactly the turns it chose, unless it's caught first.
- The computer seal never starts a nap that leaves too little air to surface, and never drowns.
- Naps of different lengths look exactly alike until the shorter one ends. The compiler keeps the
  length private to the referee, and the computer shark and the screens are given only what's visible.
- The seal is only caught asleep, by a lunge from within reach.
- Rest only comes from finished naps, and the seal only wins at the surface, with enough of it.
- A move that's refused changes nothing.

## What's only tested

- The spiral's shape, the shark's reach, which strokes are allowed and the rest that each nap gives.
  The proofs take these as the rules.
- How well the computer plays. Its mixes are checked against every path that the shark could take,
  and its values against positions worked out by hand and thousands of played games.
- Reading commands, and all that's printed: the board, the outlook of each nap, hints and the log.

That the computer's moves are allowed ones is checked on every turn.
