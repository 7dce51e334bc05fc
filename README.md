# A Nap on the Way Down

A pursuit game for the terminal. An elephant seal must sleep to win, and each nap commits it to a
spiral that a shark can see coming. Only the seal knows when it will wake.

    stet build
    tmp/main --level easy               # start here: play the seal against an easy shark
    tmp/main                            # play the seal against a perfect shark
    tmp/main shark                      # play the shark
    tmp/main watch                      # watch the computer play both
    tmp/main seal --dives 1 --seed 7    # a short game, with the same luck each time

Each game draws a fresh seed of up to 19 digits. Either side may give any `--seed` instead, so that any
game can be replayed. Watching or replaying a seed can give its naps away, so a fair game leaves it out.

## How to play

The seal has 3 dives in which to get 12 rest, and wins when it surfaces with that much. The shark
wins if the seal is caught, drowns or runs out of dives. `--dives` gives from 1 to 5 dives, and the
seal needs 4 rest for each.

    Dive 1 of 3   Air [##############--] 14   Rest [------------] 0 of 12
          A   B   C   D   E   F   G
      0   ~   ~   ~   ~   ~   ~   ~   surface
      1   .   .   .   .   .   .   .   + sunlit: a lunge reaches 3
      2   .   .   .   .   S   1   .   |
      3   3   .   .   .   .   .   2   |
      4   .   X4  5   .   .   .   .   + twilight: a lunge reaches 2
      5   .   .   .   .   .   .   .   |
      6   .   .   .   .   .   .   .   + midnight: a lunge reaches 1
      7   .   .   .   .   .   .   .   |
    Nap for      1      2      3      4      5
    Rest        +0     +1     +2     +4     +6
    Outlook   safe  risky  risky  risky  risky

S is the seal, X is the shark, and the digits are the spiral that the seal would drift along. The
columns form a ring, so G is next to A. The players take turns.

- **Swim** one cell with `up`, `down`, `left`, `right` or a cell's name, or `wait`. Only the seal
  can go diagonally, as in `down left`.
- **`nap 3`** puts the seal to sleep for 3 turns, at depth 2 or deeper. Until it wakes, only the
  shark has moves. A nap of one turn is a feint.
- **`lunge`** strikes the next cell of the spiral, once in each dive. A seal that sleeps on is caught.
  If it wakes instead, the shark is spent for the rest of the dive. Deep water shortens its reach.
- **`climb`** ends the dive, and takes 1 air for each row. Every other turn takes 1 of the dive's 16.
- **`log`** charts each dive's depth, rest and close calls, and is also printed at the end. `hint`
  gives perfect advice, at any level. There are also `look`, `help` and `quit`.

Ctrl-D and Ctrl-C leave a game as `quit` does, with its log and a line of options to replay it.

Directly under each chart, the log lists the dive's naps that have ended, numbered from 1. A line says
where the seal lay down, the length that it chose and the rest that it got, even if it then drowned. A
nap from which it woke just in time adds `dodged a lunge`. One that ended in a catch gives the turn of
the catch in place of the rest, which is the digit of the cell that the shark struck.

    Nap 1 from D2: 1 turn, +0 rest.
    Nap 2 from E2: 3 turns, +2 rest.
    Nap 3 from A3: 4 turns, caught on turn 3.

## Levels

`--level` is `easy`, `normal` or `perfect`, which is the default. It sets the computer's side, or both
sides in `watch`. If you're new, start with `--level easy`, and take naps whose outlook is safe. Try
the shark there too, and move up to `normal` once you've learned the habits.

**An easy or normal seal** swims straight down, and then naps. It climbs once it has all the rest that
it needs, or can't afford a nap of 2. It can afford a nap that leaves enough air to surface.
- **Easy** goes down to depth 2, ignores the shark, and draws evenly from the lengths 2 to 5 that it
  can afford. So it never feints.
- **Normal** goes down to depth 3, and takes the longest nap of 2 or more whose outlook is safe. If
  there's none, it feints half of the time, and otherwise draws as easy does. It may run out of dives.

**An easy or normal shark** draws afresh on each turn when it may lunge. If it doesn't lunge, it makes
the stroke that leaves it nearest its aim.
- **Easy** aims at the seal, and lunges one time in six.
- **Normal** aims at the next cell of the spiral, which is to the right of a seal that's awake. It never
  lunges after the first turn of sleep, and lunges a quarter, half and three quarters of the time after
  the second, third and fourth.

**Perfect** works out the seal's chance from every position before the game starts, going backward
from the last breath of the last dive. It solves each nap as a guessing game, so both of its players
bluff. When it plays itself, the seal wins about 46% of games.

## What's proved

All of this holds at every level. It's about what happens in the game. That the board, the story and
the log report it correctly is only tested.

**Naps**
- A sleeping seal takes one step along its spiral on each turn, whatever the shark does, and wakes
  after exactly the turns it chose, unless it's caught first.
- A person's nap is as long as they typed. That covers `nap 1` to `nap 5` and `n 1` to `n 5`, with or
  without `!`. Reading other spellings is only tested.
- The computer seal never starts a nap that leaves too little air to surface, and never drowns. A
  person's seal only drowns if they insist, with a `!` on the line.

**The secret**
- The computer shark's moves and plans don't depend on the length of the nap or on the seal's luck,
  even on the turn when the seal wakes.
- Naps of different lengths look exactly alike until the shorter one ends or the seal is caught, and
  the same moves are refused, for the same reasons.
- A catch ends the game, and records the length of nap that the seal chose.
- Each board, prompt, hint and log that a person is shown during play is made from what both sides
  can see. No turn is told before it has been played. That the whole screen is the same for any length
  of nap is only tested, as are the opening and closing lines.
- The seal, the shark and the sea, which picks the shark's starting column, each have their own stream
  of random numbers. A stream only moves on its owner's turn, and the seal's choices don't depend on
  the other two. That the streams share no numbers is only tested.
- Without `--seed`, the seed is one of at least 2^62, which is too many to search during a game.
  The luck isn't cryptographic, though, and a short seed of your own is easy to find.

**Moves and endings**
- The spiral's shape, the shark's reach, which strokes are allowed, the air that each move takes, the
  rest that each nap gives and which turns are close calls are as this page and NOTES.md say.
- The seal is only caught asleep, by a lunge from within reach.
- Rest only comes from finished naps, and the seal wins exactly when it surfaces with enough of it.
- The seal has as many dives as `--dives` asked for. It only runs out after the last, and only
  drowns with too little air to climb.
- Play goes on until the game ends, a line is read as `quit`, the input ends or is interrupted, output
  is lost or the program stops with an error. That a mistyped line or a refused move never causes such
  an error is only tested.
- No move is made after the replay line, which tells the seed.
- The game never waits for a line unless all that it has printed has been written out. That it
  reports lost output, and exits with 101, is only tested.
- A person only moves their own side. The computer never moves for them, unless their shark is spent.
- Once a line has been read as a move, that move is made if the rules allow it, unless it would drown
  a seal that didn't insist. Any other line leaves the game as it was.

**Levels**
- The game starts at the level that was asked for, and no turn changes it. That the computer then
  plays at that level is only tested.
- In the same game, a person's move has the same result at every level, or the same refusal.
- Each board, outlook and hint is made without regard to the level.
- A seed gives the shark the same starting columns at every level.

The proofs don't say that the program never panics, or that the computer's search ends.

## What's only tested

- How well perfect plays. Its mixes are checked against every path that the shark could take,
  and its values against positions worked out by hand and thousands of played games.
- That the perfect seal never throws away its last hope of winning, in every position.
- That easy and normal follow their habits. Their moves are compared with slow models, and their odds
  are counted.
- That `hint` is a whole sentence, with chances from 0% to 100%, in every position and safe nap.
- That the computer finds a move, and an allowed one, in every position and in random games.
- That the shark starts in each column equally often.
- That the seed is only told on the last line, and that each stream of luck moves on after a draw.
- That the log lists each nap once it has ended, and that a dive's list adds up to the rest in its
  heading. The lists of random games are compared with the moves that were made.
- That `quit`, Ctrl-D and Ctrl-C give the same log and replay line, and that Ctrl-C plays no unfinished
  line. Random games are left in all three ways, and so is one at a real terminal.
- That every line fits in 80 columns: in random games, both helps, every hint, refusal and closing
  sentence, and the longest replay line.
- Reading commands other than naps, the exit codes, and whether what's printed is right: the board,
  the outlook of each nap, the story, hints, the log and the suggestion of an easier level.

## What's checked at run time

That the computer's moves are allowed ones is checked on every turn.
