# A Nap on the Way Down

This is a game of pursuit and bluff that you play against the computer, in a terminal. Elephant seals
nap during deep dives, drifting downward in spirals. Here the seal must sleep to win, and each nap
commits it to a spiral that a shark can see coming. Only the seal knows when it will wake. You can play
either side, or watch.

    stet build
    tmp/main --level easy    # start here: play the seal against an easy shark
    tmp/main                 # play the seal against a perfect shark
    tmp/main shark           # play the shark
    tmp/main watch           # watch the computer play both

## A short game

This command starts a game of one dive, with the same luck each time.

    tmp/main seal --level easy --dives 1 --seed 7

You can win it by typing `down`, `down`, `down`, `nap 4` and `climb`, each on a line of its own. Those
lines are marked with `>` below, but don't type the `>`. The game prints its title and its help, and
then the dive begins.

    The seal takes a last breath at D0. The shark is cruising at E3.

    Dive 1 of 1   Air [################] 16   Rest [----] 0 of 4
          A   B   C   D   E   F   G
      0   ~   ~   ~   S   ~   ~   ~   surface
      1   .   .   .   .   .   .   .   + sunlit: a lunge reaches 3
      2   .   .   .   .   .   .   .   |
      3   .   .   .   .   X   .   .   |
      4   .   .   .   .   .   .   .   + twilight: a lunge reaches 2
      5   .   .   .   .   .   .   .   |
      6   .   .   .   .   .   .   .   + midnight: a lunge reaches 1
      7   .   .   .   .   .   .   .   |
    Seal, your move: down, down left or down right?

`S` is the seal and `X` is the shark. The letters name the columns, and the numbers on the left are
depths. The seal needs 4 rest, and it can't sleep near the surface, so swim down three times.

    > down
    The seal swims to D1.
    The shark swims to D3.

    Dive 1 of 1   Air [###############-] 15   Rest [----] 0 of 4
          A   B   C   D   E   F   G
      0   ~   ~   ~   ~   ~   ~   ~   surface
      1   .   .   .   S   .   .   .   + sunlit: a lunge reaches 3
      2   .   .   .   .   .   .   .   |
      3   .   .   .   X   .   .   .   |
      4   .   .   .   .   .   .   .   + twilight: a lunge reaches 2
      5   .   .   .   .   .   .   .   |
      6   .   .   .   .   .   .   .   + midnight: a lunge reaches 1
      7   .   .   .   .   .   .   .   |
    Seal, your move: swim, wait or climb?
    > down
    The seal swims to D2.
    The shark swims to D2.

    Dive 1 of 1   Air [##############--] 14   Rest [----] 0 of 4
          A   B   C   D   E   F   G
      0   ~   ~   ~   ~   ~   ~   ~   surface
      1   .   .   .   .   .   .   .   + sunlit: a lunge reaches 3
      2   .   .   .   SX  1   .   .   |
      3   .   .   .   .   .   2   3   |
      4   4   5   .   .   .   .   .   + twilight: a lunge reaches 2
      5   .   .   .   .   .   .   .   |
      6   .   .   .   .   .   .   .   + midnight: a lunge reaches 1
      7   .   .   .   .   .   .   .   |
    Nap for      1      2      3      4      5
    Rest        +0     +1     +2     +4     +6
    Outlook   safe  risky  risky  risky  risky
    Seal, your move: swim, nap, wait or climb?
    > down
    The seal swims to D3.
    The shark swims to D3.

    Dive 1 of 1   Air [#############---] 13   Rest [----] 0 of 4
          A   B   C   D   E   F   G
      0   ~   ~   ~   ~   ~   ~   ~   surface
      1   .   .   .   .   .   .   .   + sunlit: a lunge reaches 3
      2   .   .   .   .   .   .   .   |
      3   .   .   .   SX  1   .   .   |
      4   .   .   .   .   .   2   3   + twilight: a lunge reaches 2
      5   4   5   .   .   .   .   .   |
      6   .   .   .   .   .   .   .   + midnight: a lunge reaches 1
      7   .   .   .   .   .   .   .   |
    Nap for      1      2      3      4      5
    Rest        +0     +1     +2     +4     +6
    Outlook   safe   safe   safe   safe  risky
    Seal, your move: swim, nap, wait or climb?

The digits in the water are the spiral that the seal would drift along, turn by turn. The table gives
the rest for each length of nap, and its outlook. A `risky` nap is one in which the shark could strike,
and one marked `drown` would leave too little air to surface. Here a nap of 4 turns is safe, and gives
enough rest, so take it and then climb.

    > nap 4
    The seal falls asleep, and drifts to E3.
    The shark swims to E3. The seal sleeps on, and drifts to F4.
    The shark swims to E4. The seal sleeps on, and drifts to G4.
    The shark swims to F4. The seal sleeps on, and drifts to A5.
    The shark swims to F5. The seal wakes after 4 turns, with +4 rest.

    Dive 1 of 1   Air [#########-------] 9   Rest [####] 4 of 4
          A   B   C   D   E   F   G
      0   ~   ~   ~   ~   ~   ~   ~   surface
      1   .   .   .   .   .   .   .   + sunlit: a lunge reaches 3
      2   .   .   .   .   .   .   .   |
      3   .   .   .   .   .   .   .   |
      4   .   .   .   .   .   .   .   + twilight: a lunge reaches 2
      5   S   1   .   .   .   X   .   |
      6   .   .   2   3   .   .   .   + midnight: a lunge reaches 1
      7   .   .   .   .   .   .   .   |
    Nap for      1      2      3      4      5
    Rest        +0     +1     +2     +4     +6
    Outlook   safe   safe   safe  drown  drown
    Seal, you have all the rest you need. Climb to win!
    > climb
    The seal climbs from A5, and surfaces with 4 air to spare.

    Log of dive 1: down to 5, +4 rest, 0 close calls
        depth 0 | o  ~  ~  ~  ~  ~  ~  ~  ~  ~  ~  ~  ^
              1 |    o                             ^
              2 |       o                       ^
              3 |          o  z              ^
              4 |                z  z     ^
              5 |                      z
           rest |                      4
    close calls |
    Nap 1 from D3: 4 turns, +4 rest.

    o swimming  z asleep  ^ climbing  X caught  * slept in reach  ! dodged a lunge

    The seal wins! It hauls out on the beach, with 4 rest.
    To replay this game: seal --dives 1 --seed 7 --level easy

## How to play

In a full game, the seal has 3 dives in which to get 12 rest, and wins when it surfaces with that much.
The shark wins if the seal is caught, drowns or runs out of dives. `--dives` gives from 1 to 5 dives,
and the seal needs 4 rest for each.

The players take turns. The columns form a ring, so G is next to A.

- **Swim** one cell with `up`, `down`, `left`, `right` or a cell's name, or `wait`. Only the seal
  can go diagonally, as in `down left`.
- **`nap 3`** puts the seal to sleep for 3 turns, at depth 2 or deeper. Until it wakes, only the
  shark has moves. Naps of 1 to 5 turns give 0, 1, 2, 4 and 6 rest, so a nap of one turn is a feint.
- **`lunge`** has the shark strike the next cell of the spiral, once in each dive. A seal that sleeps on
  is caught. If it wakes instead, the shark is spent for the rest of the dive. Deep water shortens the
  shark's reach, as the side of the board shows.
- **`climb`** ends the dive, and takes 1 air for each row. Every other turn takes 1 of the dive's 16.
- **`log`** charts each dive's depth, rest and close calls. The log is also printed at the end.
- **`hint`** gives perfect advice, at any level. `look` shows the board again, and `help` the rules.
- **`quit`** leaves the game, and prints its log and the options that replay it. So do Ctrl-D and Ctrl-C.

Directly under each chart, the log lists the dive's naps that have ended, numbered from 1. A line says
where the seal lay down, the length that it chose and the rest that it got, even if it then drowned. A
nap from which it woke just in time adds `dodged a lunge`. One that ended in a catch has words such as
`caught on turn 3` in place of the rest, where 3 is the digit of the cell that the shark struck.

The computer's luck comes from a seed, and each game draws a fresh one of up to 19 digits. Either side
may give any `--seed` instead, so that any game can be replayed. Watching or replaying a seed can give
its naps away, so a fair game leaves `--seed` out.

## Levels

`--level` is `easy`, `normal` or `perfect`, which is the default. It sets the computer's side, or both
sides in `watch`. If you're new, start with `--level easy`, and take naps whose outlook is safe. Try
the shark there too, and move up to `normal` once you've learned the habits.

**An easy or normal seal** swims straight down, and then naps. It climbs once it has all the rest that
it needs, or can't afford a nap of 2. It can afford a nap that leaves enough air to surface.
- **Easy** goes down to depth 2, ignores the shark, and draws evenly from the lengths 2 to 5 that it
  can afford. So it never feints.
- **Normal** goes down to depth 3, and takes the longest nap of 2 or more whose outlook is safe. If
  there's none, it feints half of the time, and otherwise draws as easy does. It may run out of dives.

**An easy or normal shark** draws afresh on each turn when it may lunge. If it doesn't lunge, it makes
the stroke that leaves it nearest its aim.
- **Easy** aims at the seal, and lunges one time in six.
- **Normal** aims at the next cell of the spiral, which is to the right of a seal that's awake. It never
  lunges after the first turn of sleep, and lunges a quarter, half and three quarters of the time after
  the second, third and fourth.

**Perfect** works out the seal's chance from every position before the game starts, going backward
from the last breath of the last dive. It solves each nap as a guessing game, so both of its players
bluff. When it plays itself, the seal wins about 46% of games.

## What's proved

`stet prove` shows that everything in this section holds in every game, at every level. The proofs are
about what happens in the game, and not about the words and pictures that report it. They don't say
that the program never stops with an error, or that the computer's search ends.

**Naps**
- A sleeping seal takes one step along its spiral on each turn, whatever the shark does, and wakes
  after exactly the turns it chose, unless it's caught first.
- A nap that a person types as `nap 1` to `nap 5` or `n 1` to `n 5`, with or without `!`, has that length.
- The computer seal never starts a nap that leaves too little air to surface, and never drowns. A
  person's seal only drowns if they insist, with a `!` on the line.

**The secret**
- The computer shark's moves and plans don't depend on the length of the nap or on the seal's luck,
  even on the turn when the seal wakes.
- Naps of different lengths play out exactly alike until the shorter one ends or the seal is caught, and
  the same moves are refused, for the same reasons.
- A catch ends the game, and records the length of nap that the seal chose.
- Each board, prompt, hint and log that a person is shown during play is made from what both sides
  can see. No turn is told before it has been played.

**Luck**
- The seal, the shark and the sea, which picks the shark's starting column, each have their own stream
  of random numbers. A stream only moves on its owner's turn, and the seal's choices don't depend on
  the other two.
- Without `--seed`, the seed is one of at least 2^62, which is too many to search during a game.
  The luck isn't cryptographic, though, and a short seed of your own is easy to find.
- No move is made after the replay line, which tells the seed.

**Moves and endings**
- The spiral's shape, the shark's reach, which strokes are allowed, the air that each move takes, the
  rest that each nap gives and which turns are close calls are as this page and NOTES.md say.
- The seal is only caught asleep, by a lunge from within reach.
- Rest only comes from finished naps, and the seal wins exactly when it surfaces with enough of it.
- The seal has as many dives as `--dives` asked for. It only runs out after the last, and only
  drowns with too little air to climb.

**Typing and leaving**
- A person only moves their own side. The computer never moves for them, unless their shark is spent.
- Once a line has been read as a move, that move is made if the rules allow it, unless it would drown
  a seal that didn't insist. Any other line leaves the game as it was.
- Play goes on until the game ends, a line is read as `quit`, the input ends or is interrupted, output
  is lost or the program stops with an error.
- The game never waits for a line unless all that it has printed has been written out.

**Levels**
- The game's level starts as the one that was asked for, and no turn changes it.
- In the same game, a person's move has the same result at every level, or the same refusal.
- Each board, outlook and hint is made without regard to the level.
- A seed gives the shark the same starting columns at every level.

## What's only tested

Nothing in this section is proved. `stet test --scripts` tries it on chosen cases and random games.

**What's printed**
- The board, the outlook of each nap, the story, hints, the log and the suggestion of an easier level
  are right.
- The shark's whole screen, with its opening and closing lines, is the same for any length of nap that's
  still going on.
- A hint is a whole sentence, with chances from 0% to 100%, in every position and safe nap.
- The log lists each nap once it has ended, and a dive's list adds up to the rest in its heading. The
  lists of random games are compared with the moves that were made.
- Every line fits in 80 columns. That's tried on random games, both helps, every hint, refusal and
  closing sentence, and the longest replay line.

**Luck**
- The three streams share no numbers, and each moves on after a draw.
- The shark starts in each column equally often.
- The seed is only told on the last line.

**Typing and leaving**
- Other commands, and other spellings of a nap, are read as they should be.
- A mistyped line or a refused move never stops the program with an error.
- `quit`, Ctrl-D and Ctrl-C give the same log and replay line, and Ctrl-C plays no unfinished line.
  Random games are left in all three ways, and so is one at a real terminal.
- Lost output is reported, a closed pipe ends the game quietly, and the exit codes are as NOTES.md says.

**The computer's play**
- The computer plays at the game's level.
- Perfect plays as well as it can. Its mixes are checked against every path that the shark could take,
  and its values against positions worked out by hand and thousands of played games.
- The perfect seal never throws away its last hope of winning, in any position.
- Easy and normal follow their habits. Their moves are compared with slow models, and their odds are
  counted.
- The computer finds a move, and an allowed one, in every position and in random games. The program
  also checks on every turn that the computer's move is allowed, and stops if it isn't.
