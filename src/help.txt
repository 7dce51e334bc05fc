The seal must get enough rest and surface before its dives run out.
The shark must stop it.

  The sea    The columns form a ring, so G is next to A. S is the seal,
             Z the seal asleep, X the shark, and x a spent shark.
             Digits mark the turns of the seal's spiral.
  Air        Each stroke or turn of sleep takes 1 air.
             The climb takes 1 for each row.
  Naps       At depth 2 or deeper, the seal secretly picks a nap of
             1 to 5 turns, worth 0, 1, 2, 4 or 6 rest.
             It drifts along its spiral, and can't steer or wake early.
  The lunge  Once in each dive, the shark may lunge at the next cell of a
             sleeper's spiral. If the seal sleeps on, it's caught.
             If it wakes, the shark is spent for the dive. Reach is counted
             across plus up or down, and is shorter in deeper water.
  Levels     --level sets how well the computer plays: easy, normal or perfect,
             the default. Easy and normal have habits that you can learn.
             If you're new, start with easy.

  up, down, left, right   swim one cell (u, d, l, r), or name the cell, as in c4
  down left, and so on    swim diagonally (dl, dr, ul, ur), as only the seal can
  wait                    stay where you are (w)
  nap 3                   sleep for that many turns, as the seal (n 3)
  climb                   surface and end the dive, as the seal
  lunge                   strike, as the shark
  log                     chart depth, rest and close calls so far; list naps
  hint                    ask how a perfect player values the position
  look, help, quit        show the sea again, show this, or leave the game
