A Nap on the Way Down. The computer plays both sides. Level: perfect.

The seal takes a last breath at D0. The shark is cruising at C3.
The seal swims to D1.
The shark swims to C4.
The seal swims to D2.
The shark swims to D4.
The seal swims to D3.
The shark swims to D5.
The seal falls asleep, and drifts to E3.

Dive 1 of 5   Air [############----] 12   Rest [--------------------] 0 of 20
      A   B   C   D   E   F   G
  0   ~   ~   ~   ~   ~   ~   ~   surface
  1   .   .   .   .   .   .   .   + sunlit: a lunge reaches 3
  2   .   .   .   .   .   .   .   |
  3   .   .   .   .   Z   .   .   |
  4   .   .   .   .   .   2   3   + twilight: a lunge reaches 2
  5   4   5   .   X   .   .   .   |
  6   .   .   .   .   .   .   .   + midnight: a lunge reaches 1
  7   .   .   .   .   .   .   .   |

The shark swims to C5. The seal sleeps on, and drifts to F4.
The shark swims to B5. The seal sleeps on, and drifts to G4.
The shark waits at B5. The seal wakes after 3 turns, with +2 rest.
The seal swims to G3.
The shark swims to A5.
The seal swims to G2.
The shark swims to A4.
The seal falls asleep, and drifts to A2.

Dive 1 of 5   Air [#######---------] 7   Rest [##------------------] 2 of 20
      A   B   C   D   E   F   G
  0   ~   ~   ~   ~   ~   ~   ~   surface
  1   .   .   .   .   .   .   .   + sunlit: a lunge reaches 3
  2   Z   .   .   .   .   .   .   |
  3   .   2   3   .   .   .   .   |
  4   X   .   .   4   .   .   .   + twilight: a lunge reaches 2
  5   .   .   .   .   .   .   .   |
  6   .   .   .   .   .   .   .   + midnight: a lunge reaches 1
  7   .   .   .   .   .   .   .   |

The shark waits at A4. The seal sleeps on at B3, in reach of a lunge!
The shark swims to B4. The seal wakes after 2 turns, with +1 rest.
The seal climbs from B3, and surfaces with 3 air to spare.

The seal takes a last breath at B0. The shark is cruising at A3.
The seal swims to B1.
The shark swims to A4.
The seal swims to B2.
The shark swims to B4.
The seal swims to B3.
The shark swims to B5.
The seal falls asleep, and drifts to C3.

Dive 2 of 5   Air [############----] 12   Rest [###-----------------] 3 of 20
      A   B   C   D   E   F   G
  0   ~   ~   ~   ~   ~   ~   ~   surface
  1   .   .   .   .   .   .   .   + sunlit: a lunge reaches 3
  2   .   .   .   .   .   .   .   |
  3   .   .   Z   .   .   .   .   |
  4   .   .   .   2   3   .   .   + twilight: a lunge reaches 2
  5   .   X   .   .   .   4   5   |
  6   .   .   .   .   .   .   .   + midnight: a lunge reaches 1
  7   .   .   .   .   .   .   .   |

The shark swims to A5. The seal sleeps on, and drifts to D4.
The shark swims to G5. The seal sleeps on, and drifts to E4.
The shark waits at G5. The seal wakes after 3 turns, with +2 rest.
The seal swims to E3.
The shark swims to F5.
The seal swims to E2.
The shark swims to F4.
The seal falls asleep, and drifts to F2.

Dive 2 of 5   Air [#######---------] 7   Rest [#####---------------] 5 of 20
      A   B   C   D   E   F   G
  0   ~   ~   ~   ~   ~   ~   ~   surface
  1   .   .   .   .   .   .   .   + sunlit: a lunge reaches 3
  2   .   .   .   .   .   Z   .   |
  3   3   .   .   .   .   .   2   |
  4   .   4   .   .   .   X   .   + twilight: a lunge reaches 2
  5   .   .   .   .   .   .   .   |
  6   .   .   .   .   .   .   .   + midnight: a lunge reaches 1
  7   .   .   .   .   .   .   .   |

The shark waits at F4. The seal wakes after a one-turn feint.
The seal falls asleep, and drifts to G2.

Dive 2 of 5   Air [######----------] 6   Rest [#####---------------] 5 of 20
      A   B   C   D   E   F   G
  0   ~   ~   ~   ~   ~   ~   ~   surface
  1   .   .   .   .   .   .   .   + sunlit: a lunge reaches 3
  2   .   .   .   .   .   .   Z   |
  3   2   3   .   .   .   .   .   |
  4   .   .   .   .   .   X   .   + twilight: a lunge reaches 2
  5   .   .   .   .   .   .   .   |
  6   .   .   .   .   .   .   .   + midnight: a lunge reaches 1
  7   .   .   .   .   .   .   .   |

The shark swims to G4. The seal wakes after a one-turn feint.
The seal falls asleep, and drifts to A2.

Dive 2 of 5   Air [#####-----------] 5   Rest [#####---------------] 5 of 20
      A   B   C   D   E   F   G
  0   ~   ~   ~   ~   ~   ~   ~   surface
  1   .   .   .   .   .   .   .   + sunlit: a lunge reaches 3
  2   Z   .   .   .   .   .   .   |
  3   .   2   3   .   .   .   .   |
  4   .   .   .   .   .   .   X   + twilight: a lunge reaches 2
  5   .   .   .   .   .   .   .   |
  6   .   .   .   .   .   .   .   + midnight: a lunge reaches 1
  7   .   .   .   .   .   .   .   |

The shark swims to A4. The seal wakes after a one-turn feint.
The seal climbs from A2, and surfaces with 3 air to spare.

The seal takes a last breath at A0. The shark is cruising at F3.
The seal swims to A1.
The shark swims to G3.
The seal swims to A2.
The shark swims to A3.
The seal falls asleep, and drifts to B2.

Dive 3 of 5   Air [#############---] 13   Rest [#####---------------] 5 of 20
      A   B   C   D   E   F   G
  0   ~   ~   ~   ~   ~   ~   ~   surface
  1   .   .   .   .   .   .   .   + sunlit: a lunge reaches 3
  2   .   Z   .   .   .   .   .   |
  3   X   .   2   3   .   .   .   |
  4   .   .   .   .   4   5   .   + twilight: a lunge reaches 2
  5   .   .   .   .   .   .   .   |
  6   .   .   .   .   .   .   .   + midnight: a lunge reaches 1
  7   .   .   .   .   .   .   .   |

The shark swims to G3. The seal wakes after a one-turn feint.
The seal falls asleep, and drifts to C2.

Dive 3 of 5   Air [############----] 12   Rest [#####---------------] 5 of 20
      A   B   C   D   E   F   G
  0   ~   ~   ~   ~   ~   ~   ~   surface
  1   .   .   .   .   .   .   .   + sunlit: a lunge reaches 3
  2   .   .   Z   .   .   .   .   |
  3   .   .   .   2   3   .   X   |
  4   .   .   .   .   .   4   5   + twilight: a lunge reaches 2
  5   .   .   .   .   .   .   .   |
  6   .   .   .   .   .   .   .   + midnight: a lunge reaches 1
  7   .   .   .   .   .   .   .   |

The shark waits at G3. The seal sleeps on at D3, in reach of a lunge!
The shark swims to G4. The seal sleeps on at E3, in reach of a lunge!
The shark swims to G5. The seal wakes after 3 turns, with +2 rest.
The seal swims to E2.
The shark swims to F5.
The seal falls asleep, and drifts to F2.

Dive 3 of 5   Air [########--------] 8   Rest [#######-------------] 7 of 20
      A   B   C   D   E   F   G
  0   ~   ~   ~   ~   ~   ~   ~   surface
  1   .   .   .   .   .   .   .   + sunlit: a lunge reaches 3
  2   .   .   .   .   .   Z   .   |
  3   3   .   .   .   .   .   2   |
  4   .   4   5   .   .   .   .   + twilight: a lunge reaches 2
  5   .   .   .   .   .   X   .   |
  6   .   .   .   .   .   .   .   + midnight: a lunge reaches 1
  7   .   .   .   .   .   .   .   |

The shark swims to G5. The seal sleeps on at G3, in reach of a lunge!
The shark swims to A5. The seal wakes after 2 turns, with +1 rest.
The seal swims to G2.
The shark swims to A4.
The seal falls asleep, and drifts to A2.

Dive 3 of 5   Air [#####-----------] 5   Rest [########------------] 8 of 20
      A   B   C   D   E   F   G
  0   ~   ~   ~   ~   ~   ~   ~   surface
  1   .   .   .   .   .   .   .   + sunlit: a lunge reaches 3
  2   Z   .   .   .   .   .   .   |
  3   .   2   3   .   .   .   .   |
  4   X   .   .   .   .   .   .   + twilight: a lunge reaches 2
  5   .   .   .   .   .   .   .   |
  6   .   .   .   .   .   .   .   + midnight: a lunge reaches 1
  7   .   .   .   .   .   .   .   |

The shark waits at A4. The seal sleeps on at B3, in reach of a lunge!
The shark lunges at C3, and bites on water! It is spent for this dive.
The seal woke just in time, after 2 turns, with +1 rest.
The seal climbs from B3, and surfaces with 1 air to spare.

The seal takes a last breath at B0. The shark is cruising at A3.
The seal swims to B1.
The shark swims to B3.
The seal swims to B2.
The shark waits at B3.
The seal falls asleep, and drifts to C2.

Dive 4 of 5   Air [#############---] 13   Rest [#########-----------] 9 of 20
      A   B   C   D   E   F   G
  0   ~   ~   ~   ~   ~   ~   ~   surface
  1   .   .   .   .   .   .   .   + sunlit: a lunge reaches 3
  2   .   .   Z   .   .   .   .   |
  3   .   X   .   2   3   .   .   |
  4   .   .   .   .   .   4   5   + twilight: a lunge reaches 2
  5   .   .   .   .   .   .   .   |
  6   .   .   .   .   .   .   .   + midnight: a lunge reaches 1
  7   .   .   .   .   .   .   .   |

The shark swims to A3. The seal wakes after a one-turn feint.
The seal falls asleep, and drifts to D2.

Dive 4 of 5   Air [############----] 12   Rest [#########-----------] 9 of 20
      A   B   C   D   E   F   G
  0   ~   ~   ~   ~   ~   ~   ~   surface
  1   .   .   .   .   .   .   .   + sunlit: a lunge reaches 3
  2   .   .   .   Z   .   .   .   |
  3   X   .   .   .   2   3   .   |
  4   5   .   .   .   .   .   4   + twilight: a lunge reaches 2
  5   .   .   .   .   .   .   .   |
  6   .   .   .   .   .   .   .   + midnight: a lunge reaches 1
  7   .   .   .   .   .   .   .   |

The shark waits at A3. The seal wakes after a one-turn feint.
The seal falls asleep, and drifts to E2.

Dive 4 of 5   Air [###########-----] 11   Rest [#########-----------] 9 of 20
      A   B   C   D   E   F   G
  0   ~   ~   ~   ~   ~   ~   ~   surface
  1   .   .   .   .   .   .   .   + sunlit: a lunge reaches 3
  2   .   .   .   .   Z   .   .   |
  3   X   .   .   .   .   2   3   |
  4   4   5   .   .   .   .   .   + twilight: a lunge reaches 2
  5   .   .   .   .   .   .   .   |
  6   .   .   .   .   .   .   .   + midnight: a lunge reaches 1
  7   .   .   .   .   .   .   .   |

The shark waits at A3. The seal sleeps on at F3, in reach of a lunge!
The shark waits at A3. The seal wakes after 2 turns, with +1 rest.
The seal swims to F2.
The shark swims to G3.
The seal falls asleep, and drifts to G2.

Dive 4 of 5   Air [########--------] 8   Rest [##########----------] 10 of 20
      A   B   C   D   E   F   G
  0   ~   ~   ~   ~   ~   ~   ~   surface
  1   .   .   .   .   .   .   .   + sunlit: a lunge reaches 3
  2   .   .   .   .   .   .   Z   |
  3   2   3   .   .   .   .   X   |
  4   .   .   4   5   .   .   .   + twilight: a lunge reaches 2
  5   .   .   .   .   .   .   .   |
  6   .   .   .   .   .   .   .   + midnight: a lunge reaches 1
  7   .   .   .   .   .   .   .   |

The shark swims to G4. The seal sleeps on at A3, in reach of a lunge!
The shark swims to A4. The seal wakes after 2 turns, with +1 rest.
The seal swims to A2.
The shark swims to A3.
The seal falls asleep, and drifts to B2.

Dive 4 of 5   Air [#####-----------] 5   Rest [###########---------] 11 of 20
      A   B   C   D   E   F   G
  0   ~   ~   ~   ~   ~   ~   ~   surface
  1   .   .   .   .   .   .   .   + sunlit: a lunge reaches 3
  2   .   Z   .   .   .   .   .   |
  3   X   .   2   3   .   .   .   |
  4   .   .   .   .   .   .   .   + twilight: a lunge reaches 2
  5   .   .   .   .   .   .   .   |
  6   .   .   .   .   .   .   .   + midnight: a lunge reaches 1
  7   .   .   .   .   .   .   .   |

The shark waits at A3. The seal wakes after a one-turn feint.
The seal falls asleep, and drifts to C2.

Dive 4 of 5   Air [####------------] 4   Rest [###########---------] 11 of 20
      A   B   C   D   E   F   G
  0   ~   ~   ~   ~   ~   ~   ~   surface
  1   .   .   .   .   .   .   .   + sunlit: a lunge reaches 3
  2   .   .   Z   .   .   .   .   |
  3   X   .   .   2   .   .   .   |
  4   .   .   .   .   .   .   .   + twilight: a lunge reaches 2
  5   .   .   .   .   .   .   .   |
  6   .   .   .   .   .   .   .   + midnight: a lunge reaches 1
  7   .   .   .   .   .   .   .   |

The shark lunges at D3, and the seal drifts into its jaws.

Log of dive 1: down to 4, +3 rest, 1 close call
    depth 0 | o  ~  ~  ~  ~  ~  ~  ~  ~  ~  ~  ~  ~  ^
          1 |    o                                ^
          2 |       o                 o  z     ^
          3 |          o  z        o        z
          4 |                z  z
       rest |                   2           3
close calls |                               *
Nap 1 from D3: 3 turns, +2 rest.
Nap 2 from G2: 2 turns, +1 rest.

Log of dive 2: down to 4, +2 rest, 0 close calls
    depth 0 | o  ~  ~  ~  ~  ~  ~  ~  ~  ~  ~  ~  ~  ^
          1 |    o                                ^
          2 |       o                 o  z  z  z
          3 |          o  z        o
          4 |                z  z
       rest |                   5        5  5  5
close calls |
Nap 1 from B3: 3 turns, +2 rest.
Nap 2 from E2: 1 turn, +0 rest.
Nap 3 from F2: 1 turn, +0 rest.
Nap 4 from G2: 1 turn, +0 rest.

Log of dive 3: down to 3, +4 rest, 5 close calls
    depth 0 | o  ~  ~  ~  ~  ~  ~  ~  ~  ~  ~  ~  ~  ~  ~  ^
          1 |    o                                      ^
          2 |       o  z  z        o  z     o  z     ^
          3 |                z  z        z        z
       rest |          5        7        8        9
close calls |                *  *        *        *!
Nap 1 from A2: 1 turn, +0 rest.
Nap 2 from B2: 3 turns, +2 rest.
Nap 3 from E2: 2 turns, +1 rest.
Nap 4 from G2: 2 turns, +1 rest, dodged a lunge.

Log of dive 4: down to 3, +2 rest, 2 close calls
    depth 0 | o  ~  ~  ~  ~  ~  ~  ~  ~  ~  ~  ~  ~  ~
          1 |    o
          2 |       o  z  z  z     o  z     o  z  z
          3 |                   z        z           X
       rest |          9  9     10       11    11
close calls |                   *        *
Nap 1 from B2: 1 turn, +0 rest.
Nap 2 from C2: 1 turn, +0 rest.
Nap 3 from D2: 2 turns, +1 rest.
Nap 4 from F2: 2 turns, +1 rest.
Nap 5 from A2: 1 turn, +0 rest.
Nap 6 from B2: 2 turns, caught on turn 2.

o swimming  z asleep  ^ climbing  X caught  * slept in reach  ! dodged a lunge

The shark wins. It caught the seal napping, with 11 of the 20 rest it needed.
To replay this game: watch --dives 5 --seed 1997
