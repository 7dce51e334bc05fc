import ./helpers { diving, napping }

test "a waking seal is drawn with the spiral that its air allows" {
  now = diving("E4", "A5", air: 10, dives: 3, dive: 2, rest: 3)
  expect draw(Scene { position: now, phase: :seal_turn }) == """
    Dive 2 of 3   Air [##########------] 10   Rest [###---------] 3 of 12
          A   B   C   D   E   F   G
      0   ~   ~   ~   ~   ~   ~   ~   surface
      1   .   .   .   .   .   .   .   + sunlit: a lunge reaches 3
      2   .   .   .   .   .   .   .   |
      3   .   .   .   .   .   .   .   |
      4   .   .   .   .   S   1   .   + twilight: a lunge reaches 2
      5   X3  .   .   .   .   .   2   |
      6   .   4   .   .   .   .   .   + midnight: a lunge reaches 1
      7   .   .   .   .   .   .   .   |
    """
}

test "a sleeper is drawn with what is left of its spiral, and a spent shark is small" {
  start = diving("E4", "G5", air: 10, dives: 3, dive: 2, rest: 3)
  lines = draw(napping(Position { ..start, has_lunge: false }, slept: 2))
  expect lines.lines()[6] == "  4   .   .   .   .   .   .   .   + twilight: a lunge reaches 2"
  expect lines.lines()[7] == "  5   3   .   .   .   .   .   Zx  |"
}

test "the menu says which naps are safe" {
  expect nap_menu(diving("E4", "C4", air: 10, dives: 3, dive: 2, rest: 3)) == """
    Nap for      1      2      3      4      5
    Rest        +0     +1     +2     +4     +6
    Outlook   safe   safe  risky  risky  drown
    """
}
