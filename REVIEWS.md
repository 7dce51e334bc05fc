# Reviews

## 2027-01-07, at 091eca6

**No bug found.**

What was tried, all on the built program:
- 4,000 games through pipes, in every role and at every level, with 1 to 5 dives and all five ways
  of ending, including `quit`. A separate referee agreed with every move, refusal, board, outlook,
  chart and list of naps, and with the easy and normal habits. `log`, `hint` and refused moves came at
  random, also during a nap. A quarter of the games were replayed without those, to the same log.
- 15,000 hints with the seal awake, in games of 1 to 3 dives, against a separate solver that tries
  every path of the shark's. The chances and the advice agree, to about the rounding of a percent.
  That solver gives the seal 46.1% with 3 dives, and README.md says about 46%.
- 400 games as a shark that shadows a perfect seal and never lunges. The seal never ran out of dives.
- Bad and repeated options, the least and the greatest seed, odd spellings of a nap, CRLF, a NUL,
  lines around the limit of 4,096 bytes, closed input, and the program piped into itself.
  100,000 `log`s or `hint`s at the first prompt take under a second.

For the owner to decide. Both are known gaps, and neither breaks a written rule:
- **Should a person playing the shark be allowed a seed of their own?** It can give the naps away.
  `watch --level easy --seed 7` lists the same five naps that the seal then takes in
  `shark --level easy --seed 7`, against a shark that waits. NOTES.md allows it, for replays.
- **Should the game stop once its output can't be written?** It plays on unseen, and only exits with
  101 at the end. `yes look | tmp/main --dives 1 > /dev/full` ran until it was stopped, after 5 s.
