# Reviews

## 2027-01-07, at 091eca6

**No bug found.**

What was tried, all on the built program:
- 4,000 games through pipes, in every role and at every level, with 1 to 5 dives and all five ways
  of ending, including `quit`. A separate referee agreed with every move, refusal, board, outlook,
  chart and list of naps, and with the easy and normal habits. `log`, `hint` and refused moves came at
  random, also during a nap. A quarter of the games were replayed without those, to the same log.
- 15,000 hints with the seal awake, in games of 1 to 3 dives, against a separate solver that tries
  every path of the shark's. The chances and the advice agree, to about the rounding of a percent.
  That solver gives the seal 46.1% with 3 dives, and README.md says about 46%.
- 400 games as a shark that shadows a perfect seal and never lunges. The seal never ran out of dives.
- Bad and repeated options, the least and the greatest seed, odd spellings of a nap, CRLF, a NUL,
  lines around the limit of 4,096 bytes, closed input, and the program piped into itself.
  100,000 `log`s or `hint`s at the first prompt take under a second.

For the owner to decide. Both are known gaps, and neither breaks a written rule:
- **Should a person playing the shark be allowed a seed of their own?** It can give the naps away.
  `watch --level easy --seed 7` lists the same five naps that the seal then takes in
  `shark --level easy --seed 7`, against a shark that waits. NOTES.md allows it, for replays.
- **Should the game stop once its output can't be written?** It plays on unseen, and only exits with
  101 at the end. `yes look | tmp/main --dives 1 > /dev/full` ran until it was stopped, after 5 s.

## 2027-01-08, at 1b66c98

**No bug found.** This review looked where the last one didn't: at whether perfect play can be beaten,
at games of 4 and 5 dives, at hints during a nap, and at a real terminal.

In a scratch copy that printed the perfect players' choices, for all 751,250 positions of 1 to 5 dives
with the seal in column A:
- A separate program worked out the best reply to each side, counting only wins and losses. Neither
  side can be outplayed by more than 0.05 of a percentage point from any position. The seal wins
  58.8%, 53.0%, 46.1%, 40.4% and 35.5% of games of 1 to 5 dives.
- Every chance that `hint` gives with the seal awake is within 0.6 of a point of that program's. All
  1.45 million hints during a nap follow from a mix of lengths that's within 0.07 of a point of the best.
- The shark doesn't ease off against a seal that naps with all its rest. It lunges as soon as it can.

On the built program:
- 1,900 games of 2, 4 and 5 dives, as seal and shark, at every level and with fresh seeds. All 41,566
  hints were those of the scratch copy, whatever the seal's column. 18,736 came during a nap.
- Where a perfect seal might either wake or sleep on, it slept on 1,647 times in 4,141. The odds behind
  the hints foretold 1,637. It never did what those odds ruled out.
- 635 of those games were run again from their replay lines, and printed the same text.
- In a terminal: Ctrl-D at a prompt and within a line, Ctrl-C, a hangup signal, stopping and resuming,
  resizing, an arrow key, backspace, tabs, capitals, a byte order mark, a whole game pasted at once,
  and input that doesn't block. Through a pipe, a wait of over a minute at a prompt.

For the owner to decide. Neither breaks a written rule, and the two questions above are still open:
- **Should Ctrl-C print the log and the replay line?** `quit` and Ctrl-D do. Ctrl-C ends the program
  at once, so a game with a fresh seed can't be replayed afterward.
- **Should the help fit in 80 columns?** Its lines run to 94, so the first thing that a player sees
  wraps in a terminal of that width.

The owner has since decided all four questions on this page, and NOTES.md has the rules.
