# Reviews

## 2027-01-06, of a89e8da
No bug found.

### For the owner to decide
README.md or NOTES.md allows each of these, but each could hurt a learner. All use `--seed 3`.

1. **An answer with "x10^" is graded as another number.** Answer `3.38`, go on to √10300, and type
   `1.015x10^2`, which is right. The `x` and `^` are ignored, so the line shows 1.015102. It loses
   the decimal mark, "2 places too far left". The other way round, `3.38x10^2` for √11.4 is a
   hundred times too large, and earns both marks. `101·5` is graded as 1015, and `3 38` as 338. You
   asked that other stray keys be ignored, but also to be graded on the number typed or not at all,
   and `1.015e2` is refused. Should `x`, `*`, `^`, `/` and `·` get an answer refused too?
2. **Work done at the question about quitting isn't timed.** Press `q`, wait 20 seconds, press `n`
   and answer `3.38`: "Time 0:00", and an average of 0:00. The problem and the rule stay in sight,
   so it can be worked meanwhile, in the head or on a real rule. This is the open question in
   NOTES.md. Should the clock run, or the problem be hidden?
3. **A stray `q` takes the answer's first digit.** Press `q`, which is next to the slide's `a`, and
   type `3.38` and Enter without looking. The `3` only takes the question away, as you asked, so
   `.38` is graded and loses both marks.

### What was tried
All of it was on the built program, on a terminal.
- 3200 problems at 68 by 22, half of them chains, against a separate model in 60-digit arithmetic.
  Answers were at and beside each limit, with the point right and wrong. The marks, the score and
  the true answer agreed, but for 39 answers that earned a reading mark from under 0.001% past a
  low limit. NOTES.md allows that, but README.md said that it happens only on the high side.
- Each of those problems' replays, by doing what its words say, with its guide to the point and the
  magnified ticks of D at its last setting. No line was cut short.
- Times against a real clock: idle, under a stream of keys, through resizes, Ctrl-L and Esc, at the
  question about quitting, in a small window, and in both at once. Ctrl-Z was tried twice in one
  problem, with `fg` and `bg`, and with no shell to return to. A stop by SIGSTOP is counted as work.
- Odd answers: other separators, pastes, bytes that aren't UTF-8, keys that arrive together, and
  10000 leading zeros. 30000 random keys and clicks, with resizes, caused no panic.
- Extreme and bad seeds, windows from 1 by 1 to 1000 by 300, no colors, and a closed terminal. The
  score and averages are still printed after SIGTERM, SIGHUP and SIGINT.
