# Reviews

## 2027-01-06, a second review, of 2c0a756
One small bug found. It costs no marks.

### The bug
**Inside tmux, the number pad's Enter does nothing.**
- **Input.** In tmux 3.3a with no configuration, run `tmp/main --seed 3`. Type `3.38` on the number
  pad, and press the pad's Enter. To do it without a keyboard, use
  `tmux send-keys KP3 KP. KP3 KP8 KPEnter`, or send the program `3.38` and a line feed (byte 10),
  which is what tmux sends for that key.
- **Right answer.** The answer is graded, with both marks. README.md says to type the answer and
  press Enter, and the screen says "Enter check". The pad is a natural place to type numbers, and
  the same key runs a command in bash in the same tmux.
- **What it did.** The digits appear, but the line stays at `3.38_`, with no grade and no message,
  and the clock runs on. After a grade or during a replay, the key doesn't bring the next problem
  either. The main Enter works.
- **Who meets it.** Anyone whose terminal tells tmux the two Enter keys apart, as tmux asks it to.
  I sent tmux the code that terminfo gives for xterm's pad, and didn't try a real keyboard. A
  carriage return followed by a line feed counts as one Enter today, which is right.

### For the owner to decide
The first review's three cases are still open. These are new, and use `--seed 3`.

1. **A wrong setting is named as weak reading.** For √11.4, press `l` five times and `k` seven
   times, which is the wrong half of A, and answer `1.068`, which is just what D shows. The program
   rightly blames the half of A. But the next problem says "Weak spots: square roots, reading 2–4",
   though I read D truly, and not in that part. NOTES.md allows it. Should a miss that's put down to
   the setting count against the part of D?
2. **A second Enter takes the marks away for good.** Type `3.38` and press Enter twice, 30 ms apart.
   Problem 2 is already showing, and the score counts problem 1. But there's no way back to its
   marks, true answer, time or replay. Should an Enter just after a grade be ignored?

### What was tried
All of it was on the built program, on a terminal, and was chosen to go where the first review didn't.
- Four sessions of 1200 problems, from 68 by 22 to 250 by 60, switching sorts, with the rule moved by
  its keys to on, near and far from the answer. A separate model checked the weak spots that were
  named, how often each topic came up, the blame for a miss, the percentage, the score, the readings
  under the magnified view, and the ticks and labels of A, C and D in both views. It differed on two
  problems. One was the 0.001% that NOTES.md allows. In the other, a hairline 4.4992 columns from
  797 × 2.21 ÷ 1.02 was called off the answer, where the limit is 4.5, which nobody could see.
- 690 replays that were left early, after stray keys and a declined `q`. Esc brought back the same
  screen each time. In the middle of a glide: a small window, a stream of keys, `q`, `r`, `c`, Enter
  and Esc. A replay that's run a second time starts as it did the first.
- Other terminals' codes: the number pad, kitty's keys, function keys, Alt, and three kinds of mouse
  report. Shift with → is typed as `12` if its first byte comes 60 ms before the rest, as it might
  on a bad link. That can't be told from Esc and typing, and it shows in the answer.
- Input or output redirected, the program piped into itself, a terminal with no size, no
  environment, and repeated options. It either ran or said why not.
- A key takes 2 ms at 80 by 24, and 7 ms at 400 by 100. It uses no processor time when idle, and
  under 5 MB after 1200 problems.

## 2027-01-06, of a89e8da
No bug found.

### For the owner to decide
README.md or NOTES.md allows each of these, but each could hurt a learner. All use `--seed 3`.

1. **An answer with "x10^" is graded as another number.** Answer `3.38`, go on to √10300, and type
   `1.015x10^2`, which is right. The `x` and `^` are ignored, so the line shows 1.015102. It loses
   the decimal mark, "2 places too far left". The other way round, `3.38x10^2` for √11.4 is a
   hundred times too large, and earns both marks. `101·5` is graded as 1015, and `3 38` as 338. You
   asked that other stray keys be ignored, but also to be graded on the number typed or not at all,
   and `1.015e2` is refused. Should `x`, `*`, `^`, `/` and `·` get an answer refused too?
2. **Work done at the question about quitting isn't timed.** Press `q`, wait 20 seconds, press `n`
   and answer `3.38`: "Time 0:00", and an average of 0:00. The problem and the rule stay in sight,
   so it can be worked meanwhile, in the head or on a real rule. This is the open question in
   NOTES.md. Should the clock run, or the problem be hidden?
3. **A stray `q` takes the answer's first digit.** Press `q`, which is next to the slide's `a`, and
   type `3.38` and Enter without looking. The `3` only takes the question away, as you asked, so
   `.38` is graded and loses both marks.

### What was tried
All of it was on the built program, on a terminal.
- 3200 problems at 68 by 22, half of them chains, against a separate model in 60-digit arithmetic.
  Answers were at and beside each limit, with the point right and wrong. The marks, the score and
  the true answer agreed, but for 39 answers that earned a reading mark from under 0.001% past a
  low limit. NOTES.md allows that, but README.md said that it happens only on the high side.
- Each of those problems' replays, by doing what its words say, with its guide to the point and the
  magnified ticks of D at its last setting. No line was cut short.
- Times against a real clock: idle, under a stream of keys, through resizes, Ctrl-L and Esc, at the
  question about quitting, in a small window, and in both at once. Ctrl-Z was tried twice in one
  problem, with `fg` and `bg`, and with no shell to return to. A stop by SIGSTOP is counted as work.
- Odd answers: other separators, pastes, bytes that aren't UTF-8, keys that arrive together, and
  10000 leading zeros. 30000 random keys and clicks, with resizes, caused no panic.
- Extreme and bad seeds, windows from 1 by 1 to 1000 by 300, no colors, and a closed terminal. The
  score and averages are still printed after SIGTERM, SIGHUP and SIGINT.
