# Notes

## Rules that must always hold
1. Every tick sits where its logarithm puts it, to the nearest column. Each label is on its own
   tick, and the hairline hides neither. I can see the hairline, even with only 16 colors.
2. If I set and read the rule carefully, going only by the magnified view, I get full marks.
3. A misplaced decimal point never costs me reading marks, and never goes unnoticed.
4. A small reading error never costs me the decimal mark, even across a power of ten.
5. The replay makes moves that I could make, and ends with the answer under the hairline.
6. Each problem counts once in my score, which rises by just the marks that I earned.
7. What I get wrong comes up more often, and nothing stops coming up.
8. I'm graded on the number that I typed, or not at all, and against the real answer to the problem
   that I was shown.
9. What I'm told is true: the method works, each move of the replay is the one that its words
   describe, I'm blamed for the setting only if the hairline was off the answer, and I'm told to
   count the ticks again only if I misread them.
10. A refused answer, or a question about quitting that I decline, costs me nothing and changes
    nothing. Whatever I press at that question, going on leaves everything as it was before `q`.
11. If I set each number of a chain within one magnified column of the nearest, and read D truly, I
    earn the full reading mark.
12. A chain's replay never has me read or set a partial result.
13. Every rule for single problems holds for chains too.
14. How long I take never changes my marks, my weak spots or which problem comes next.
15. The averages agree with the times that I was shown.
16. A part of D gets weaker only when I'm told that I misread it.

## Other rules that a user would notice
- Operands have three significant digits. None is a power of ten, and no two in a problem have
  the same digits.
- A chain has three or four numbers, with every × before every ÷. Its answer is from 0.001 to
  1000000, and is the whole chain's exact value, with no partial result cut or rounded.
- `--chains` starts with a chain, and Enter brings another problem of the same sort. After a grade or
  during a replay, `c` brings one of the other sort. Both sorts share one score and one numbering.
- A full reading mark allows 0.8% for a chain of three numbers, and 1.0% for four. "Just over" names
  the limit that applied.
- A chain's replay divides and multiplies by turns, beginning with a division, and ends with
  whichever numbers remain. Divisors keep their written order, as do multipliers. It swaps the index
  only where a multiplier just after a division is past an end of D.
- A chain's guide to the point rounds each number to one digit. If that isn't within a factor of
  three of the true answer, the numbers that were rounded furthest get a second digit until it is.
- Each problem starts with the rule closed. The slide and cursor stop at the ends of the scales.
- A problem can't be skipped or replayed until it's answered. A blank or zero answer isn't graded.
- An answer may be any length, and its first six significant digits are graded. Pasted text is
  ignored.
- Bytes that aren't UTF-8, as a Latin-1 terminal sends for `·`, go into the answer as `?`.
- The message for a refused answer, even a blank or zero one, goes at the next change to the answer.
  An answer such as `0,0` gets the one about digits and the point.
- An answer of up to six digits that's right at a limit earns its mark. One that's past it misses
  the mark, unless the true answer has more than six digits. Then it may be up to 0.001% past.
- After grading, the magnified view shows the value under the hairline on each scale, and the rule
  can still be moved, except during a replay.
- After a reading that's less than good, the hairline counts as on the answer if it was within three
  magnified columns of it, or for a chain, one and a half for each number.
- Each problem has three topics. Anything less than a full reading mark counts against the
  operation. It counts against the answer's part of D (1–2, 2–4 or 4–10) only if I'm told to count
  the ticks again. If the hairline or the other half of A is blamed, no part of D gets weaker or
  stronger. A wrong point counts against the operation and the size of the numbers (plain, large or
  small), which goes by the first number.
- For a chain, "pure chains", "mixed chains" or "index swaps" takes the operation's place. "Weak
  spots" names one of those only during a chain, and an operation only during a single problem.
- At 68 by 22, the whole chain, the true answer, the keys and every line of the replay fit. Only a
  typed answer of over eight characters may scroll, until a problem's number has five digits. Then
  the very longest chains leave room for only seven.
- `q` asks before quitting, in place of the list of keys. `y` or `Y` quits, and Ctrl-C does at any
  time. Only `n`, `N` or Esc takes the question away, and pasted text doesn't answer it. While it's
  shown, the problem stays in sight, and a replay's move waits.
- A line feed is an Enter, and so is Ctrl-J, which sends one. A carriage return with a line feed
  right behind it is one press.
- Any key between two Enters lets the second count at once, even one that does nothing, or a `q`
  that I decline. Pasted text and the mouse aren't keys.
- In a window that's too small, the only key is `q`, which quits at once. The session waits until
  there's room, and so does a question about quitting.
- A seed gives the same problems again only for the same grades, since those steer the choice.
- A problem's time runs from when it appears until it's graded, and a refused answer neither stops
  nor restarts it. It waits at the question about quitting, in a window that's too small, and while
  Ctrl-Z has the program suspended.
- The time is shown only with the marks, at the end of the reading's line, in minutes and whole
  seconds. At 68 by 22, it fits beside the words about the reading.
- Weak spots and times aren't saved between runs.
- The score is printed on leaving, if anything was answered. A second line has the average time of
  each sort that has a problem with both full marks: the mean of those problems' times as they were
  shown, with any part of a second dropped.
