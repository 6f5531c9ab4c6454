# Notes

## Rules that must always hold
Each holds for single problems and chains alike.

1. Every tick sits where its logarithm puts it, to the nearest column. Each label is on its own
   tick, and the hairline hides neither. I can see the hairline, even with only 16 colors.
2. If I set and read the rule carefully, going only by the magnified view, I get full marks. A chain
   earns the full reading mark if I set each number within one column of the nearest, and read D
   truly.
3. A misplaced decimal point never costs me reading marks, and never goes unnoticed.
4. A small reading error never costs me the decimal mark, even across a power of ten.
5. The replay makes moves that I could make, each as its words describe. It never has me read or set
   a partial result, and it ends with the true value under the hairline.
6. Each problem counts once in my score, which rises by just the marks that I earned.
7. What I get wrong comes up more often, and nothing stops coming up.
8. I'm graded on the number that I typed, or not at all, and against the true value of the problem
   that I was shown.
9. What I'm told is true. The method works, and I'm blamed for the setting only if the hairline was
   off the true value. I'm told to count the ticks again only if I misread them, and only then does
   a part of D get weaker.
10. A refused answer, or a question about quitting that I decline, costs me nothing and changes
    nothing. Whatever I press at that question, going on leaves everything as it was before `q`.
11. How long I take never changes my marks, my weak spots or which problem comes next.
12. The averages agree with the times that I was shown.

## Other rules that a user would notice
- Operands have three significant digits. None is a power of ten, and no two in a problem have the
  same digits.
- Each problem starts with the rule closed. The slide and cursor stop at the ends of the scales.
- An answer may be any length. Bytes that aren't UTF-8, as a Latin-1 terminal sends for `·`, go into
  it as `?`.
- The message for a refused answer goes at the next change to the answer. An answer such as `0,0`
  gets the one about digits and the point, and not the one about zero.
- An error that would round to the limit that it's past is shown as "just over" that limit.
- After grading, the magnified view shows the value under the hairline on each scale, and the rule
  can still be moved, except during a replay.
- After a reading that's less than good, the hairline counts as on the true value if it was within
  three magnified columns of it, or for a chain, one and a half for each number.
- In a chain's replay, the divisors keep their written order, as do the multipliers.
- A chain's guide to the point has to be within a factor of three of the true value. Until it is,
  the numbers that were rounded furthest get a second digit.
- At 68 by 22, the whole chain, its true value, the keys, every line of the replay, and the time
  beside the words about the reading all fit. Only a typed answer of over eight characters may
  scroll, or of over seven for the very longest chains once a problem's number has five digits.
- The question about quitting takes the place of the list of keys. `Y` and `N` answer it too, and
  pasted text doesn't. While it's shown, the problem stays in sight, and a replay's move waits.
- A line feed is an Enter, and so is Ctrl-J, which sends one. A carriage return with a line feed
  right behind it is one press.
- Any key between two Enters lets the second count at once, even one that does nothing, or a `q`
  that I decline. Pasted text and the mouse aren't keys.
- In a window that's too small, the only key is `q`, which quits at once. The session waits until
  there's room, and so does a question about quitting.
