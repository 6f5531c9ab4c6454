# Slide Rule Practice

A terminal trainer for the slide rule. It sets you products, quotients, square roots and chains, and
grades your reading of the scale and your decimal point separately. Problems lean toward what you
miss.

    stet build
    tmp/main

It needs 68 columns and 22 rows. The A, C and D scales stretch across the terminal, and below them
is a magnified view of what's under the hairline, divided like a ten-inch rule. This is 2 × 3:

    ╭─ magnified ─────────────────────▼────────────────────────────────╮
    │A       34           35          36          37          38       │
    │  ╷     │      ╷     │     ╷     │     ╷     │     ╷     │    ╷   │
    │C  2.9                           3                           3.1  │
    │    │     ╷     ╷     ╷    ╷     │     ╷     ╷    ╷     ╷     │   │
    │    │      ╵       │      ╵      │       ╵      │      ╵      │   │
    │D  5.8            5.9            6             6.1           6.2  │
    ╰─────────────────────────────────▲────────────────────────────────╯

## Keys

| To move left or right | Fine (1 magnified column) | Coarse (10) | Leap (100) |
|-|-|-|-|
| the slide | `s` `d` | `a` `f` | `A` `F` |
| the cursor | `j` `k`, or ← → | `h` `l`, or Shift with ← → | `H` `L` |

Type the answer with its decimal point, and press Enter. Then `r` replays the proper setting, one
move for each press, and Esc goes back to your own. Enter brings the next problem, and `c` does too,
but switches between single problems and chains. To quit, press `q` and then `y`. To go on instead,
press `n` or Esc. Any other key changes nothing, and the question stays. Ctrl-C quits at once, and
Ctrl-Z suspends.

The number pad's Enter works as the main one does. So that a doubled Enter can't take your marks
away unseen, either is ignored if it comes less than 0.3 seconds after the last Enter that counted,
with no other key between them.

An answer can have only digits and one decimal point. A comma is the point for some people and marks
thousands for others, so the program doesn't guess. If the answer has anything else, as `3,38` and
`3.38x10^2` do, Enter refuses it at no cost, and leaves it for you to correct with Backspace. A
character outside ASCII shows as `?`.

The space and the letters a to z, in either case, never reach the answer, except for `e`, `E`, `x`
and `X`. Nor does pasted text, or a key that prints nothing, such as Tab or one with Ctrl or Alt.
Every other character goes in.

To try it, run `tmp/main --seed 3`, which begins with √11.4. Press `L` ten times, `l` five times and
`k` seven times to put the hairline over 11.4 on A. Read D, type `3.38` and press Enter.

## Chains

A chain has three or four numbers, with every × before every ÷, such as 2.5 × 4.8 ÷ 1.5. Run
`tmp/main --chains` to start with one, or press `c` after a grade or during a replay. Enter then
brings more of them, and `c` goes back to single problems. Both share one score and one numbering.

The rule carries the result, so you read D only at the end. Put the hairline on the first number on
D. Then divide and multiply by turns, beginning with a division, and end with whichever numbers
remain:

- **To divide,** slide the divisor on C under the hairline. If another division or the reading comes
  next, move the hairline to the index of C (its 1 or 10) that's over D.
- **To multiply just after dividing,** only move the hairline to the number on C. If that's past an
  end of D, first **swap the index**: move the hairline to the index that's over D, and slide the
  other index under the hairline.
- **To multiply otherwise,** slide an index under the hairline, and move the hairline to the number
  on C.

So for 2.5 × 4.8 ÷ 1.5, put the hairline on 2.5 on D, slide 1.5 on C under it, move it to 4.8 on C,
and read 8-0-0. To place the point, round each number to one digit, or two where that's too rough.

Chains have three weak spots of their own. "Pure chains" have only × or only ÷. "Mixed chains" have
both, and "index swaps" have both and need a swap. The part of D and the size of the numbers are
shared with single problems.

## Marks

- **Reading:** a full mark for digits within 0.6%, which is five magnified columns, and half a mark
  within 2%. Each setting adds error, so the full mark allows 0.8% for a chain of three numbers, and
  1.0% for four. Only an answer's first six digits are graded, and where you put the point makes no
  difference.
- **Decimal:** a mark if the point is in the right place for the digits that you read. So 9.99 for
  10.01 earns both marks, and 99.9 earns only the one for reading. However wrong the digits are, the
  point is right if the answer is within a factor of two of the true one, or if it has the same order
  of magnitude and is out by less than five times. So 2.00 for 6.32, from the wrong half of A, loses
  only the reading mark. For 10.5, 49 earns the decimal mark and 4.9 doesn't.

## Times

After a grade, the line with the reading mark ends with how long the problem took, such as
"Time 0:42". That's minutes and seconds, with any part of a second dropped. No clock shows while you
answer, and your time never changes your marks, your weak spots or which problem comes next.

The time runs from when the problem appears until your answer is graded, so looking at the marks or
the replay is free. The clock waits at the question about quitting, while the window is too small,
and while Ctrl-Z has the program suspended. It keeps running while you correct a refused answer.

On leaving, your averages follow the score:

    Reading 5/6   Decimal 6/6
    Average time with full marks: single problems 0:42, chains 1:30

Only problems that earned both the full reading mark and the decimal mark count. Each average is the
mean of the times that you were shown, with any part of a second dropped. A sort with no such
problem is left out, and if neither has one, so is the line. Times aren't saved between runs.

## How far it's checked

These rules are proved of the code behind the screen. What each key or option does, and what the
screen shows, are only tested.

- **Your answer.** Any number above zero, in digits with at most one point, is graded. It's read as
  its first six significant digits, with the point where you put it. Anything else is refused, and
  your answer, the problem, your setting, the scores and the weak spots stay as they were. Which
  keys reach the answer is only tested.
- **The true answer** is the exact product, quotient, root or value of the whole chain, cut off after
  six significant digits. Every grade compares your six digits with those, for the problem that was
  set.
- **Earning marks.** An answer within 0.6% of the exact one earns both marks, or within 0.8% for a
  chain of three numbers and 1.0% for four. One within 2% earns at least half the reading mark. One
  within a factor of two earns the decimal mark, even across a power of ten.
- **Missing marks.** Digits that are past a reading limit miss that mark. If the exact answer has
  more than six digits, the limit may be up to 0.001% wider, on either side. An answer that's out by
  more than a factor of five never earns the decimal mark. Between two and five, who earns it is
  only tested.
- **The two marks are separate.** Moving your point never changes your reading mark, and changes how
  far out the point is by just as many places.
- **The scores** start at zero, and rise only when an answer is graded, by exactly the marks that it
  earned. A problem stays until it's graded, counts once, and has no replay before its grade.
- **Single problems or chains.** A session starts with the sort that you ask for, and the next
  problem is of the same sort. Switching does nothing before a grade, and brings the other sort
  after one.
- **The question about quitting** changes nothing else, either when it's asked or when it's taken
  away.
- **A doubled Enter.** An Enter is ignored just when it's less than 0.3 seconds after the last one
  that counted, with no other key noticed between them. Noticing the keys, and that nothing acts on
  an ignored Enter, are only tested.
- **A problem's time** starts at zero and gains just the time that passes. It stands still after the
  grade, at the question about quitting, and while the window is too small. Reading the clock,
  noticing the window's size and the wait under Ctrl-Z are only tested.
- **Time changes nothing else.** Grading an answer and choosing the next problem give the same marks,
  weak spots and problem however long you took. That your keys take no account of the time, apart
  from a doubled Enter, is only tested.
- **Each average** is the mean, rounded down, of the whole seconds of just that sort's problems with
  both full marks. A time below the average never raises it, and one above never lowers it.
- **A problem's numbers and its answer** are turned into text with no change of value. Where they're
  rounded, it's to the nearest, with halves up. Writing out percentages and times is only tested.
- **The replay's arithmetic.** From two places on the scales, the setting that's worked out for a
  product or quotient stays on the rule. Its hairline is at their sum or difference, give or take
  the length of a scale. A multiplication just after a division stays on the rule too, and swaps the
  index only if the number is past an end of D. The rest of the replay is only tested: finding the
  places, making those settings into moves, and all of a square root.
- **Weak spots.** A grade changes the weights of only its problem's three topics: up for a miss and
  down for a success, until a fixed limit. A part of D gains weight only from a miss that's put down
  to your reading, and loses it only for a full reading mark. No topic has less than an eleventh of
  the weight in its group of three. What a miss is put down to, the words for that, and that
  problems are drawn by those weights are only tested.

The proofs don't rule out a crash, except in the replay's arithmetic. The program checks as it runs
that the cursor and slide are on the rule, and that no count or exponent overflows.

Only tested:
- The logarithms. The whole rule's ticks and both views' labels are checked at every width from 68
  to 400 and at four wider ones, each at one setting. Both views' ticks are also checked at generated
  settings. A simulated learner who sees only the screen earns full marks on 120 single problems
  and 120 chains.
- That the proper setting earns the reading mark, even a column out. This is tried for every pair of
  three-digit numbers, and every root. For chains, a true reading at each step of D is tried
  against answers that are a column and a half away for each number.
- The replay's moves and words. On 550 single problems and 548 chains, doing what the words say
  gives the setting that's shown and the right answer, and the estimate is true and good enough to
  place the point. A chain's replay sets only its own numbers, in the order above, and reads only at
  the end. Its estimate is also tried on every mix of nine numbers that round badly.
- The method that's shown, and that the percentage error is true and agrees with the mark.
- What's said about the hairline after a miss, at each column near the answer on those problems.
- That the hairline can be seen and hides nothing, by the contrast of the standard 256 colors. With
  16, which depend on the terminal's theme, it's only checked that the colors differ. With none, the
  hairline shows only by its pointers and where it crosses a blank.
- That a problem is of the kind that was chosen, that a chain's answer is from 0.001 to 1000000,
  and that weak spots come up more often.
- That the longest chain, its answer, the keys and the replay fit in 68 columns and 22 rows.
- That the printed averages agree with the times on the screen, in generated sessions, and that the
  time fits beside the longest words about a reading. The wait under Ctrl-Z is tried on the built
  program.
- The keys, and that the screen shows the session's own rule, marks and score. Generated runs of keys
  are typed as answers and compared with a plain model. Every ASCII key, and generated runs of them,
  are tried at the question about quitting. Generated runs with both Enter keys and short pauses
  are compared with a learner who takes their time.
