# Slide Rule Practice

A terminal trainer for the slide rule. It sets you products, quotients and square roots, and grades
your reading of the scale and your decimal point separately. Problems lean toward what you miss.

    stet build
    tmp/main

It needs 68 columns and 22 rows. The A, C and D scales stretch across the terminal, and below them
is a magnified view of what's under the hairline, divided like a ten-inch rule. This is 2 × 3:

    ╭─ magnified ─────────────────────▼────────────────────────────────╮
    │A       34           35          36          37          38       │
    │  ╷     │      ╷     │     ╷     │     ╷     │     ╷     │    ╷   │
    │C  2.9                           3                           3.1  │
    │    │     ╷     ╷     ╷    ╷     │     ╷     ╷    ╷     ╷     │   │
    │    │      ╵       │      ╵      │       ╵      │      ╵      │   │
    │D  5.8            5.9            6             6.1           6.2  │
    ╰─────────────────────────────────▲────────────────────────────────╯

## Keys

| To move left or right | Fine (1 magnified column) | Coarse (10) | Leap (100) |
|-|-|-|-|
| the slide | `s` `d` | `a` `f` | `A` `F` |
| the cursor | `j` `k`, or ← → | `h` `l`, or Shift with ← → | `H` `L` |

Type the answer with its decimal point, and press Enter. Then `r` replays the proper setting, one
move for each press, and Esc goes back to your own. Enter brings the next problem. To quit, press
`q` and then `y`. Any other key after `q` only takes the question away. Ctrl-C quits at once.

An answer can have only digits and one decimal point. A comma is the point for some people and marks
thousands for others, so the program doesn't guess. If you type a comma, `e`, `E`, `+`, `-` or a
further point, Enter refuses the answer at no cost, and leaves it for you to correct with Backspace.
Other stray keys are ignored.

To try it, run `tmp/main --seed 3`, which begins with √11.4. Press `L` ten times, `l` five times and
`k` seven times to put the hairline over 11.4 on A. Read D, type `3.38` and press Enter.

## Marks

- **Reading:** a full mark for digits within 0.6%, which is five magnified columns, and half a mark
  within 2%. Where you put the point makes no difference.
- **Decimal:** a mark if the point is in the right place for the digits that you read. So 9.99 for
  10.01 earns both marks, and 99.9 earns only the one for reading. However wrong the digits are, the
  point is right if the answer is within a factor of two of the true one, or if it has the same order
  of magnitude and is out by less than five times. So 2.00 for 6.32, from the wrong half of A, loses
  only the reading mark. For 10.5, 49 earns the decimal mark and 4.9 doesn't.

## How far it's checked

Proved, for every call that returns:
- Any run of digits above zero, with at most one point, is read as its first six significant digits
  with the point where you put it, and is graded. Anything else is refused, and the answer, the
  problem, the setting, the scores and the weak spots stay as they were. Which keys go into the
  answer, and which message is shown, is only tested.
- The true answer is the exact product, quotient or root, cut off after six significant digits, and
  it counts as exact just if nothing was cut. Every grade in a session compares those two six-digit
  numbers, for the problem that was set.
- An answer whose first six digits are within 0.6% of the exact one earns both marks, and one within
  a factor of two earns the decimal mark, even across a power of ten. An answer with the decimal mark
  is never out by more than a factor of five, and its first six digits earn reading marks only
  within the limits above. Those limits are exact if nothing was cut from the true answer, and
  otherwise up to 0.001% wider on the high side.
- Moving an answer's point never changes its reading grade, and changes its decimal error place for
  place.
- The scores start at zero and move only when an answer is graded. Then they rise by exactly the
  marks that it earned. Each problem counts once, stays until it's graded, can't be graded again,
  and has no replay before its grade.
- Asking about quitting, and taking the question away, change nothing else in the session. That no
  key does anything more while it's shown is only tested.
- A number is written out as exactly its value, and rounding goes to the nearest, with halves up.
  Which number goes where on the screen is only tested.
- Given where two numbers are on the scales, the replay's final setting stays on the rule, and puts
  the hairline at their sum or difference, give or take the length of a scale. Finding where they
  are is only tested.
- A grade moves the weights of just the three topics that its problem was chosen for: up for a miss
  and down for a success, until a fixed limit. No topic's weight is less than an eleventh of the
  total for its group of three. Drawing problems by those weights is only tested.

Checked as it runs: that the cursor and slide are on the rule, and that no count or exponent
overflows. The proofs don't rule out a panic, except in the replay's final setting.

Only tested:
- The logarithms. The whole rule's ticks and both views' labels are checked at every width from 68
  to 400 and at four wider ones, each at one setting. Both views' ticks are also checked at generated
  settings. A simulated learner who sees only the screen earns full marks on 120 problems.
- That the proper setting earns the reading mark, even a column out. This is tried for every pair of
  three-digit numbers, and every root.
- The replay's moves and words. On 550 problems, doing what the words say gives the setting that's
  shown and the right answer, and the estimate is true and good enough to place the point.
- The method that's shown, and that the percentage error is true and agrees with the mark.
- What's said about the hairline after a miss, at each column near the answer on those 550 problems.
- That the hairline can be seen and hides nothing, by the contrast of the standard 256 colors. With
  16, which depend on the terminal's theme, it's only checked that the colors differ. With none, the
  hairline shows only by its pointers and where it crosses a blank.
- That a problem is of the kind that was chosen, and that weak spots come up more often.
- The keys, and that the screen shows the session's own rule, marks and score. Generated runs of keys
  are typed as answers and compared with a plain model, and every ASCII key is tried at the question
  about quitting.
