# Slide Rule Practice

A terminal trainer for the slide rule. It sets you products, quotients and square roots, and grades
your reading of the scale and your decimal point separately. Problems lean toward what you miss.

    stet build
    tmp/main

It needs 68 columns and 22 rows. The A, C and D scales stretch across the terminal, and below them
is a magnified view of what's under the hairline, divided like a ten-inch rule. This is 2 × 3:

    ╭─ magnified ─────────────────────▼────────────────────────────────╮
    │A       34           35          36          37          38       │
    │  ╷     │      ╷     │     ╷     │     ╷     │     ╷     │    ╷   │
    │C  2.9                           3                           3.1  │
    │    │     ╷     ╷     ╷    ╷     │     ╷     ╷    ╷     ╷     │   │
    │    │      ╵       │      ╵      │       ╵      │      ╵      │   │
    │D  5.8            5.9            6             6.1           6.2  │
    ╰─────────────────────────────────▲────────────────────────────────╯

## Keys

| To move left or right | Fine (1 magnified column) | Coarse (10) | Leap (100) |
|-|-|-|-|
| the slide | `s` `d` | `a` `f` | `A` `F` |
| the cursor | `j` `k`, or ← → | `h` `l`, or Shift with ← → | `H` `L` |

Type the answer with its decimal point, and press Enter. Then `r` replays the proper setting, one
move for each press, and Esc goes back to your own. Enter brings the next problem, and `q` quits.

To try one, run `tmp/main --seed 3`, which begins with √11.4. Press `L` ten times, `l` five times and
`k` seven times to put the hairline over 11.4 on A. Read D, type `3.38` and press Enter.

## Marks

- **Reading:** a full mark for digits within 0.6%, which is five magnified columns, and half a mark
  within 2%. Where you put the point makes no difference.
- **Decimal:** a mark if the point is in the right place for the digits that you read. So 9.99 for
  10.01 earns both marks, and 99.9 earns only the one for reading.

## How far it's checked

Proved:
- An answer within 0.6% of the value that it's graded against earns both marks, and one within a
  factor of two earns the decimal mark, even across a power of ten. An answer with the decimal mark
  is never out by more than a factor of five, and earns reading marks only within the limits above.
- Moving an answer's point never changes its reading grade, and changes its decimal error place for
  place.
- The score's count of answers always equals the number of problems that have been graded, and
  neither score exceeds it.
- Given where two numbers are on the scales, the replay's final setting stays on the rule, and puts
  the hairline at their sum or difference, give or take the length of a scale.
- A miss raises a topic's weight and a success lowers it, up to fixed limits, and no topic's weight
  is less than an eleventh of the total for its group of three.

Only tested:
- The logarithms. The ticks that are drawn are compared with powers of ten at many settings and
  widths, and a simulated learner who sees only the screen earns full marks on 120 problems.
- That the proper setting earns the reading mark, even a column out. This is tried for every pair of
  three-digit numbers, and every root.
- Reading a typed number, working out the true answer, which topics a miss counts against, drawing
  problems by their weights, the replay's other moves and its words, the screen and the keys.
