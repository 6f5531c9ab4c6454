# Slide Rule Practice

This program teaches you to use a slide rule, on one that's drawn in your terminal. It sets you
products, quotients, square roots and chains of several numbers. You set the rule, read off the
digits and place the decimal point, and it marks the reading and the point separately. It can then
replay the proper setting, and it gives you more of what you miss.

## Try it

In a terminal of at least 68 columns and 22 rows, run:

    stet build
    tmp/main --seed 3

The A, C and D scales stretch across the screen. Below them is a magnified view of what's under the
hairline, divided like a ten-inch rule, and below that is the first problem, √11.4.

1. Press `L` ten times, `l` five times and `k` seven times, to put the hairline over 11.4 on A.
2. Read D under the hairline. It's just short of the tick for 3.38.
3. Type `3.38` and press Enter. You earn both marks, and see how long you took:

```text
╭─ magnified ─────────────────────▼────────────────────────────────╮
│A                11              ┊                     12         │
│ ╷       ╷       │       ╷       ╷      ╷       ╷      │      ╷   │
│C           3.3                  ┊    3.4                      3.5│
│  ╷     ╷    │    ╷    ╷     ╷   ┊╷    │    ╷    ╷    ╷    ╷    │ │
│  ╵     ╵    │    ╵    ╵     ╵   ┊╵    │    ╵    ╵    ╵    ╵    │ │
│D           3.3                  ┊    3.4                      3.5│
╰─────────────────────────────────▲─ A 11.4  C 3.38  D 3.38 ───────╯
 1. √11.4 = 3.38   Answer: 3.376
 ✓ Reading  good, 0.1% high   Time 0:12
 ✓ Decimal  the point is in the right place
```

Now press `r` to see the proper setting, Enter for the next problem, or `q` and then `y` to quit.

For everyday practice, run `tmp/main` alone, which sets different problems each time. `--seed N`
starts the random choice from the integer N, so that you can have the same problems again. They stay
the same only while your marks and mistakes do, since those steer the choice. `--chains` starts with
a chain.

## Keys

| To move left or right | Fine (1 magnified column) | Coarse (10) | Leap (100) |
|-|-|-|-|
| the slide | `s` `d` | `a` `f` | `A` `F` |
| the cursor | `j` `k`, or ← → | `h` `l`, or Shift with ← → | `H` `L` |

Type your answer with its decimal point, and press Enter to have it graded. After that, `r` replays
the proper setting, one move for each press, and Esc goes back to your own. Enter brings the next
problem, and `c` does too, but switches between single problems and chains. You can't skip or replay
a problem before it's graded.

To quit, press `q` and then `y`. To go on instead, press `n` or Esc. Any other key changes nothing,
and the question stays. Ctrl-C quits at once, and Ctrl-Z suspends.

The number pad's Enter works as the main one does. So that a doubled Enter can't take your marks
away unseen, either is ignored if it comes less than 0.3 seconds after the last Enter that counted,
with no other key between them.

## Answers

An answer has to be above zero, and can have only digits and one decimal point. A comma is the point
for some people and marks thousands for others, so the program doesn't guess. Enter refuses anything
else, such as a blank, `3,38` or `3.38x10^2`, at no cost, and leaves it for you to correct with
Backspace.

The space and the letters a to z, in either case, never reach the answer, except for `e`, `E`, `x`
and `X`. Nor does pasted text, or a key that prints nothing, such as Tab or one with Ctrl or Alt.
Every other character goes in, and one outside ASCII shows as `?`.

## Marks

Each answer can earn two marks, and the top of the screen keeps the score of each.

- **Reading.** You get a full mark for digits within 0.6%, which is five magnified columns, and half
  a mark within 2%. Each setting adds error, so the full mark allows 0.8% for a chain of three
  numbers, and 1.0% for four. An answer that's right at a limit earns its mark. Only its first six
  significant digits are graded, and where you put the point makes no difference.
- **Decimal.** You get a mark if the point is in the right place for the digits that you read. So
  9.99 for 10.01 earns both marks, and 99.9 earns only the one for reading. However wrong the digits
  are, the point is right if the answer is within a factor of two of the true one, or if it has the
  same order of magnitude and is out by less than five times. So 2.00 for 6.32, from the wrong half
  of A, loses only the reading mark. For 10.5, 49 earns the decimal mark and 4.9 doesn't.

## Weak spots

A weak spot is a topic that you've been missing lately. Each problem has one topic from each of
three groups:

| Group | Its topics | What counts against it |
|-|-|-|
| The operation | products, quotients and square roots, or for a chain, pure chains, mixed chains and index swaps | anything less than both marks in full |
| The part of D where the result is read | 1–2, 2–4 and 4–10 | a miss after which you're told to count the ticks again |
| The size of the first number | plain, large and small | a wrong decimal point |

A topic comes up more often after a miss, and less often again as you get it right, but none ever
stops coming up. If a miss is put down to the hairline or to the wrong half of A, no part of D gets
weaker or stronger. Single problems and chains have their own operations, and share the other
groups.

While you answer, a line such as "Weak spots: square roots, reading 2–4" names the weakest topic of
each group, unless it's going well. The operation that it names is of the sort that you're working
on. Weak spots aren't saved between runs.

## Chains

A chain has three or four numbers, with every × before every ÷, such as 2.5 × 4.8 ÷ 1.5. Its value
is from 0.001 to 1000000. Start with `--chains`, or press `c` after a grade or during a replay.
Enter then brings more of them, and `c` goes back to single problems. Both sorts share one score and
one numbering.

The rule carries the result, so you read D only at the end. Put the hairline on the first number on
D. Then divide and multiply by turns, beginning with a division, and end with whichever numbers
remain:

- **To divide,** slide the divisor on C under the hairline. If another division or the reading comes
  next, move the hairline to the index of C (its 1 or 10) that's over D.
- **To multiply just after dividing,** only move the hairline to the number on C. If that's past an
  end of D, first **swap the index**: move the hairline to the index that's over D, and slide the
  other index under the hairline.
- **To multiply otherwise,** slide an index under the hairline, and move the hairline to the number
  on C.

So for 2.5 × 4.8 ÷ 1.5, put the hairline on 2.5 on D, slide 1.5 on C under it, move it to 4.8 on C,
and read 8-0-0. To place the point, round each number to one digit, or two where that's too rough.

A "pure chain" has only × or only ÷. A "mixed chain" has both, and so does an "index swap", which
also needs a swap.

## Times

After a grade, the line with the reading mark ends with how long the problem took, such as
"Time 0:42". That's minutes and seconds, with any part of a second dropped. No clock shows while you
answer, and your time never changes your marks, your weak spots or which problem comes next.

The time runs from when the problem appears until your answer is graded, so looking at the marks or
the replay is free. The clock waits at the question about quitting, while the window is too small,
and while Ctrl-Z has the program suspended. It keeps running while you correct a refused answer.

When you leave, the score is printed if you answered anything, and your averages follow it:

    Reading 5/6   Decimal 6/6
    Average time with full marks: single problems 0:42, chains 1:30

Only problems that earned both the full reading mark and the decimal mark count. Each average is the
mean of the times that you were shown, with any part of a second dropped. A sort with no such
problem is left out, and if neither has one, so is the line. Times aren't saved between runs.

## What's proved

These rules are proved of the code behind the screen, for every input. The proofs don't rule out a
crash, except in the replay's arithmetic. The program checks as it runs that the cursor and slide
are on the rule, and that no number overflows.

- **Your answer** is graded if it's a number above zero, as its first six significant digits with
  the point where you put it. Anything else is refused, and changes nothing but the message.
- **The true value** that it's graded against is the problem's exact value, cut off after six
  significant digits. It and the problem's numbers are written out with no change of value, or
  rounded to the nearest.
- **The reading mark** follows the limits above, which may be up to 0.001% wider where the exact
  value has more than six digits. Moving your point never changes it.
- **The decimal mark** is earned within a factor of two, and never beyond a factor of five. Moving
  your point changes how far out it is by just as many places.
- **The scores** rise only at a grade, by exactly the marks that you earned. A problem stays until
  it's graded, counts once, and has no replay before then.
- **The sort,** single problems or chains, starts as you ask and carries on to the next problem.
  Switching does nothing before a grade, and brings the other sort after one.
- **Weak spots** change only at a grade, and only for the topics that the problem was chosen for. A
  miss adds weight and a success takes it away, until a limit, and a part of D gains weight only
  from a miss that's put down to your reading. No topic has less than an eleventh of its group's.
- **A problem's time** starts at zero and gains just the time that passes, but stands still after
  the grade, at the question about quitting and in a window that's too small. Grading and choosing
  the next problem take no account of it. Each average follows the rule above.
- **The question about quitting** changes nothing else, whether it's asked or taken away.
- **An Enter** is ignored just when it comes less than 0.3 seconds after the last that counted, with
  no other key noticed between them.
- **The replay's arithmetic** turns two places on the scales into a setting that stays on the rule,
  with the hairline at their sum or difference, give or take a scale's length. After a division, it
  swaps the index only for a number that's past an end of D.

## What's only tested

- **The keys, the options and the screen.** That includes which keys reach the answer, that an
  ignored Enter does nothing, that no other key depends on the time, and that everything fits in 68
  by 22.
- **The logarithms.** The whole rule's ticks and both views' labels are checked at every width from
  68 to 400, each at one setting, and both views' ticks at generated settings.
- **The hairline** can be seen and hides nothing, by its contrast in 256 colors. With 16, it's only
  checked that the colors differ. With none, it shows only by its pointers and on blanks.
- **A careful reading earns full marks.** A simulated learner who sees only the screen earns them on
  240 problems. The proper setting is tried for every pair of three-digit numbers and every root,
  and a chain's allowance at every step of D.
- **The rest of the replay,** which is finding the places, the moves, their words, the guide to the
  point and all of a square root, is tried on about 1100 problems.
- **What you're told** of the method, the percentage error and the blame for a miss is true.
- **The decimal mark** follows its rule for an answer that's out by two to five times.
- **The choice of problems** follows the weights, and gives one of the kind that was chosen.
- **The clock** is read properly, and waits under Ctrl-Z and when the window shrinks. The times are
  written out properly.
