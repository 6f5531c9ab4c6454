# Notes

## Open questions about the spec
- **Where does the decimal point belong when the digits are badly wrong?** The spec only gives 9.99
  for 10.01. Here the point is right if the answer is within a factor of two of the true one, or if
  it has the same order of magnitude and is within a factor of five. So a square root from the wrong
  half of A (2.00 for 6.32) loses the reading mark alone, and 99.9 for 10.01 loses the decimal alone.
- **Should weak spots be remembered between runs?** The spec doesn't ask for saved data, so they
  aren't.

## Rules that must always hold
1. Every tick sits where its logarithm puts it, to the nearest column.
2. If I set and read the rule carefully, going only by the magnified view, I get full marks.
3. A misplaced decimal point never costs me reading marks, and never goes unnoticed.
4. A small reading error never costs me the decimal mark, even across a power of ten.
5. The replay makes moves that I could make, and ends with the answer under the hairline.
6. Each problem counts once in my score.
7. What I get wrong comes up more often, and nothing stops coming up.
