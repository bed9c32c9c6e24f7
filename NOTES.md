# Notes

## Open questions about the spec
- Should `pow` refuse an answer above some size? The spec sets no limit, so there's none, and
  `Fortune(3).pow(Int.max_value())` computes until memory runs out. The alternative is a limit on
  the digits that the game chooses, above which `pow` fails at once.

## Rules that must always hold
1. A fortune that I print and load again is the same fortune, down to the last digit, even with
   long runs of zeros or nines where the halves meet.
2. Quotient times divisor plus remainder rebuilds the dividend, and the remainder is smaller in
   size than the divisor.
3. However large the numbers are, I get the answer that schoolbook arithmetic gives.
4. What I converted earlier never changes what a conversion gives me now.
5. A text that isn't a whole number is refused, and never loaded as some other fortune.
6. Equal fortunes are `==` and print alike: there's no "-0" and no leading zero.
7. A million digits convert either way within a few seconds.
8. A fortune's memory is in proportion to its length, however long the ones that it came from were.

## Other rules
- 0 to the power of 0 is 1.
- Parsing accepts leading zeros, and reads "-0" as 0. It refuses spaces, a final newline, commas,
  underscores, exponents and the digits of other scripts.
- In JSON a fortune has to be a string. A bare number, such as `12`, is refused.
- A `ParseError` counts bytes from 0, including the sign, and names the first one that's wrong.
