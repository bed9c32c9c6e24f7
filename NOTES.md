# Notes

## Open questions about the spec
- Rule 14 is about a game's calls. A game that also says `must not panic` or `must terminate` asks
  its release for a proved limit on the package's recursions, and is refused if its calls reach
  them, as the README's first example does. Does any game need one of those lines?

## Rules that must always hold
1. A fortune that I print and load again is the same fortune, down to the last digit, even with
   long runs of zeros or nines where the halves meet.
2. Quotient times divisor plus remainder rebuilds the dividend, and the remainder is smaller in
   size than the divisor.
3. However large the numbers are, I get the answer that schoolbook arithmetic gives.
4. What I converted earlier never changes what a conversion gives me now.
5. A text that isn't a whole number is refused, and never loaded as some other fortune.
6. Equal fortunes are `==` and print alike: there's no "-0" and no leading zero.
7. A million digits convert either way within a few seconds, in a native build and as Wasm. As the
   owner decided, a JavaScript build needn't be that fast, but it gives the same answers.
8. A fortune's memory is in proportion to its length, however long the ones that it came from were.
9. A short form reads back, with the same names, as exactly my fortune rounded as I asked. So a
   balance rounded down never shows more than I have, and a price rounded up never shows less than
   I'll pay.
10. The count of digits is always the number of digits in the full print.
11. An amount is read as exactly what its text says, or refused. No text makes it build a fortune
    over my limit.
12. If I give no list of names, I get every answer that I got before there were lists, as quickly.
13. Using one list of names never changes what another gives me.
14. Whichever calls my game uses, the package never stops me from releasing it: as native code, Wasm
    or JavaScript, with no extra flag, step or copied file, and on a machine that has never built it.

## Other rules
- 0 to the power of 0 is 1.
- Powers have no limit, as the owner decided. `Fortune(3).pow(Int.max_value())` computes until memory
  runs out.
- As the owner decided, an amount's limit has no ceiling but the game's own. A game that allows more
  digits than its machine can hold may run out of memory.
- Loading a save accepts leading zeros, and reads "-0" as 0. It refuses spaces, a final newline,
  commas, underscores, points, exponents, names such as "K", and the digits of other scripts.
- In JSON a fortune has to be a string. A bare number, such as `12`, is refused.
- A `ParseError` counts bytes from 0, including the sign, and names the first one that's wrong.
- Zero has one digit, so under a limit below 1 every whole amount is too long, even "0".
- Rounding can add a digit, so reading a short form back may need a limit of one more than the
  fortune's count: 999500 shows as "1.00M".
- At a million digits, a count or a short form of up to 20 digits takes under a hundredth of the time
  of a full print. If a long run of zeros or nines leaves the answer in doubt, it may take as long.
- Refusing an amount takes about as long as looking through its text and the list of names, however
  huge its exponent.
- A list is refused at its first name that's empty, repeats an earlier one, starts with a digit or
  with a point and a digit, or is an exponent for some other power, such as "e5". As the owner
  decided, no game needs a name that starts with a digit, or with a point and a digit.
- Any other name is fine, even "E", "ea", ".k", one that begins another, or "e3" in the first place.
  As the owner decided, so are ",000" and "e-3": they read back rightly, and the game chose them.
- Names are compared byte for byte, so a malformed amount's offset may be inside a character.
