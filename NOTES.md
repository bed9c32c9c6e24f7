# Notes

## Rules that must always hold
1. A fortune that I print and load again is the same fortune, down to the last digit, even with
   long runs of zeros or nines where the halves meet.
2. Quotient times divisor plus remainder rebuilds the dividend, and the remainder is smaller in
   magnitude than the divisor.
3. However large the numbers are, I get the answer that schoolbook arithmetic gives.
4. An earlier call never changes a later answer, whatever it converted and whichever list of names
   it used.
5. A text that isn't a whole number is refused, and never loaded as some other fortune.
6. Equal fortunes are `==` and print alike: there's no "-0" and no leading zero.
7. A million digits convert either way within a few seconds, in a native build and as Wasm. As the
   owner decided, a JavaScript build needn't be that fast, but it gives the same answers.
8. A fortune's memory is in proportion to its length, however long the ones that it came from were.
9. A short form reads back, with the same names, as exactly my fortune rounded as I asked. So a
   balance rounded down never shows more than I have, and a price rounded up never shows less than
   I'll pay.
10. The count of digits is always the number of digits in the full print.
11. An amount is read as exactly what its text says, or refused. No text makes it build a fortune
    over my limit.
12. Whichever calls my game uses, and with or without claims of its own, the package never stops me
    from releasing it: as native code, Wasm or JavaScript, with no extra flag, step or copied file,
    and on a machine that has never built it.

## Other rules
- 0 to the power of 0 is 1.
- Loading a save accepts leading zeros, and reads "-0" as 0. Its digits have to be 0 to 9, and not
  those of another script.
- A bare number in JSON, such as `12`, is refused as a fortune.
- A `ParseError` counts bytes from 0, including the sign.
- Under a limit below 1, every whole amount is too long, even "0".
- Refusing an amount takes about as long as looking through its text and the list of names, however
  huge its exponent.
- Names are compared byte for byte, so a malformed amount's offset may be inside a character.
