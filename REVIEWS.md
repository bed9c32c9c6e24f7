# Reviews

## 2027-01-06, of fc515bb: no bug found

Tried from a separate, built program that imports the package:
- 213,287 cases against Python's `decimal` and a model of the README's rules, on four cores and on
  one, shuffled through one Converter. All agreed.
  - Arithmetic and conversions from one digit to over a million: both signs, Int's ends, lengths
    where the method changes, runs of zeros or nines at the cuts, and dividends built from a known
    quotient.
  - Short forms at and beside ties and powers of ten, in each style and rounding, to any width.
  - Good and damaged amounts and saves, limits below 1, and exponents past 2^64.
  - Lists with repeats, names that begin one another or resemble an exponent, and other scripts.
- A round trip of 50 million digits (14 s), and amounts of 10 MB (under 20 ms). At a million digits,
  no divisor's length or short form's width that I tried took over 25 ms.
- Saves as JSON and as bytes, with fortunes as keys, and JSON that's cut short or isn't a fortune.
- Small sums on a long fortune in a field, a list and a map. They stay in place.
- Sixteen tasks at once, and a canceled task, which still gets the right answer. Calls that a CPU or
  memory limit stops don't harm later ones.
- Ordering fortunes by `<` or as sort keys, and making `Names` without its check. None compiles.
- Both of the README's examples, and the demo.

**For the owner to decide.** These follow the written rules, but could hurt a player.
1. A short form that's read with another list can silently be another number. With " thousand",
   " million", " billion", 2000000000 is "2.00 billion". With " thousand", " million", " milliard",
   " billion", that text is read as 2000000000000. Is it enough that the README warns of this?
2. An amount's limit has no ceiling. Under a limit of `Int.max_value()`, "1e99999999" takes 5 s, and
   "1e9223372036854775806" ends the program as out of memory. You chose no limit for powers. Should
   an amount that no machine could hold be `:too_long` whatever the limit?
3. Some names that a player would misread are accepted. With ",000", "e-3", " 000", 1500 is shown as
   "1.50,000", and "1e-3" is read as 1000000. They read back rightly, but so would "5x", which is
   refused for the player's sake (see NOTES.md). Should these be refused too?
