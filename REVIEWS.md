# Reviews

## 2027-01-06, of fc515bb: no bug found

Tried from a separate, built program that imports the package:
- 213,287 cases against Python's `decimal` and a model of the README's rules, on four cores and on
  one, shuffled through one Converter. All agreed.
  - Arithmetic and conversions from one digit to over a million: both signs, Int's ends, lengths
    where the method changes, runs of zeros or nines at the cuts, and dividends built from a known
    quotient.
  - Short forms at and beside ties and powers of ten, in each style and rounding, to any width.
  - Good and damaged amounts and saves, limits below 1, and exponents past 2^64.
  - Lists with repeats, names that begin one another or resemble an exponent, and other scripts.
- A round trip of 50 million digits (14 s), and amounts of 10 MB (under 20 ms). At a million digits,
  no divisor's length or short form's width that I tried took over 25 ms.
- Saves as JSON and as bytes, with fortunes as keys, and JSON that's cut short or isn't a fortune.
- Small sums on a long fortune in a field, a list and a map. They stay in place.
- Sixteen tasks at once, and a canceled task, which still gets the right answer. Calls that a CPU or
  memory limit stops don't harm later ones.
- Ordering fortunes by `<` or as sort keys, and making `Names` without its check. None compiles.
- Both of the README's examples, and the demo.

**For the owner to decide.** These follow the written rules, but could hurt a player.
1. A short form that's read with another list can silently be another number. With " thousand",
   " million", " billion", 2000000000 is "2.00 billion". With " thousand", " million", " milliard",
   " billion", that text is read as 2000000000000. Is it enough that the README warns of this?
2. An amount's limit has no ceiling. Under a limit of `Int.max_value()`, "1e99999999" takes 5 s, and
   "1e9223372036854775806" ends the program as out of memory. You chose no limit for powers. Should
   an amount that no machine could hold be `:too_long` whatever the limit?
3. Some names that a player would misread are accepted. With ",000", "e-3", " 000", 1500 is shown as
   "1.50,000", and "1e-3" is read as 1000000. They read back rightly, but so would "5x", which is
   refused for the player's sake (see NOTES.md). Should these be refused too?

## 2027-01-07, of 3586c2f: two bugs

This looked at shipping a game, and at other kinds of build, from separate projects that add the
package with `stet add`. It found no wrong answer.
- 30,876 cases of up to about 187,000 digits against Python, through the arithmetic, conversions,
  short forms, amounts and lists, including a fortune added to itself and Ints past 2^53. All agreed
  in a plain, a `--min`, a `--dev` and a Wasm build. As JavaScript, the 29,088 shorter ones agreed,
  and so did 402 of the longer ones before I stopped it.
- A server that stores fortunes of up to 60,000 digits, with sixteen callers at once, bad fortunes
  in requests, and a kill and a restart. A web page that reads an amount and shows a short form.
- Fortunes and names as constants, and fortunes read from CSV.
- `stet release` of the package itself, which passes, and of games that use it, which is bug 1.

**Bugs,** worst first.
1. **A game that prints a fortune can't be released.**
   - Input: run `stet new game tool empty`, add the package as the README says, put the README's
     first example in src/main.stet, and run `stet release`. It's enough for main to be
     `Console.print("{Fortune(5)}")`.
   - Right answer: it writes out/main. SPEC.md asks for a package that other programs import, and a
     release is the only build that Stet says to ship.
   - What it did: it built nothing, every time, and ended with "release: FAILED: the claim at
     deps/idle.fortunes/natural/abreast.stet:66 isn't proved". It says that the search reached its
     limit at proofs/division.stet:34.
   - A program that only divides, or only counts digits, fails too, and so do the page, the server
     and a release with `--js`. It doesn't help to pass `--thorough`, `--fresh` or `--no-tests`, to
     copy in proofs/found/, or to run `stet prove deps` first, which passes. Programs that only add,
     multiply or parse are released, and `stet build` works for the README's example.
2. **As JavaScript, a million digits take minutes.** That's what a game in a web page is built as.
   - Input: the README's first example as far as its round trip, built with `stet build --js DIR`
     and run by node 22 on an idle machine. A release couldn't be timed, because of bug 1.
   - Right answer: a few seconds each way, by SPEC.md and rule 7 of NOTES.md. The README mentions
     JavaScript builds, and warns only that a development build is slow. On the same number, node's
     own BigInt prints in 0.5 s and parses in 0.2 s, and this package as Wasm in 0.5 s and 0.3 s.
   - What it did: the power took 37 s, the print 98 s and the parse 49 s. The answers were right. The
     native build takes 10, 25 and 11 ms.

**For the owner to decide.** Does rule 7 have to hold in JavaScript, or is it enough for bug 2 that
the README tells a game in a browser to use Wasm? The last review's three questions are still open.
