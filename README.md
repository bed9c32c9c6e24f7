# fortunes

Exact integers of any size for idle games, with fast decimal conversion in both directions. A
million digits print or parse in about a tenth of a second.

Add it to your program with `stet add PATH/TO/THIS/FOLDER idle/fortunes`, and then:

```stet
import idle/fortunes { Converter, Fortune }

fn main() {
  var gold = Fortune(3).pow(2_095_903)
  gold = gold.add(Fortune(25))

  var converter = Converter()  // Keep one for the whole game.
  saved = converter.print(gold)
  loaded = converter.parse(saved)
  Console.print("{saved.size} digits, same again: {loaded == gold}")  // 1000000 digits, same again: true

  split = Fortune.parse("-1000000000000000000000").div_rem(Fortune(7))
  Console.print("{split.quotient} and {split.remainder}")  // -142857142857142857142 and -6
}
```

demo/main.stet is a small game that grows a hoard to a million digits. To play it, run
`stet build demo/main.stet -o tmp/demo && tmp/demo`.

## Calls

| Call | What it does |
|-|-|
| `Fortune(n)`, `a.to_int()` | Converts from an Int, or to one if it fits. |
| `a.add(b)`, `a.sub(b)`, `a.mul(b)`, `a.neg()`, `a.abs()` | Exact arithmetic. `gold = gold.add(income)` works in place, as does `sub`. |
| `a.div_rem(b)` | Gives a `quotient` and a `remainder`, as Int's `/` and `%` do, or fails with `DivisionByZero`. |
| `a.pow(n)` | Raises to an Int that isn't negative. |
| `a == b`, `a.compare(b)`, `a.sign()`, `a.is_zero()` | Compares. `compare` and `sign` give -1, 0 or 1. |
| `converter.print(a)` | Gives every digit, after a `-` if it's negative. |
| `converter.parse(text)` | Reads an optional `+` or `-` and then digits, or fails with a `ParseError`. |
| `"{a}"`, `a.text()`, `Fortune.parse(text)` | The same, with nothing cached. JSON saves a Fortune this way, as a string. |

A Converter keeps the powers of ten, reciprocals and scratch space that its longest number needed,
until you drop it. Only memory limits a number's size, so check the size of a text or an exponent
that comes from a stranger.

## Speed

Measured on one core of an AMD EPYC with AVX-512. With only AVX2, allow 30% more.

| | 1,000,000 digits | 10,000,000 digits |
|-|-:|-:|
| Print: first call, later calls | 125 ms, 80 ms | 4.2 s, 3.0 s |
| Parse: first call, later calls | 57 ms, 44 ms | 2.0 s, 1.6 s |
| Multiply two | 47 ms | 1.8 s |
| Divide their product by one of them | 120 ms | 4.6 s |
| Peak memory for all of those | 14 MB | 104 MB |

To measure your own machine, run `stet build bench/main.stet -o tmp/bench && tmp/bench 1000000`.
A development build is ten or more times slower.

## How it works

fortunes.stet has the signs and the public calls. The rest is in natural/, on limbs of 56 bits.

| File | Its job |
|-|-|
| decimal.stet | Cuts a number in two at a cached power of ten, down to 224 digits |
| digits.stet | Converts those short pieces |
| products.stet | Karatsuba's method, above 96 limbs, and powers |
| columns.stet | Smaller products, with vector instructions |
| division.stet | Divides by multiplying with a reciprocal |
| reciprocals.stet | Newton's method |
| long_division.stet | Small divisions |
| limbs.stet | Sums, differences and other single passes |

## What's proved, and what's tested

**Proved**
- Parsing returns a fortune only for an optional sign followed by digits, and never gives a
  `ParseError` for such a text. Which fortune it returns is only tested.
- Division fails with `DivisionByZero` when the divisor is zero, and only then.
- A fortune is never stored as a negative zero, or with a zero limb on top.
- `Converter.print`, `Converter.parse`, `mul` and `div_rem` never loop forever.
- The recursions that print, parse and multiply allocate nothing: they use only the scratch space
  that's set aside before they start.

**Only tested:** that the answers are right.
- Products, reciprocals, divisions and conversions are compared with plain schoolbook arithmetic,
  and the public calls with Stet's `big`. The inputs favor long carries, the sizes at which methods
  change, and runs of zeros and nines where the halves meet.
- Printing and parsing give the same number back, whatever the converter did before.
- Quotient times divisor plus remainder rebuilds the dividend, with a smaller remainder.
- Million-digit results match Python's, and each converts either way within 3 seconds.

**Checked at run time:** that indexes are in range, that a result fits the space set aside for it,
and that an estimated quotient is close enough to correct. These aren't all proved, so a bug there
would panic. So does a negative exponent.
