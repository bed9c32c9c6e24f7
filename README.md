# fortunes

This package gives an idle game exact integers of any length, which it calls fortunes. Its main job
is to save one as decimal text and load it again, down to the last digit. It also does arithmetic,
shows short forms such as "4.56Qa", and reads amounts such as "2.5M". Its arithmetic and its
conversions are [proved to be exact](#whats-proved-and-whats-only-tested). Its speed and its use of
memory are only tested.

A million digits print or parse in a few hundredths of a second in a native build, and in under a
second as Wasm. **JavaScript is far slower,** and takes minutes for those. A web page is built as
JavaScript unless you say otherwise, so see [In a browser](#in-a-browser).

## Saving and loading a fortune

Start a program, or go to the one that you have, and add the package to it:

```sh
stet new game tool empty && cd game
stet add PATH/TO/THIS/FOLDER idle/fortunes
```

Put this in src/main.stet, and run it with `stet build && tmp/main`.

```stet
import idle/fortunes { Converter, Fortune }

fn main() {
  gold = Fortune(3).pow(2_095_903)

  var converter = Converter()  // Keep one for the whole game.
  saved = converter.print(gold)
  loaded = converter.parse(saved)
  Console.print("{saved.size} digits, same again: {loaded == gold}")  // 1000000 digits, same again: true
}
```

`print` gives every digit, after a `-` if the fortune is negative. `parse` reads an optional `+` or
`-` and then digits, and fails with a `ParseError` for any other text.

A Converter keeps the powers of ten and reciprocals that its longest number needed, and a little
scratch space, until you drop it. That makes its later calls quicker. `"{gold}"`, `gold.text()` and
`Fortune.parse(saved)` give the same answers with nothing cached, and JSON saves a fortune that way,
as a string.

Only memory limits a fortune's length, so check the length of a text, or the value of an exponent,
that comes from a stranger.

`stet release` makes the build to ship, and takes about 15 seconds the first time. If your game has
claims of its own, as a server does, it also proves the package's again, which takes about three
minutes the first time.

demo/main.stet is a small game that grows a hoard to a million digits. To play it, run
`stet build demo/main.stet -o tmp/demo && tmp/demo` in this package's folder.

## Arithmetic

```stet
import idle/fortunes { Fortune }

fn main() {
  var debt = Fortune.parse("-1000000000000000000025")
  debt = debt.add(Fortune(25))
  split = debt.div_rem(Fortune(7))
  Console.print("{split.quotient} and {split.remainder}")  // -142857142857142857142 and -6
}
```

| Call | What it does |
|-|-|
| `Fortune(n)`, `a.to_int()` | These convert from an Int, and to one if it fits. |
| `a.add(b)`, `a.sub(b)`, `a.mul(b)`, `a.neg()`, `a.abs()` | These are exact. `gold = gold.add(income)` works in place, as does `sub`. |
| `a.div_rem(b)` | It gives a `quotient` and a `remainder`, as Int's `/` and `%` do, or fails with `DivisionByZero`. |
| `a.pow(n)` | It raises to an Int, and panics if that's negative. |
| `a == b`, `a.compare(b)`, `a.sign()`, `a.is_zero()` | These compare. `compare` and `sign` give -1, 0 or 1. |
| `a.digit_count()` | It gives the exact number of digits, without the sign. Zero has one. |

## Short forms and amounts

A short form shows a fortune to a player. An amount is a fortune as a player or a price list would
write it.

```stet
import idle/fortunes { Fortune }

fn main() {
  gold = Fortune(3).pow(2_095_903)
  price = Fortune.parse_amount("4.561Qa", 100)  // Allow it up to 100 digits.
  Console.print("You have {gold.short_form(:named, :down, 3)}")  // You have 7.39e999999
  Console.print("It costs {price.short_form(:named, :up, 3)}")  // It costs 4.57Qa
}
```

`a.short_form(style, rounding, width)` shows `width` significant digits, and panics if that's less
than 1.

The style `:scientific` gives "1.20e7", and `:named` gives "12.0M". The names K, M, B, T, Qa, Qi, Sx,
Sp, Oc, No and Dc stand for 10^3 to 10^33, and from 10^36 it's scientific. The rounding `:down` is
never above the fortune, `:up` is never below it, and `:nearest` takes a tie away from zero. Trailing
zeros stay, but there are never more digits than the fortune has. From -999 to 999, it's shown whole.

`Fortune.parse_amount(text, max_digits)` reads an amount exactly, and never rounds. An amount is an
optional sign, digits, optionally a point and more digits, and optionally a name or an exponent. An
exponent is "e" or "E", an optional "+", and digits. A text that's refused fails with the first of
these that applies.

| `AmountError` | What it means |
|-|-|
| `:malformed(offset)` | No amount could have the byte at that offset, or the text stops there too soon. |
| `:not_whole` | A fraction is left, as in "1.2345K". |
| `:too_long` | The answer would have more than `max_digits` digits. |

A short text can ask for all the digits that you allow, so choose a limit that you can afford. Saves
don't accept amounts: `parse` and JSON refuse "1e3" and "2K".

## Your own names

`Names(list)` makes your own names, or fails with a `NamesError`. `short_form` and `parse_amount`
take them as a last argument.

```stet
import idle/fortunes { Fortune, Names }

fn main() {
  english = Names([" thousand", " million", " billion"])  // Make each list once, and keep it.
  russian = Names([" тыс.", " млн"])

  price = Fortune.parse_amount("2.5 million", 100, english)
  Console.print(price.short_form(:named, :up, 3, english))  // 2.50 million
  Console.print(price.short_form(:named, :up, 3, russian))  // 2.50 млн
  Console.print(price.short_form(:named, :up, 3))  // 2.50M
}
```

The first name stands for 10^3, the second for 10^6, and so on. From a thousand of the last one, a
short form is scientific. A name comes straight after the digits, so start it with a space if you want
one. An amount that's read with a list accepts its names, in their exact case, in place of K to Dc.

| `NamesError` | What it means |
|-|-|
| `:empty` | The list has no names. |
| `:ambiguous(index)` | A short form with that name, counting from 0, could be misread. |

A name is ambiguous if it's empty, repeats an earlier one, starts with a digit or with a point and a
digit, or is an exponent for some other power, such as "e5". Any other name is accepted, such as
"E", "ea", ".k", ",000", "e-3", "Md" after "M", or "e3" in the first place.

## What's proved, and what's only tested

### What's proved

These hold for numbers of every length.

- Sums, differences, products, powers, `neg`, `abs`, signs, comparisons and conversions to and from
  an Int give the exact answer. `to_int` gives none just when the fortune doesn't fit.
- Division gives the quotient and remainder that Int's `/` and `%` would. So quotient times divisor
  plus remainder rebuilds the dividend, and the remainder is smaller than the divisor, if you
  leave out their signs. It fails with `DivisionByZero` when the divisor is zero, and only then.
- Printing gives exactly the number's digits, with no leading zero and no "-0".
- Parsing accepts just the texts that are an optional sign followed by digits, and gives the number
  that they spell. For any other text, its `ParseError` names the first byte that's wrong, or says
  that there are no digits.
- A fortune that's printed and parsed again is the same fortune. No answer depends on what a
  converter did before: every power of ten and reciprocal that it caches is the right one.
- Two fortunes are `==`, and print alike, just when they're the same number.
- The count of digits is the number of digits in the full print.
- A short form is the fortune rounded as asked, in the style and width that were asked for. From
  -999 to 999 it's shown whole. Rounded down it's never above the fortune, and rounded up never below.
- A short form reads back as just the number that it shows, if it's read with the same names. That
  may need a limit of one more digit than the fortune has.
- An amount is read as exactly what its text says, and the answer is never over the limit. It's
  refused just when it's malformed, not whole or too long, for the first of those reasons, and a
  malformed one's offset is the right one.
- Those rules for short forms and amounts hold with K to Dc, and with any list that's accepted.
  Using one list never changes what another gives.
- A list is refused just when it's empty or has an ambiguous name, and the failure gives the first
  such name's index. Any other list is kept as it was given.
- All of those calls always end, including the work that's shared among the cores.
- None of them panics, unless `pow` is given a negative exponent or `short_form` a width below 1.

### Where the proofs stop

- They don't cover running out of memory, or of stack. A recursion's depth grows with the logarithm
  of the length, but that isn't proved. So a game whose calls reach those recursions can't say
  `must not panic` or `must terminate`. It can say `must only panic explicitly`, and claim
  `terminates` or `never panics except ["deep recursion"]`. Nor do the proofs cover a call whose
  task is canceled.
- They don't say how soon a call ends. A power that's too large to hold runs out of memory, but
  `pow` may work on it for a very long time first. So may `parse_amount`, if its limit allows that.
- A short form that's read with a different list may be refused, or be a different number: "billion"
  is 10^9 in some lists and 10^12 in others. Save the full print.
- They take the compiler and std on trust. That includes the vector instructions, and that jobs on
  several cores give the answers that they would in order. They also assume that the small helpers
  which some claims call, to work out sizes, return.
- They don't say how much memory a call takes. The compiler checks that the recursions that print,
  parse and multiply on one core allocate nothing, but only in this package's own build, and not in
  your game's or in JavaScript. A call still allocates its answer and scratch space, and so do the
  steps that share a long number among the cores.

### What's only tested

- A game can be released. One that makes every call is released from a new project as native code,
  Wasm and JavaScript, with and without claims of its own, and gives the right answers in each.
- A call with no list uses the names K to Dc.
- A million digits convert either way within 3 seconds, both in a native build and as Wasm. In a
  native build, multiplying and dividing them takes no longer, and nor do a million small sums with
  them.
- A number is cut in its middle third, and a converter keeps its cache from one call to the next.
  From 8,000 to 128,000 digits, four times the length takes under 12 times the steps.
- Counts and short forms are quick. At a million digits, a count or a short form of 20 digits takes
  under a hundredth of a print's time. If a long run of zeros or nines leaves a short form in doubt,
  it takes under three prints' time.
- Reading an amount builds nothing huge on the way. A text of a million bytes takes under 256 KB to
  refuse, or to read under a small limit. The time to refuse one, 0.1 to 2 ms, was only measured.
- A list of 333,333 names, which reaches a million digits, is checked within 3 seconds.
- The built code gives the proved answers. Million-digit results match Python's, with and without
  AVX-512. A built program also converts, multiplies and divides 1,000 pairs of up to 260,000
  digits, on all cores and on one, and checks the answers modulo a prime.
- A fortune holds at most 1 KB plus 3 bytes a digit, whichever calls it came from.
- A fortune can be saved as JSON and used as a key, and each failure has the right wording.
- The programs on this page print what they show. The web page below works in a simulated browser,
  with a save of a million digits.

## In a browser

This page runs the package as Wasm, in a worker, so that even a long save doesn't freeze it. Start a
project, and remove the starter's test, which is for the page that you're replacing:

```sh
stet new game web && cd game
stet add PATH/TO/THIS/FOLDER idle/fortunes
rm site/src/app.tests
```

Then write these two files.

```stet
// site/src/hoard.stet runs as Wasm. Make every call of the package from here.
import idle/fortunes { Converter, Fortune }

// A unique type with private fields stays in the Wasm, and the page only gets a handle.
pub unique type Hoard { gold: Fortune, converter: Converter }

export fn Hoard.new() -> Hoard { Hoard { gold: Fortune(1000), converter: Converter() } }

export fn Hoard.earn(edit self) { @gold = @gold.mul(Fortune(3)).add(Fortune(25)) }

export fn Hoard.short_form(self) -> Text { @gold.short_form(:named, :down, 3) }

export fn Hoard.save(edit self) -> Text { @converter.print(@gold) }

// Returns false, and keeps the gold, if the save is damaged.
export fn Hoard.load(edit self, saved: Str) -> Bool {
  @gold = @converter.parse(saved) catch _ { return false }
  true
}
```

```stet
// site/src/app.stet runs as JavaScript, and only sees text.
import site
import worker
import ./hoard { Hoard }

const config = site.Config { wasm: ["site/src/hoard"] }

type Click = earn | save | load

var clicks: List<Click> = []
var shown = "…"
var notice = ""

// A var can't hold a handle, so this task keeps it, in a worker, and takes the clicks in order.
task play {
  var kept = await worker.keep(() => Hoard()) else {
    @notice = "The game couldn't start."
    return
  }

  loop {
    @shown = await kept.run((edit it) => it.short_form())
    await until not @clicks.is_empty()
    @notice = await answer(edit kept, @clicks.remove(0))
  }
}

fn answer(edit kept: worker.Kept<Hoard>, click: Click) -> Text {
  match click {
    :earn => {
      await kept.run((edit it) => it.earn())
      ""
    }
    :save => {
      saved = await kept.run((edit it) => it.save())
      if Storage.set(:local, "gold", saved) { "Saved." } else { "The browser couldn't save it." }
    }
    :load => {
      saved = Storage.get(:local, "gold") else return "There's no save."
      if await kept.run((edit it) => it.load(saved)) { "Loaded." } else { "The save is damaged." }
    }
  }
}

view Page() {
  <main>
    <h1>"{@shown} gold"</h1>
    <button on.click={@clicks.push(:earn)}>"Earn"</button>
    <button on.click={@clicks.push(:save)}>"Save"</button>
    <button on.click={@clicks.push(:load)}>"Load"</button>
    <p role="status">{@notice}</p>
  </main>
}
```

`stet run` serves it, `stet build` writes it to site/tmp/site, and `stet release` writes the one to
ship to site/dist. Only the module that `wasm` names is Wasm, so a call of the package from any other
runs as JavaScript. A browser gives a site about 5 MB for texts, so keep a longer save with
`Storage.set_file`.

## Speed

From about 10,000 digits, a native build's conversions, products, powers and divisions use any idle
cores. The answers are the same on any number of them. `STET_CORES=1` keeps a program to one, which
takes less memory.

Native builds were measured on an Intel Xeon with AVX-512, whose four virtual cores do about 2.4
times the work of one. With only AVX2, allow 50% more.

| | 1,000,000 digits | On one core | 10,000,000 digits |
|-|-:|-:|-:|
| Print: first call, later calls | 27 ms, 22 ms | 61 ms, 50 ms | 0.70 s, 0.59 s |
| Parse: first call, later calls | 14 ms, 13 ms | 40 ms, 32 ms | 0.37 s, 0.35 s |
| Multiply two | 13 ms | 31 ms | 0.42 s |
| Divide their product by one of them | 37 ms | 79 ms | 1.1 s |
| Count the digits, or show up to 20 | 0.03 ms | 0.03 ms | 0.04 ms |
| Peak memory for all of those | 17 MB | 12 MB | 123 MB |

A count or a short form reads only the top of a long fortune, and caches nothing. If a run of over a
hundred or so zeros or nines leaves the answer in doubt, a count takes 6 ms at a million digits, and a
short form 14 ms.

To measure your own machine, run `stet build bench/main.stet -o tmp/bench && tmp/bench 1000000`.
A development build is ten or more times slower.

bench/session.stet plays a long game. Each round adds, takes 15%, compares, prints and parses, and
every tenth also raises to a power, multiplies and divides.

| Rounds | Digits | Time | On one core |
|-:|-|-:|-:|
| 500,000 | 10 to 300 | 0.27 s | 0.28 s |
| 2,000 | 1,000 to 30,000 | 0.34 s | 0.38 s |
| 30 | 100,000 to 1,000,000 | 0.74 s | 1.8 s |

### As Wasm and as JavaScript

These are releases of bench/main.stet, in node 22 on the same kind of machine. Each uses one core.
The times are for a first call, so the short ones are mostly the engine's warming up.

| Digits | Wasm: print | Wasm: parse | JavaScript: print | JavaScript: parse |
|-:|-:|-:|-:|-:|
| 1,000 | 1 ms | 3 ms | 18 ms | 22 ms |
| 10,000 | 4 ms | 16 ms | 0.43 s | 0.26 s |
| 100,000 | 32 ms | 43 ms | 9.7 s | 7.1 s |
| 1,000,000 | 0.75 s | 0.54 s | 120 s | 110 s |

**JavaScript will do up to about 1,000 digits,** where a print, a parse, a product or a division
takes about one frame. If a fortune can grow past that, use Wasm. Both give the same answers.

## For maintainers

Nothing from here on is needed to use the package. NOTES.md has the rules that every change has to
keep. Check a change with `stet prove --thorough`, then `stet test --thorough --scripts`, and then
slow/game_with_claims.sh.

### Where things are

fortunes.stet has the signs and the public calls. Its claims are about `Fortune.worth()`, the whole
number that a fortune stands for. Those in proved.stet are about several calls, and
`stet prove --list-claims` lists them all.

The arithmetic is in natural/, on limbs of 56 bits.

| File | Its job |
|-|-|
| decimal.stet | Converts by halves, down to 448 digits |
| powers_of_ten.stet | The cached powers and reciprocals, which split and join the halves |
| digits.stet | Converts the short pieces, with tables |
| leading.stet | Counts the digits, and rounds to the first few |
| estimates.stet | Two short bounds on a long number, which nearly always settle those |
| teams.stet | Shares Karatsuba's first steps among the cores, from 600 limbs |
| products.stet | Chooses how one core multiplies, and takes Karatsuba's steps above 2,048 limbs |
| quarters.stet | From 28 limbs, takes two steps at once, which gives nine smaller products |
| abreast.stet | Goes on with eight of those at once, one in each lane of a vector |
| polynomials.stet | The last steps, in which nothing is carried |
| columns.stet | Schoolbook products, with vector instructions |
| exponents.stet | Powers |
| division.stet | Divides by multiplying with a reciprocal |
| reciprocals.stet | Newton's method |
| partial_products.stet | The top or the bottom of a product, which is all that division needs |
| wrapped.stet | Products whose top wraps around, from which a remainder is found |
| long_division.stet | Small divisions |
| limbs.stet | Sums, differences and other single passes |
| rows.stet | Helpers for vectors |
| values.stet, convolutions.stet, numerals.stet | For proofs only: what limbs, a product's columns and digits are worth |
| significant.stet | For proofs only: what counting and rounding mean |
| proofs/ | For proofs only: the lemmas of the file with the same name |

The grammars of the texts are in notation/.

| File | Its job |
|-|-|
| saves.stet | Says which texts are saves, and finds their digits |
| amounts.stet | Reads an amount's text |
| scanning.stet | Skips a sign or a run of digits, for both of those |
| short_forms.stet | Lays out a rounded number |
| names.stet | Holds the usual names, and checks a game's own |
| meaning.stet, offsets.stet | For proofs only: what an amount is worth, and where a malformed one goes wrong |

digit_runs.stet carries the proof that a text is all digits from one folder to another.

The tests beside the code compare each method with plain schoolbook arithmetic, and the public calls
with Stet's `big`. Neither shares a definition with the proofs. Those in tests/ use the package as a
game would. The scripts in test/ build the programs in tests/, and release this page's examples.

### Keeping games releasable

A game's release judges the package's code again, and not in quite the way that `stet prove` does
here. So some code that looks needless has to stay, and each such place points to this section.

- **No `pub` function has a `proved require`,** even in a private module. If one did, every game's
  release would have to prove it, along with most of the package's claims. So a function that has
  one is private or `internal`, and so is the trait `Multiplier`.
- **A call from another folder gets its facts some other way,** since `internal` keeps a name inside
  its folder. `Cache.read` and `short_forms.write` ask for a `DigitRun`, whose type says that it's
  all digits. That type's file is at the top, where its `internal` constructor reaches the whole
  package. `Cache.write_in_full` has a plain `require` on a size, from which it proves what
  `Cache.write` needs.
- **The helpers for division's scratch space are `inline`.** They would overflow for sizes that no
  list has. Inline, they're judged only on the sizes that they get, and so a game can prove that its
  prints never panic.
- **A step that the package's own proof doesn't need may still be needed.** A game with claims
  proves the package's again without proofs/found/, and may give up on a long search.
  `stet prove --prune` can't know that, but it keeps a step that has a comment.

test/every_call.sh fails if a game with no claims has to prove any of the package's. Only
slow/game_with_claims.sh checks the last two points, and `stet test --scripts` leaves it out. So run
it after you change any code, or prune a proof.
