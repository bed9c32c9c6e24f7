// What several of this folder's test files need.

import fortunes { AmountError, Fortune, Names }

pub fn ten_to(exponent: Int) -> Fortune { Fortune(10).pow(exponent) }

// The amount's digits, or why it's refused. With no names, the call is given no list.
pub fn outcome(text: Str, limit: Int, names: Names? = none) -> Text {
  amount = match names {
    some(list) => Fortune.parse_amount(text, limit, list)
    none => Fortune.parse_amount(text, limit)
  } catch problem {
    return "{problem}"
  }

  amount.text()
}

// Every well-formed text whose runs of digits are "0" or "00".
fn zero_amounts(list: List<Text>) -> Set<Text> {
  var texts = Set<Text>()
  endings = list + ["", "e0", "e00", "e+0", "e+00", "E0", "E00", "E+0", "E+00"]
  for start in ["0", "00", "+0", "+00", "-0", "-00"] {
    for fraction in ["", ".0", ".00"] {
      for ending in endings { texts.add("{start}{fraction}{ending}") }
    }
  }

  texts
}

// Tries each of these characters after each start of an amount, and expects just those that could
// go on from it to be allowed. `list` has the names that reading with `names` should accept.
pub fn expect_only_good_continuations(characters: Str, list: List<Text>, names: Names? = none) {
  amounts = zero_amounts(list)
  var starts = Set<Text>()
  for text in amounts {
    for size in 0..=text.size { starts.add(text.first_bytes(size)) }
  }

  for start in starts {
    for next in characters.chars {
      text = "{start}{next}"
      shape = text.replace("000", "00")
      offset = if starts.has(shape) { text.size } else { start.size }
      refusal = "{AmountError.malformed(offset)}"
      expect outcome(text, 1, names) == if amounts.has(shape) { "0" } else { refusal }
      expect outcome(text + "?0", 1, names) == refusal
    }
  }
}
