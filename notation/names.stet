// The names of the powers of a thousand, which short forms and amounts share.

import ./meaning {
  ends_the_digits, exponent_in, exponent_of, exponent_of_name, exponent_of_usual_name, is_ambiguous,
}

// Item i stands for 10^(3 * (i + 1)).
pub type Names { pub readonly list: List<Text> }
  claim every i in 0..@list.size { not is_ambiguous(@list, i) }

pub proof fn name_reads_back(names: Names, index: Int) {
  require 0 <= index < names.list.size
  claim ends_the_digits(names.list[index])
  claim exponent_of(names.list[index], names) == 3 * (index + 1)
}

pub const usual_names = Names {
  list: ["K", "M", "B", "T", "Qa", "Qi", "Sx", "Sp", "Oc", "No", "Dc"],
}

pub proof fn usual_names_are_right(text: [u8]) {
  claim exponent_of_name(text, usual_names) == exponent_of_usual_name(text)
  claim usual_names.list.size == 11
}

pub type NamesError = empty | ambiguous(Int)

pub NamesError is Shown {
  fn text(self) -> Text {
    match self {
      :empty => "the list has no names"
      :ambiguous(index) => "the name at index {index} could be read as something else"
    }
  }
}

pub fn Names.new(take list: List<Text>) -> Names fails NamesError {
  spec given = old list
  claim (fails :empty) == given.is_empty()
  claim if fails :ambiguous(index) {
    0 <= index < given.size
      and is_ambiguous(given, index)
      and every i in 0..index { not is_ambiguous(given, i) }
  }

  claim if succeeds { result.list == given }
  claim never panics
  claim terminates

  if list.is_empty() { fail :empty }
  var seen = Set<Text>()
  for i, name in list {
    invariant every other: Text { seen.has(other) == list[..i].has(other) }

    if seen.has(name) or looks_like_a_number(name, 3 * (i + 1)) { fail :ambiguous(i) }
    seen.add(name)
  }

  Names { list }
}

// Whether digits with this name after them could be taken for other digits, or another power.
fn looks_like_a_number(name: [u8], exponent: Int) -> Bool {
  require exponent >= 0
  claim result == (not ends_the_digits(name) or (exponent_in(name) is some(n) and n != exponent))
  claim never panics

  match name {
    [] | ['0'..='9', ..] | ['.', '0'..='9', ..] => true
    ['e' | 'E', ..] => {
      digits = name[1 + Int(name.get(1) == '+')..]
      is_exponent = digits.size > 0 and digits.all(byte => byte.is_digit())
      is_exponent and digits.parse_digits_u64(10) != u64(exponent)
    }
    else => false
  }
}
