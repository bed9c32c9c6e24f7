// The names of the powers of a thousand, which short forms and amounts share.

import ./meaning { exponent_of_name, exponent_of_usual_name }

// Item i stands for 10^(3 * (i + 1)).
pub type Names { pub readonly list: List<Text> }

pub const usual_names = Names {
  list: ["K", "M", "B", "T", "Qa", "Qi", "Sx", "Sp", "Oc", "No", "Dc"],
}

pub proof fn usual_names_are_right(text: [u8]) {
  claim exponent_of_name(text, usual_names) == exponent_of_usual_name(text)
  claim usual_names.list.size == 11
}

pub type NamesError = empty | ambiguous(Int)

pub NamesError is Shown {
  fn text(self) -> Text {
    match self {
      :empty => "the list has no names"
      :ambiguous(index) => "the name at index {index} could be read as something else"
    }
  }
}

pub fn Names.new(take list: List<Text>) -> Names fails NamesError {
  if list.is_empty() { fail :empty }
  var seen = Set<Text>()
  for i, name in list {
    if seen.has(name) or looks_like_a_number(name, 3 * (i + 1)) { fail :ambiguous(i) }
    seen.add(name)
  }

  Names { list }
}

// Whether digits with this name after them could be taken for other digits, or another power.
fn looks_like_a_number(name: [u8], exponent: Int) -> Bool {
  match name {
    [] | ['0'..='9', ..] | ['.', '0'..='9', ..] => true
    ['e' | 'E', ..] => {
      digits = name[1 + Int(name.get(1) == '+')..]
      is_exponent = digits.size > 0 and digits.all(byte => byte.is_digit())
      is_exponent and digits.parse_digits_u64(10) != u64(exponent)
    }
    else => false
  }
}
