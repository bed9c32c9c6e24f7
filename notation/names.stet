// The names of the powers of a thousand, which short forms and amounts share.

import ./meaning { exponent_of_name }

// Item i stands for 10^(3 * (i + 1)).
pub const names: List<Text> = ["K", "M", "B", "T", "Qa", "Qi", "Sx", "Sp", "Oc", "No", "Dc"]

pub proof fn names_are_right(text: [u8]) {
  claim every i in 0..names.size {
    (text == names[i].bytes) == (exponent_of_name(text) == 3 * (i + 1))
  }

  claim if exponent_of_name(text) is some(exponent) {
    3 <= exponent <= 3 * names.size and text == names[exponent / 3 - 1].bytes
  }
}
