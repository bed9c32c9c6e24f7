// The plain arithmetic that the fast methods are compared with. It calls none of their code.

import ./limbs { Limb }

const base: i128 = 1 << 56

// Returns a * b + addend, with no zeros on top.
pub fn multiply_add(a: [Limb], b: [Limb], addend: [Limb]) -> List<Limb> {
  var columns = List.filled(a.size + b.size + addend.size, i128(0))
  for i, limb in addend { columns[i] += limb }
  for i, x in a {
    for j, y in b { columns[i + j] += i128(x) * y }
  }

  var result = List<Limb>(), carry: i128 = 0
  for column in columns {
    result.push(Int((column + carry) % base))
    carry = (column + carry) / base
  }

  while result.last() == 0 { result.pop() }
  result
}

pub fn multiply(a: [Limb], b: [Limb]) -> List<Limb> { multiply_add(a, b, []) }

// Returns the number that the digits spell, with no zeros on top.
pub fn from_decimal(digits: [u8]) -> List<Limb> {
  var number = List<Limb>()
  for digit in digits {
    var carry = Int(digit - '0')
    for edit limb in number {
      (limb, carry) = ((limb * 10 + carry) % (1 << 56), (limb * 10 + carry) / (1 << 56))
    }

    if carry > 0 { number.push(carry) }
  }

  number
}
