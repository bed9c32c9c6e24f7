// A game's own lists of names.

import fortunes { Names, NamesError }

test "an empty list is refused" { expect Names([]) fails :empty }

test "a list is refused at the first name that could be misread" {
  expect Names(["K", "M", "K", "M"]) fails :ambiguous(2)
  expect Names(["K", each("", "0", "000", "5K", ".5", ".0K"), ""]) fails :ambiguous(1)
  expect Names(["K", each("e3", "E5", "e+0", "e60", "e18446744073709551622")]) fails :ambiguous(1)
}

test "a name may look odd, if it can only mean its own power" {
  name = each("k", "Kk", " ", " 5", "-", "+1", "٣", ".", ".k", "e", "E", "e+", "e5x", "e6", "E+06")
  expect Names(["K", name]).list == ["K", name]
}

test "a list's failures explain themselves" {
  expect "{NamesError.empty}" == "the list has no names"
  expect "{NamesError.ambiguous(2)}" == "the name at index 2 could be read as something else"
}
