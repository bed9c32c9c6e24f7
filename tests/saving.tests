// Uses the package from outside, as a game would.

import fortunes { Converter, Fortune }
import json { Json }

data SavedGame { player: Text, gold: Fortune }

SavedGame is Json

test "a fortune can be interpolated, and used as a key" {
  expect "{Fortune(-2).pow(65)} gold" == "-36893488147419103232 gold"
  expect Set.of([Fortune(4), Fortune(2).pow(2), Fortune(-4)]).size == 2
}

test "a saved game keeps every digit" {
  game = SavedGame { player: "Ann", gold: Fortune(-7).pow(7001) }
  expect json.decode<SavedGame>(json.encode(game)) == game
  expect json.encode(SavedGame { player: "Bo", gold: Fortune(12) }) == `{"player":"Bo","gold":"12"}`
}

test "a saved game whose fortune is damaged is refused" {
  expect json.try_decode<SavedGame>(`{"player":"Bo","gold":"1?2"}`) is none
}

test "a fortune in JSON has to be a string" { expect json.try_decode<Fortune>("12") is none }

test "a save with leading zeros, or of minus zero, is saved again without them" {
  debt = json.decode<Fortune>(`"-007"`)
  expect debt == Fortune(-7) and json.encode(debt) == `"-7"`
  expect json.encode(json.decode<Fortune>(`"-0"`)) == `"0"`
}

test "loading a save refuses an amount" {
  text = each("1e3", "2K", "1.0")
  var converter = Converter()
  expect Fortune.parse(text) fails :not_a_digit(1)
  expect converter.parse(text) fails :not_a_digit(1)
  expect json.try_decode<SavedGame>(`{"player":"Bo","gold":"` + text + `"}`) is none
}
