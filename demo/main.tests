import system { FakeStdout }

test "the game goes on until the hoard reaches the goal" {
  var stdout = FakeStdout.new()
  with Console = edit stdout { play(Fortune(10).pow(40)) }
  expect stdout.out.utf8_lossy().lines() == [
    "Day 1: 7800 gold (4 digits)",
    "Day 2: 52149429 gold (8 digits)",
    "Day 3: 2331053952880321 gold (16 digits)",
    "Day 4: 4657553598204831254513270626321 gold (31 digits)",
    "Day 5: 18593833302986374883...18636210244243996607 gold (62 digits)",
  ]
}
