import system { FakeStdout }

test "the game goes on until the hoard reaches the goal" {
  var stdout = FakeStdout.new()
  with Console = edit stdout { play(Fortune(10).pow(40)) }
  expect stdout.out.utf8_lossy().lines() == [
    "Day 1: 7.80K gold (4 digits)",
    "Day 2: 52.1M gold (8 digits)",
    "Day 3: 2.33Qa gold (16 digits)",
    "Day 4: 4.65No gold (31 digits)",
    "Day 5: 1.85e61 gold (62 digits)",
  ]
}
