// How much memory fortunes hold. No claim can say, since a list's spare room isn't part of its
// value.

import fortunes { Fortune }
import tasks

test "a history of small gains on a huge fortune takes little memory" {
  huge = Fortune(2).pow(100_000)
  gains = tasks.isolated(limits: tasks.Limits { memory: 1 << 20 }, () => {
    List.filled_by(500, gain => Fortune(gain).add(huge).sub(huge))
  })

  expect gains == List.filled_by(500, gain => Fortune(gain))
}
