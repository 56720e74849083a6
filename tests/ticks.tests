// A rhythm is followed as well as its clock allows, however fine or coarse the ticks are.

import phaselock { Tracker }
import ./signals { Signal, follow }

test "a pulse each second, timed to 20 ns, is predicted more closely than that" {
  var tracker = Tracker.new(900_000_000, 1_100_000_000)
  beats = Signal { period: 1_000_012_345.6, jitter: 20e-9, beats: 400 }.play(1)
  expect follow(edit tracker, beats).error() < 0.6 * 20e-9
}
