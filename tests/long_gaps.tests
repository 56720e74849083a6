// A steady source gives 300 beats in a row, and from then on skips far more than a few at a time.

import phaselock { Tracker }
import random
import ./signals { ticks }

const period = 16_667

fn settled(edit rng: random.Rng, jitter: F64) -> Tracker {
  var tracker = Tracker.new(14_000, 20_000, max_misses: 1000) catch _ { panic("the range is good") }
  for beat in -300..=0 {
    _ = tracker.observe(event_at(beat, edit rng, jitter)) catch _ {
      panic("the events are in order")
    }
  }

  tracker
}

fn event_at(beat: Int, edit rng: random.Rng, jitter: F64) -> Int {
  beat * period + ticks(rng.normal() * jitter * F64(period))
}

// Whether each of these events is matched, and is counted as that many beats after the one before.
fn holds_over(gaps: [Int], jitter: F64, seed: Int) -> Bool {
  var rng = random.new(u64(seed)), beat = 0
  var tracker = settled(edit rng, jitter)
  for gap in gaps {
    beat += gap
    outcome = tracker.observe(event_at(beat, edit rng, jitter)) catch _ {
      panic("the events are in order")
    }

    if not (outcome is :matched(found) and found.missed == gap - 1) { return false }
  }

  true
}

test "a display that draws on every 100th refresh keeps its lock at 2% jitter" {
  expect holds_over(List.filled(100, 100), 0.02, seed: each(0..10))
}

test "a stray in a skipped beat's window doesn't cost an exact rhythm its lock" {
  var rng = random.new(1)
  var tracker = settled(edit rng, 0.0)
  for draw in 1..=20 {
    if draw == 10 { _ = tracker.observe((600 * draw - 300) * period + 2000) }
    expect tracker.observe(600 * draw * period) is :matched(found)
      and found.number == 300 + 600 * draw
  }
}
