// A steady source gives 300 beats in a row, and from then on skips far more than a few at a time.

import phaselock { Tracker }
import random
import ./helpers { ticks }

const period = 16_667

fn settled(edit rng: random.Rng, jitter: F64) -> Tracker {
  var tracker = Tracker.new(14_000, 20_000, max_misses: 1000)
  for beat in -300..=0 { _ = tracker.observe(event_at(beat, edit rng, jitter)) }

  tracker
}

fn event_at(beat: Int, edit rng: random.Rng, jitter: F64) -> Int {
  beat * period + ticks(rng.normal() * jitter * F64(period))
}

// Whether each of these events is matched, and is counted as that many beats after the one before.
fn holds_over(gaps: [Int], jitter: F64, seed: Int) -> Bool {
  var rng = random.new(u64(seed)), beat = 0
  var tracker = settled(edit rng, jitter)
  for gap in gaps {
    beat += gap
    outcome = tracker.observe(event_at(beat, edit rng, jitter))

    if not (outcome is :matched(found) and found.missed == gap - 1) { return false }
  }

  true
}

test "a display that draws on every 100th refresh keeps its lock at 2% jitter" {
  expect holds_over(List.filled(100, 100), 0.02, seed: each(0..10))
}

test "a stray in a skipped beat's window doesn't cost an exact rhythm its lock" {
  var rng = random.new(1)
  var tracker = settled(edit rng, 0.0)
  for draw in 1..=20 {
    if draw == 10 { _ = tracker.observe((600 * draw - 300) * period + 2000) }
    expect tracker.observe(600 * draw * period) is :matched(found)
      and found.number == 300 + 600 * draw
  }
}

// Each run draws its longest gap, and how many of its gaps are that long and not shorter.
test "gaps of up to 100 beats seldom cost a jittery rhythm a match, however they're mixed" {
  set_time_limit(120s)
  (jitter, most_lost) = each((0.01, 4), (0.02, 30))
  runs = List.filled_by(1000, seed => {
    var rng = random.new(u64(5000 + seed))
    longest = rng.between(8, 100)
    regular = rng.float()
    gaps =
      List.filled_by(100, _ => if rng.chance(regular) { longest } else { rng.between(1, longest) })
    holds_over(gaps, jitter, seed)
  })

  expect runs.count(held => not held) <= most_lost
}

type Step = Int where 2 <= it <= 600

// In the first long gap, a stray in a window can't be told from a slight change of pace.
test "one stray never costs an exact rhythm its lock, wherever it falls after the first gap" (
  step: Step,
  seed: u64,
) {
  var rng = random.new(seed)
  var tracker = settled(edit rng, 0.0)
  stray_before = rng.between(2, 20)
  for draw in 1..=40 {
    if draw == stray_before {
      _ = tracker.observe(
        step * draw * period - rng.between(period / 2, step * period - period / 2)
      )
    }

    expect tracker.observe(step * draw * period) is :matched(found)
      and found.number == 300 + step * draw
  }
}
