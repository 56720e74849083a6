// A steady source gives 300 beats in a row, and from then on skips far more than a few at a time.

import phaselock { Tracker }
import random
import ./helpers { steady, ticks, train }
import ./holding { Answer, answers_to, holds, on_beats }

const period = 16_667

// Plays beats 0 to 300, and then one after each gap. The jitter is a fraction of the period.
fn play_gaps(gaps: [Int], jitter: F64, seed: Int) -> List<Answer> {
  var tracker = Tracker.new(14_000, 20_000, max_misses: 1000), rng = random.new(u64(seed))
  var beats = train(0, 1, 301)
  for gap in gaps { beats.push(beats[beats.size - 1] + gap) }
  events = on_beats(beats, k => k * period + ticks(rng.normal() * jitter * F64(period)))
  answers_to(edit tracker, events)
}

test "a display that draws on every 100th refresh keeps its lock at 2% jitter" {
  expect holds(play_gaps(List.filled(100, 100), 0.02, seed: each(0..10)))
}

test "a stray in a skipped beat's window doesn't cost an exact rhythm its lock" {
  var tracker = steady(period, 300, (14_000, 20_000), max_misses: 1000)
  for draw in 1..=20 {
    beat = 300 + 600 * draw
    if draw == 10 { _ = tracker.observe((beat - 300) * period + 2000) }
    expect tracker.observe(beat * period) is :matched(found) and found.number == beat
  }
}

// Each run draws its longest gap, and how many of its gaps are that long and not shorter.
test "gaps of up to 100 beats seldom cost a jittery rhythm a match, however they're mixed" {
  set_time_limit(120s)
  (jitter, most_lost) = each((0.01, 4), (0.02, 30))
  runs = List.filled_by(1000, seed => {
    var rng = random.new(u64(5000 + seed))
    longest = rng.between(8, 100)
    regular = rng.float()
    gaps =
      List.filled_by(100, _ => if rng.chance(regular) { longest } else { rng.between(1, longest) })
    holds(play_gaps(gaps, jitter, seed))
  })

  expect runs.count(held => not held) <= most_lost
}

type Step = Int where 2 <= it <= 600

// In the first long gap, a stray in a window can't be told from a slight change of pace.
test "one stray never costs an exact rhythm its lock, wherever it falls after the first gap" (
  step: Step,
  seed: u64,
) {
  var rng = random.new(seed)
  var tracker = steady(period, 300, (14_000, 20_000), max_misses: 1000)
  stray_before = rng.between(2, 20)
  for draw in 1..=40 {
    beat = 300 + step * draw
    if draw == stray_before {
      _ = tracker.observe(beat * period - rng.between(period / 2, step * period - period / 2))
    }

    expect tracker.observe(beat * period) is :matched(found) and found.number == beat
  }
}
