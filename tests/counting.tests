// How the beats are counted from a lock that was restarted or lost to the next one.

import phaselock { Match, Tracker }
import random
import ./helpers { steady, ticks }

test "after a restart, six slower events are six beats" {
  var tracker = steady(500, 60, max_misses: 20)
  tracker.restart()
  for time in 30_500..38_000 by 1500 { expect tracker.observe(time) == :searching }
  expect tracker.observe(38_000) == :acquired(Match { number: 66, error: 0, missed: 5 })
}

type Pace = Int where 250 <= it <= 1500
type Silence = Int where 250 <= it <= 20_000

test "after a restart, the silence is counted at the old pace and the events one by one" (
  pace: Pace,
  silence: Silence,
  max_misses: Size,
) {
  var tracker = steady(500, 60, max_misses: max_misses)
  tracker.restart()
  first_number = 60 + (silence + 250) / 500
  for k in 0..5 {
    expect tracker.observe(30_000 + silence + k * pace) == :searching
  }

  expect tracker.observe(30_000 + silence + 5 * pace) is :acquired(found)
    and found.number == first_number + 5
}

// The late events stretch the period, so that the next beat is a stray and the lock is lost.
test "a lock that's lost among skipped beats doesn't count its matches again" {
  var tracker = steady(500, 60, (460, 540))
  for k in 66..300 by 6 { _ = tracker.observe(500 * k) }
  for (k, late) in [(300, 15), (306, 30), (312, 50), (318, 70)] {
    expect tracker.observe(500 * k + late) is :matched(found) and found.number == k
  }

  outcomes = List.filled_by(40, i => tracker.observe(500 * (324 + 6 * i)))
  expect outcomes.count(outcome => outcome is :acquired(_)) == 1
  expect outcomes.last() is some(:matched(found)) and found.number == 324 + 6 * 39
}

// Heavy jitter keeps ending the lock, and leaves its period a little off. The range is too narrow
// for any other period to fit. A longer search than 50 beats is only counted roughly.
test "however often a lock is lost among skipped beats, the beats to the next are counted truly" {
  var rng = random.new(u64(each(0..200)))
  var tracker = Tracker.new(470, 530), beat = 0, previous = 0
  step = rng.between(3, 7)
  for k in 0..400 {
    jitter = if k < 20 { 0.0 } else { 25.0 }
    outcome = tracker.observe(500 * beat + ticks(jitter * rng.normal()))
    if outcome is :acquired(found) | :matched(found) {
      if 0 < previous and beat - previous <= 50 { expect found.missed == beat - previous - 1 }
      previous = beat
    }

    beat += if k < 20 { 1 } else { step }
  }
}
