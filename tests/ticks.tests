// A rhythm is followed as well as its clock allows, however fine or coarse the ticks are.

import phaselock { Tracker, WindowPercent }
import random
import ./helpers { locks, ticks, train }
import ./holding { Slack, answers_to, holds, on_beats }
import ./signals { Signal, follow }

test "a pulse each second, timed to 20 ns, is predicted more closely than that" {
  var tracker = Tracker.new(900_000_000, 1_100_000_000)
  beats = Signal { period: 1_000_012_345.6, jitter: 20e-9, beats: 400 }.play(1)
  expect follow(edit tracker, beats).error() < 0.6 * 20e-9
}

// The period and the jitter are so many powers of ten of ticks.
test "predictions are nearer than the events, however small the jitter is beside the period" {
  period_digits = each(3..=13)
  jitter_digits = each(1..=period_digits - 2)
  period = Int(10).pow(period_digits)
  jitter = F64(Int(10).pow(jitter_digits)) / F64(period)
  var tracker = Tracker.new(period / 2, period * 2, window_percent: each(5, 15, 25))
  beats = Signal { period: F64(period) + 0.5, jitter, beats: 400 }.play(u64(period_digits))
  expect follow(edit tracker, beats).predicts_within(0.6 * jitter)
}

test "a display that's timed in whole milliseconds keeps its lock" {
  (hertz, shortest, window_percent) = each((143.9, 4, 25), (99.9, 7, 15))
  var tracker = Tracker.new(shortest, 20, window_percent)
  score = follow(edit tracker, Signal { period: 1000.0 / hertz, beats: 3000 }.play(1))
  expect score.locks == 1 and score.slips == 0
}

// Each period is a fraction of milliseconds. The first is 119.88 Hz.
test "a display that's timed in whole milliseconds keeps its count on every sixth refresh" {
  (over, under, is_expected) = each((1001, 120, false), (1001, 120, true), (1001, 100, false))
  var tracker = Tracker.new(7, 42)
  if is_expected { tracker.expect_period(8, 1) }
  beats = train(0, 1, 300) + train(305, 6, 300)
  expect holds(answers_to(edit tracker, on_beats(beats, k => k * over / under)))
}

// The range starts at the shortest period that's allowed, whose window is one tick.
fn coarse_tracker(window_percent: WindowPercent) -> (Tracker, Int) {
  shortest = Int(100).ceil_div(window_percent)
  tracker = Tracker.new(shortest, 3 * shortest, window_percent)
  (tracker, shortest)
}

test "rounding to ticks never costs an exact rhythm a match, whatever its period and phase" (
  window_percent: WindowPercent,
  seed: u64,
) {
  var (tracker, shortest) = coarse_tracker(window_percent)
  var rng = random.new(seed)
  period = F64(shortest) * (1.0 + 2.0 * rng.float())
  phase = rng.float()
  events = on_beats(train(0, 1, 1000), k => ticks(phase + F64(k) * period))
  expect holds(answers_to(edit tracker, events), Slack { locks_by: 19, any_first_number: true })
}

// The rounding drifts most slowly, and so misleads most, if some number of beats is nearly a whole
// number of ticks. Half of the runs skip as many beats every time.
test "rounding costs an exact rhythm no match when it skips up to six beats, after 12 in a row" {
  var rng = random.new(u64(each(0..2000)))
  var (tracker, shortest) = coarse_tracker(if rng.chance(0.5) { 15 } else { rng.between(1, 25) })
  step = rng.between(2, 7)
  cycle = F64([1, step, 1000][rng.below(3)])
  simple = (cycle * F64(shortest) * (1.0 + 2.0 * rng.float())).round() / cycle
  drift = 0.2 * (rng.float() - 0.5) * rng.float().powi(2)
  period = (simple + drift).clamp(F64(shortest), F64(3 * shortest))
  if rng.chance(0.3) { tracker.expect_period(ticks(period), 1) }
  phase = rng.float()
  unevenness = if rng.chance(0.5) { 0.0 } else { rng.float() }
  var beats = List.filled_by(if rng.chance(0.5) { 12 } else { rng.between(13, 300) }, k => k)
  for _ in 0..300 {
    beats.push(
      beats[beats.size - 1] + if rng.chance(unevenness) { rng.between(1, 7) } else { step }
    )
  }

  events = on_beats(beats, k => ticks(phase + F64(k) * period))
  expect holds(answers_to(edit tracker, events), Slack { any_first_number: true })
}

// Each event is as likely to be rounded up as down, so half are a whole window from their beats.
test "beats that fall between two ticks keep their lock" {
  var (tracker, shortest) = coarse_tracker(each(1, 15, 25))
  var rng = random.new(u64(each(0..10)))
  times = List.filled_by(1000, k => k * (shortest + 1) + rng.below(2))
  expect locks(edit tracker, times).size == 1
}

// A few such events in a row often look exact. Their bounds on the period are then only luck.
test "jitter of about a tick leaves the period within a fiftieth of a tick, on average" {
  jitter = each(0.2, 0.5, 1.0)
  var tracker = Tracker.new(400, 600), rng = random.new(1), squared_errors = 0.0
  for k in 0..5100 {
    time = ticks(500.3 * F64(k) + jitter * rng.normal())
    _ = tracker.observe(time)
    if k >= 100 {
      squared_errors += ((tracker.rhythm(time)?.period else panic("no lock")) - 500.3).powi(2)
    }
  }

  expect (squared_errors / 5000.0).sqrt() < 0.02
}
