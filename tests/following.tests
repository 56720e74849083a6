// How well the tracker does on made-up rhythms. No estimator is right every time, so most tests
// play 1,000 seeds and limit how many may go wrong. Each such limit is about four standard
// deviations above the rate over 30,000 seeds, so that it doesn't rest on which seeds these are.

import math { tau }
import phaselock { Tracker }
import random
import ./signals { Score, Signal, Sway, follow }

// Plays a signal to a tracker whose range includes its half and its double.
fn score_of(signal: Signal, seed: Int) -> Score {
  var tracker = Tracker.new(150_000, 2_000_000)
  follow(edit tracker, signal.play(u64(seed)))
}

fn scores(signal: Signal, runs: Int = 1000) -> List<Score> {
  List.filled_by(runs, seed => score_of(signal, seed))
}

fn lost(runs: [Score], error: F64) -> Int { runs.count(score => not score.predicts_within(error)) }

fn median_error(runs: [Score]) -> F64 {
  runs.sorted_by(score => score.error())[runs.size / 2].error()
}

test "predictions are nearer the true beats than the events are" {
  jitter = each(0.002, 0.01, 0.03)
  for score in scores(Signal { jitter, beats: 400 }, runs: 40) {
    expect (score.first_lock else 400) <= 12
    expect score.predicts_within(0.6 * jitter)
  }
}

test "predictions are typically under 0.4 as far from the true beats as the events are" {
  set_time_limit(120s)
  (jitter, most_lost) = each((0.01, 2), (0.03, 4), (0.05, 25))
  runs = scores(Signal { jitter, beats: 400 })
  expect runs.count(score => (score.first_lock else 400) > 12) <= 6
  expect lost(runs, 0.6 * jitter) <= most_lost
  expect median_error(runs) < 0.4 * jitter
}

test "misses alone cost exact events nothing" {
  var tracker = Tracker.new(150_000, 2_000_000, max_misses: 400)
  beats = Signal { miss_rate: 0.15, beats: 400 }.play(u64(each(0..40)))
  expect follow(edit tracker, beats).predicts_within(1e-9)
}

// What's left at no jitter comes from the strays that take a beat by falling in its window.
test "it keeps count through misses and strays" {
  set_time_limit(120s)
  jitter = each(0.0, 0.01, 0.03)
  runs = scores(Signal { jitter, miss_rate: 0.15, stray_rate: 0.15, beats: 400 })
  expect lost(runs, 0.006 + 0.6 * jitter) <= 22
  expect median_error(runs) < 0.0016 + 0.4 * jitter
}

test "it follows exact events whose pace starts to change by 1% a beat, whenever that is" {
  ramp_start = each(20, 100, 1000)
  signal = Signal { ramp: each(-0.01, 0.01), ramp_start, beats: ramp_start + 110 }
  expect score_of(signal, 0).predicts_within(0.015)
}

// At 1% a beat, about 47 runs in 1,000 are lost to the misses and strays.
test "it follows a pace that starts to change" {
  set_time_limit(120s)
  (jitter, ramp, most_lost, median) = each(
    (0.0, 0.01, 75, 0.012),
    (0.005, -0.005, 10, 0.009),
    (0.005, 0.005, 10, 0.009),
    (0.02, -0.003, 28, 0.0145),
    (0.02, 0.003, 28, 0.0145),
  )
  signal = Signal { jitter, ramp, ramp_start: 100, beats: 220, miss_rate: 0.05, stray_rate: 0.05 }
  runs = scores(signal)
  expect lost(runs, 0.02) <= most_lost
  expect median_error(runs) < median
}

test "it locks on to a pace that's already changing" {
  signal = Signal { jitter: 0.01, ramp: each(-0.005, 0.005), beats: 150 }
  expect scores(signal, runs: 40).all(score => score.predicts_within(0.02))
}

// A sway that changes the period by up to this fraction in a beat, with a cycle of 8 to 128 beats.
// Half are there from the start, and the rest follow a steady stretch.
fn draw_sway(steepest: F64, seed: Int) -> Sway {
  var rng = random.new(u64(1000 + seed))
  cycle = 8.0 * F64(16).pow(rng.float())
  start = if rng.chance(0.5) { 0 } else { rng.between(1, 200) }
  Sway { depth: steepest * cycle / tau, cycle, start, angle: tau * rng.float() }
}

fn sway_scores(signal: Signal, steepest: F64) -> List<Score> {
  List.filled_by(1000, seed => score_of(Signal { ..signal, sway: draw_sway(steepest, seed) }, seed))
}

test "it follows any gentle sway, whenever that starts" {
  set_time_limit(120s)
  (jitter, steepest, median) =
    each((0.02, 0.006, 0.0245), (0.02, 0.003, 0.0205), (0.01, 0.01, 0.026))
  runs = sway_scores(Signal { jitter, beats: 400 }, steepest)
  expect lost(runs, 0.045) <= 5
  expect median_error(runs) < median
}

test "it keeps count through a sway with a few misses and strays" {
  set_time_limit(120s)
  runs = sway_scores(Signal { jitter: 0.01, miss_rate: 0.05, stray_rate: 0.05, beats: 400 }, 0.006)
  expect lost(runs, 0.045) <= 35
  expect median_error(runs) < 0.019
}

const tappers_sway = Sway { depth: 0.03, cycle: 32.0, start: 0, angle: 0.0 }

test "a sway isn't taken for jitter" {
  beats = Signal { jitter: 0.02, sway: tappers_sway, beats: 300 }.play(each(1, 2, 3))
  var tracker = Tracker.new(400_000, 600_000)
  expect follow(edit tracker, beats).predicts_within(0.045)
  rhythm = tracker.rhythm(beats[299].time) else panic("no lock")
  expect rhythm.jitter.is_near(10_000.0, 3000.0)
}

test "nudges get gentle again once a sway is over" {
  jitter = each(0.0, 0.02)
  swaying = Signal { jitter, sway: tappers_sway, beats: 129 }.play(each(1, 2, 3))
  steady = Signal { jitter, start: swaying[128].time, beats: 400 }.play(4)
  var tracker = Tracker.new(400_000, 600_000)
  expect follow(edit tracker, swaying[..128]).predicts_within(0.045)
  during = tracker.rhythm(swaying[127].time)?.confidence else panic("no lock")

  expect follow(edit tracker, steady[..200]).locks == 0
  expect follow(edit tracker, steady[200..]).error() < 0.6 * jitter + 0.001
  after = tracker.rhythm(steady[399].time)?.confidence else panic("no lock")
  expect during < 0.8 < after
}

// Where the tracker puts a beat, once that has had an event at this time.
fn phase_after(tracker: Tracker, time: Int) -> F64 {
  var nudged = tracker
  _ = nudged.observe(time)
  next = nudged.next_beat(time) else panic("no lock")
  F64(next.time) - (nudged.rhythm(time)?.period else panic("no lock"))
}

test "an ordinary error moves the phase by 1 - confidence of itself" {
  (count, sway, skipped) = each(
    (6, none, 0),
    (6, none, 3),
    (20, none, 0),
    (20, none, 5),
    (300, none, 0),
    (129, some(tappers_sway), 0),
  )
  beats = Signal { beats: count, sway }.play(1)
  var tracker = Tracker.new(400_000, 600_000)
  _ = follow(edit tracker, beats)
  due = tracker.next_beat(beats[count - 1].time, lead: skipped * 500_000 + 250_000)?.time
    else panic("no lock")
  confidence = tracker.rhythm(due)?.confidence else panic("no lock")
  moved = phase_after(tracker, due + 1000) - phase_after(tracker, due)
  expect moved.is_near(1000.0 * (1.0 - confidence), 2.0)
}

test "it measures a display's period to a fraction of a tick, in any era" {
  start = each(-3_999_999_999_000_000_000, 0, 1_800_000_000_000_000_000)
  beats = Signal { period: 16_683.35, jitter: 0.0005, beats: 600, start }.play(1)
  var tracker = Tracker.new(4000, 42_000)
  expect follow(edit tracker, beats).predicts_within(0.0003)
  rhythm = tracker.rhythm(beats[599].time) else panic("no lock")
  expect rhythm.period.is_near(16_683.35, 0.3)
}

test "it measures the jitter" {
  jitter = each(0.0, 0.002, 0.03)
  beats = Signal { jitter, beats: 300 }.play(1)
  var tracker = Tracker.new(400_000, 600_000)
  _ = follow(edit tracker, beats)
  rhythm = tracker.rhythm(beats[299].time) else panic("no lock")
  expect rhythm.jitter.is_near(jitter * 500_000.0, 0.3 * jitter * 500_000.0 + 1.0)
}

// The pace moves by 0.5% a beat to 1% past an end of the range, stays there, and then comes back.
test "a pace that has been just out of range is followed closely when it comes back" {
  (beyond, step) = each((606_000, 2500), (396_000, -2000))
  var tracker = Tracker.new(400_000, 600_000), time = 0
  outward = List.filled_by(40, k => beyond - (40 - k) * step)
  for period in List.filled(50, outward[0]) + outward + List.filled(each(50, 1000), beyond) {
    time += period
    expect tracker.observe(time) != :stray
    if tracker.rhythm(time) is some(rhythm) { expect 400_000.0 <= rhythm.period <= 600_000.0 }
  }

  for period in outward.reversed() + List.filled(50, outward[0]) {
    time += period
    expect tracker.observe(time) is :matched(found) and found.error.abs() < beyond / 40
  }
}

test "a range of one period still follows the phase" {
  var tracker = Tracker.new(500_000, 500_000)
  beats = Signal { period: 500_100.0, jitter: 0.01, beats: 3000 }.play(1)
  expect follow(edit tracker, beats).predicts_within(0.01)
  expect tracker.rhythm(beats[2999].time)?.period == 500_000.0
}
