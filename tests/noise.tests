// What the tracker makes of events that have no rhythm.

import phaselock { Tracker }
import random
import ./helpers { around_1000, steady, ticks }
import ./signals { Signal, follow }

// Hands over random events with this mean interval, and counts those after which there's a lock.
fn locked_on_noise(
  edit tracker: Tracker,
  start: Int,
  interval: F64,
  events: Int,
  seed: u64,
) -> Int {
  var rng = random.new(seed), time = start, locked = 0
  for _ in 0..events {
    time += ticks(-(1.0 - rng.float()).ln() * interval)
    _ = tracker.observe(time)
    if tracker.status(time) != :searching { locked += 1 }
  }

  locked
}

test "noise is seldom taken for a rhythm" {
  var tracker = Tracker.new(300_000, 1_000_000)
  interval = each(50_000.0, 200_000.0, 500_000.0, 1_500_000.0)
  expect locked_on_noise(edit tracker, 0, interval, 4000, 1) < 80
}

test "a lock ends when its rhythm turns to noise, even if that fills every window" {
  per_beat = each(1, 3, 10, 30)
  var tracker = Tracker.new(400_000, 600_000)
  expect follow(edit tracker, Signal { jitter: 0.01, beats: 100 }.play(1)).locks == 1
  interval = 500_000.0 / F64(per_beat)
  expect locked_on_noise(edit tracker, 50_000_000, interval, 400 * per_beat, each(1, 2, 3))
    < 200 * per_beat
}

test "noise also ends a lock whose window is one tick, however many misses are allowed" {
  var tracker = steady(11, 99, (10, 13), max_misses: 1000)
  expect locked_on_noise(edit tracker, 1100, each(4.0, 11.0, 30.0), 2000, each(1, 2, 3)) < 500
}

// Hands over events that are early and late by turns, by this percentage of the window. Returns
// which of them ended the lock.
fn ending_error(percent: Int) -> Int? {
  var tracker = steady(1000, 60, around_1000), now = 60_000
  for k in 1..=1000 {
    next = tracker.next_beat(now) else panic("no lock")
    now = next.time + next.window * percent / 100 * if k % 2 == 0 { 1 } else { -1 }
    expect tracker.observe(now) is :matched(_)
    if tracker.status(now) == :searching { return k }
  }

  none
}

test "errors end a lock once they've lately averaged over 45% of the window" {
  expect ending_error(44) is none
  expect ending_error(46) is not none
  expect ending_error(100) == 20
}

// README.md gives these, which are percentages of the time. They vary a little from run to run.
test "evenly spread intervals pass for a rhythm more often, and narrower settings help" {
  (shortest, longest, window_percent, max_misses, percent) = each(
    (250, 1500, 15, 6, 22.0),
    (250, 1500, 10, 6, 6.0),
    (250, 1500, 5, 6, 1.0),
    (250, 1500, 15, 2, 4.0),
    (250, 1500, 10, 2, 1.0),
    (360, 700, 15, 6, 1.0),
  )

  var tracker = Tracker.new(shortest, longest, window_percent, max_misses)
  var rng = random.new(1), time = 0, locked = 0
  for _ in 0..20_000 {
    interval = rng.between(250, 1500)
    if tracker.status(time + rng.below(interval)) != :searching { locked += interval }
    time += interval
    _ = tracker.observe(time)
  }

  expect (100.0 * F64(locked) / F64(time)).is_near(percent, 1.0 + percent / 4.0)
}
