// A rhythm of 500 ms jumps to another pace, in a range of 250 to 1,500 ms.

import phaselock { Tracker, WindowPercent }
import random
import ./helpers { locks, steady, train }

// Whether a period is within 1% of a pace, or of a multiple or a fraction that passes for it. Only
// a pace near half, twice or three times the old one can be taken for strays or for misses.
fn fits(period: F64, pace: F64, old_pace: F64) -> Bool {
  period.is_near(pace, 0.01 * pace) or [0.5, 2.0, 3.0].any(factor => {
    pace.is_near(factor * old_pace, 0.25 * factor * old_pace)
      and (factor * period).is_near(pace, 0.01 * pace)
  })
}

// Hands over 400 events at the new pace. Returns how many it took for the period to fit them, and
// to go on fitting.
fn events_to_follow(edit tracker: Tracker, start: Int, pace: Int, old_pace: Int) -> Int {
  var taken = 1
  for k in 1..=400 {
    time = start + k * pace
    _ = tracker.observe(time)
    if not (tracker.rhythm(time) is some(rhythm)
        and fits(rhythm.period, F64(pace), F64(old_pace))) {
      taken = k + 1
    }
  }

  taken
}

fn events_after_jump(pace: Int, window_percent: WindowPercent = 15) -> Int {
  var tracker = steady(500, 60, window_percent: window_percent)
  events_to_follow(edit tracker, 30_000, pace, 500)
}

test "every new pace is followed within 170 events, and half of them within 10" {
  set_time_limit(120s)
  taken = List.filled_by(1251, k => events_after_jump(250 + k))
  expect taken.find_where(events => events > 170) is none
  expect 2 * taken.count(events => events <= 10) >= taken.size
}

fn events_by_default(pace: Int) -> Int { events_after_jump(pace) }

// README.md gives these.
test events_by_default {
  460 => 9
  400 => 81
  450 => 160
}

test "only a pace near a half or a multiple of the old one passes for that" {
  set_time_limit(120s)
  for pace in 250..=1500 {
    var tracker = steady(500, 60)
    _ = locks(edit tracker, train(30_000 + pace, pace, 170))
    period = tracker.rhythm(30_000 + 170 * pace)?.period else panic("no lock")
    expect period.is_near(F64(pace), 1.0) or pace is 250..=283 | 972..=1029 | 1467..=1500
  }
}

test "allowing for offbeats doesn't slow the change to a pace that shares some beats" {
  (pace, events) = each((292, 97), (375, 65), (409, 89), (446, 147), (750, 33))
  expect events_after_jump(pace) <= events
}

// Each can put an event in two wide windows out of three, but too few of those are on time.
test "a pace that fills most windows isn't taken for offbeats, whatever its phase" {
  pace = each(286, 300, 312, 375)
  for pause in 0..pace by 5 {
    var tracker = steady(500, 60, window_percent: 25)
    expect events_to_follow(edit tracker, 30_000 + pause, pace, 500) <= 350
  }
}

// These once kept the old lock for ever, though most of their events were strays.
test "a lock gives way to a pace that matches a few beats running each time it drifts past" {
  (pace, window_percent) = each((292, 15), (446, 15), (285, 25), (357, 25), (429, 25), (643, 25))
  expect events_after_jump(pace, window_percent) <= 170
}

// In the first, matches outnumber the strays. In the second they don't, but come in long runs.
test "offbeats don't take the lock from a rhythm that also misses beats" {
  (miss_rate, offbeat_rate) = each((0.3, 0.3), (0.1, 1.0))
  for seed in 0..20 {
    var tracker = steady(500, 60), rng = random.new(u64(seed)), has_missed = false
    for k in 61..600 {
      if rng.chance(offbeat_rate) { expect tracker.observe(500 * k - 250) == :stray }
      has_missed = not has_missed and rng.chance(miss_rate)
      if not has_missed {
        expect tracker.observe(500 * k) is :matched(found) and found.number == k
      }
    }
  }
}

type Pace = Int where 250_000 <= it <= 1_500_000
type Pause = Int where 0 <= it <= 500_000

// This one is timed in microseconds.
test "a new pace is followed within 350 events, whatever the window, the phase and the lock's age" (
  pace: Pace,
  pause: Pause,
  age: u8,
  window_percent: WindowPercent,
) {
  latest = 8 + Int(age)
  var tracker = steady(500_000, latest, (250_000, 1_500_000), window_percent)
  expect events_to_follow(edit tracker, 500_000 * latest + pause, pace, 500_000) <= 350
}
