// What the tests of several topics share: events to hand over, and trackers to start from.

import phaselock { Match, Outcome, Tracker, WindowPercent }
import random

// How many milliseconds late each tap of a wobbly player is. The pattern repeats.
pub const wobbles = [0, 12, -9, 18, -15, 3, -21, 9, 15, -6, -18, 21, -3]

pub fn ticks(length: F64) -> Int {
  length.round().to_int() else panic("a test's times are Ints")
}

// Evenly spaced times or beats.
pub fn train(start: Int, step: Int, count: Int) -> List<Int> {
  List.filled_by(count, k => start + k * step)
}

// Each burst is over within the limit. A switch bounces in the same way every time, or in another
// way as often, or any number of times.
pub fn draw_bursts(edit rng: random.Rng, beats: [Int], limit: Int) -> List<List<Int>> {
  most = rng.between(1, [3, 10, 100][rng.below(3)])
  kind = rng.below(3)
  usual = draw_delays(edit rng, most, limit)
  beats.map(beat => {
    bounces = if kind == 2 { rng.between(0, most) } else { most }
    delays = if kind == 0 { usual } else { draw_delays(edit rng, bounces, limit) }
    delays.map(delay => beat + delay)
  })
}

// When the events of a burst come, after its first. They're evenly spaced or fall anywhere, and the
// last is often right at the limit.
fn draw_delays(edit rng: random.Rng, bounces: Int, limit: Int) -> List<Int> {
  length = if rng.chance(0.5) { limit } else { rng.between(0, limit) }
  is_even = rng.chance(0.5)
  List
    .filled_by(bounces + 1, i => {
      if i == 0 { 0 } else if is_even { length * i / bounces } else { rng.between(0, length) }
    })
    .sorted()
}

// Hands over events, and returns the time and the number of each that acquires a lock.
pub fn locks(edit tracker: Tracker, times: [Int]) -> List<(Int, Int)> {
  var starts = List<(Int, Int)>()
  for time in times {
    if tracker.observe(time) is :acquired(first) { starts.push((time, first.number)) }
  }

  starts
}

// A range that holds a period of 1,000, its half and its double.
pub const around_1000 = (400, 2500)

// A tracker that expects nothing, and has had an exact event on each beat from 0, at time 0.
pub fn steady(
  period: Int,
  last_beat: Int,
  range: (Int, Int) = (250, 1500),
  window_percent: WindowPercent = 15,
  max_misses: Size = 6,
) -> Tracker {
  var tracker = Tracker.new(range.0, range.1, window_percent, max_misses)
  _ = locks(edit tracker, train(0, period, last_beat + 1))
  tracker
}

// A tracker that has had taps 500 apart up to beat 60, and then every other one up to beat 140.
pub fn after_half_time() -> Tracker {
  var tracker = steady(500, 60)
  _ = locks(edit tracker, train(31_000, 1000, 40))
  tracker
}

// A tracker that has had no events, and expects 500.
pub fn expecting(tolerance: Int = 10, max_misses: Size = 6) -> Tracker {
  var tracker = Tracker.new(250, 1500, max_misses: max_misses)
  tracker.expect_period(500, tolerance)
  tracker
}

// A tracker that has had an event every 504 up to beat 40 at 20,160, and then expects 500.
pub fn idle() -> Tracker {
  var tracker = steady(504, 40)
  tracker.expect_period(500, 10)
  tracker
}

// The outcomes of events that are exactly on their beats.
pub fn acquired(number: Int, missed: Int) -> Outcome {
  :acquired(Match { number, error: 0, missed })
}

pub fn matched(number: Int, missed: Int) -> Outcome { :matched(Match { number, error: 0, missed }) }
