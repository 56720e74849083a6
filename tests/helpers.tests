// What the tests of several topics share: events to hand over, and trackers to start from.

import phaselock { Match, Outcome, Tracker, WindowPercent }

// How many milliseconds late each tap of a wobbly player is. The pattern repeats.
pub const wobbles = [0, 12, -9, 18, -15, 3, -21, 9, 15, -6, -18, 21, -3]

pub fn ticks(length: F64) -> Int {
  length.round().to_int() else panic("a test's times are Ints")
}

// Evenly spaced times or beats.
pub fn train(start: Int, step: Int, count: Int) -> List<Int> {
  List.filled_by(count, k => start + k * step)
}

// Hands over events, and returns the time and the number of each that acquires a lock.
pub fn locks(edit tracker: Tracker, times: [Int]) -> List<(Int, Int)> {
  var starts = List<(Int, Int)>()
  for time in times {
    if tracker.observe(time) is :acquired(first) { starts.push((time, first.number)) }
  }

  starts
}

// A range that holds a period of 1,000, its half and its double.
pub const around_1000 = (400, 2500)

// A tracker that expects nothing, and has had an exact event on each beat from 0, at time 0.
pub fn steady(
  period: Int,
  last_beat: Int,
  range: (Int, Int) = (250, 1500),
  window_percent: WindowPercent = 15,
  max_misses: Size = 6,
) -> Tracker {
  var tracker = Tracker.new(range.0, range.1, window_percent, max_misses)
  _ = locks(edit tracker, train(0, period, last_beat + 1))
  tracker
}

// A tracker that has had no events, and expects 500.
pub fn expecting(tolerance: Int = 10, max_misses: Size = 6) -> Tracker {
  var tracker = Tracker.new(250, 1500, max_misses: max_misses)
  tracker.expect_period(500, tolerance)
  tracker
}

// A tracker that has had an event every 504 up to beat 40 at 20,160, and then expects 500.
pub fn idle() -> Tracker {
  var tracker = steady(504, 40)
  tracker.expect_period(500, 10)
  tracker
}

// The outcomes of events that are exactly on their beats.
pub fn acquired(number: Int, missed: Int) -> Outcome {
  :acquired(Match { number, error: 0, missed })
}

pub fn matched(number: Int, missed: Int) -> Outcome { :matched(Match { number, error: 0, missed }) }
