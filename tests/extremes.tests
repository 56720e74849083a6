// The ends of every range, and input with no pattern at all.

import phaselock { Match, Reading, Ticks, Time, Tracker, WindowPercent }

const earliest = -4_000_000_000_000_000_000
const latest = 4_000_000_000_000_000_000
const longest = 1_000_000_000_000_000_000

fn is_sane(tracker: Tracker, now: Time) -> Bool {
  rhythm = tracker.rhythm(now) else return true
  rhythm.jitter.is_finite() and rhythm.jitter >= 0.0 and 0.0 < rhythm.confidence < 1.0
}

test "the longest period, over the whole clock" {
  var tracker = Tracker.new(each(7, longest), longest)
  for beat in -4..=4 { _ = tracker.observe(beat * longest) }
  next = tracker.next_beat(latest, lead: longest) else panic("no lock")
  expect next.number == 10 and next.time == 6 * longest
  expect tracker.next_beat(earliest)?.number == 9
}

test "the shortest period, at both ends of the clock" {
  var tracker = Tracker.new(4, 4, window_percent: 25)
  for beat in 0..20 { _ = tracker.observe(earliest + 4 * beat) }
  for beat in reverse 0..20 { _ = tracker.observe(latest - 4 * beat) }
  expect tracker.next_beat(latest)?.number == latest / 2 + 1
}

test "a lock that may coast for ever is still steered after a long silence" {
  var tracker = Tracker.new(90, 110, max_misses: 1 << 56)
  for beat in 0..50 { _ = tracker.observe(beat * 100) }
  resumed = 50 + Int(10).pow(each(0..=16))
  for beat in resumed..resumed + 100 {
    time = beat * 100 + beat % 3
    expect tracker.observe(time) is :matched(found) and found.number == beat
    expect is_sane(tracker, time)
  }

  expect tracker.next_beat((resumed + 100) * 100 - 50) is some(next)
    and next.time - (resumed + 100) * 100 <= 2
}

// A train is evenly spaced, to start a lock. An aimed event is so many hundredths of the window
// from a predicted beat, to pull it about. A period that's told is brought into the range, and is
// followed by a train.
type Step =
  | train(Ticks)
  | aimed(u8, i8)
  | after(Ticks)
  | restart(Time?)
  | tell(Ticks, Ticks, Time?)
  | withdraw

test "any events and settings leave the measurements sane" (
  start: Time,
  one: Ticks,
  other: Ticks,
  window_percent: WindowPercent,
  max_misses: Size,
  steps: List<Step>,
) {
  shortest = max(min(one, other), 100)
  slowest = max(max(one, other), 100)
  var tracker = Tracker.new(shortest, slowest, window_percent, max_misses)
  var now = start
  for step in [Step.train(shortest)] + steps {
    times: List<i128> = match step {
      :train(period) => List.filled_by(8, beat => now + i128(beat) * period)
      :after(gap) => [i128(now) + gap]
      :aimed(skipped, hundredths) => {
        next =
          tracker.next_beat(now, lead: Int(min(i128(shortest) * skipped, longest))) else continue
        [next.time + i128(next.window) * hundredths / 100]
      }
      :restart(called_at) => {
        tracker.restart(called_at)
        continue
      }
      :tell(wanted, tolerance, called_at) => {
        period = wanted.clamp(shortest, slowest)
        tracker.expect_period(period, tolerance, called_at)
        List.filled_by(4, beat => now + i128(beat) * period)
      }
      :withdraw => {
        tracker.withdraw_expectation()
        continue
      }
    }

    for time in times {
      if not (now <= time <= latest) { continue }
      now = Int(time)
      _ = tracker.observe(now)
      expect is_sane(tracker, now)
    }
  }
}

test "three exact events give exactly the expected period, however long it is" {
  period = each(1_000_000_000_007, (1 << 53) + 1, longest - 1, longest)
  var tracker = Tracker.new(7, longest)
  tracker.expect_period(period, each(0, 1000, longest))
  for beat in [0, 3] { _ = tracker.observe(earliest + beat * period) }
  third = earliest + 7 * period
  expect tracker.observe(third) == :acquired(Match { number: 7, error: 0, missed: 0 })
  expect tracker.next_beat(third)?.time == third + period
}

test "three events of the shortest period may be as far apart as the most misses allow" {
  var tracker = Tracker.new(4, 4, window_percent: 25, max_misses: 1 << 56)
  tracker.expect_period(4, 0)
  for time in [earliest, latest - (1 << 59), latest - (1 << 58)] {
    expect tracker.observe(time) == :searching
  }

  expect tracker.observe(latest) == :acquired(Match { number: 1 << 57, error: 0, missed: 0 })
  expect is_sane(tracker, latest)
}

test "a lock wakes after a silence as long as the clock" {
  period = each(4, longest)
  var tracker = Tracker.new(4, longest, window_percent: 25, max_misses: 0)
  tracker.expect_period(period, each(0, longest))
  for beat in 0..3 { _ = tracker.observe(earliest + beat * period) }
  number = (latest - earliest) / period
  expect tracker.observe(latest) == :acquired(Match { number, error: 0, missed: number - 3 })
  expect tracker.next_beat(latest)?.time == latest + period and is_sane(tracker, latest)
}

test "the count goes on from the largest reading across the whole clock" {
  reading: Reading = 1_000_000_000_000_000_000
  var tracker = Tracker.new(4, 4, window_percent: 25)
  tracker.expect_period(4, 0)
  for beat in 0..3 { _ = tracker.observe(earliest + 4 * beat, reading) }
  if each(false, true) { tracker.restart() }
  for beat in reverse 0..3 { _ = tracker.observe(latest - 4 * beat, reading) }
  expect tracker.next_beat(latest, lead: longest)?.number == reading + latest / 2 + longest / 4 - 1
}
