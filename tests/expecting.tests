// Telling a tracker what period to expect, and withdrawing that. Times are in milliseconds.

import phaselock { Match, OutOfRange, Tracker }
import ./helpers { expecting, locks, steady, train }

// Whether two trackers give the same answers, from before beat 40 until its lock would be over.
fn answer_alike(one: Tracker, other: Tracker) -> Bool {
  train(19_000, 1, 6000).all(now => {
    one.status(now) == other.status(now)
      and one.next_beat(now) == other.next_beat(now)
      and one.rhythm(now) == other.rhythm(now)
  })
}

test "a period outside the range is refused, and leaves the lock alone" {
  period = each(0, 249, 1501)
  var tracker = steady(500, 40)
  expect tracker.expect_period(period, 10) fails OutOfRange { shortest: 250, longest: 1500, .. }
  expect answer_alike(tracker, steady(500, 40))
}

test "a band that holds the lock's period changes no answer, and nor does withdrawing it" {
  (period, tolerance) = each((505, 5), (495, 5), (500, 0))
  var tracker = steady(500, 40)
  tracker.expect_period(period, tolerance)
  expect answer_alike(tracker, steady(500, 40))
  tracker.withdraw_expectation()
  expect answer_alike(tracker, steady(500, 40))
}

test "a band that leaves out the lock's period ends it, and withdrawing doesn't bring it back" {
  var tracker = steady(500, 40)
  tracker.expect_period(each(506, 494), 5)
  expect tracker.status(20_000) == :searching
  tracker.withdraw_expectation()
  expect tracker.status(20_000) == :searching
}

test "a period that's a fraction of a tick outside the band is outside it" {
  var tracker = steady(500, 40)
  _ = tracker.observe(20_500 + each(-5, 5))
  expect tracker.rhythm(20_505) is some(rhythm) and 0.0 < (rhythm.period - 500.0).abs() < 0.5
  tracker.expect_period(500, 0)
  expect tracker.status(20_505) == :searching
}

test "once the band is withdrawn or replaced, the lock can leave it" {
  var tracker = steady(500, 40)
  tracker.expect_period(500, 2)
  if each(true, false) { tracker.withdraw_expectation() } else { tracker.expect_period(510, 10) }
  expect locks(edit tracker, train(20_508, 508, 100)) == []
  expect tracker.rhythm(70_800) is some(rhythm) and rhythm.period.is_near(508.0, 0.5)
}

// With nothing expected these lock at 100, as offbeats.tests shows.
test "a steady echo isn't taken for a faster rhythm outside the band, even after a restart" {
  var tracker = Tracker.new(100, 1500)
  tracker.expect_period(500, each(10, 25))
  if each(false, true) { tracker.restart() }
  expect locks(edit tracker, (train(0, 500, 100) + train(200, 500, 100)).sorted()).size == 1
  expect tracker.rhythm(49_700)?.period == 500.0
}

// README.md gives these.
test "a display that idles and changes mode keeps its count" {
  var tracker = Tracker.new(4000, 42_000)
  tracker.expect_period(16_667, 100)
  expect locks(edit tracker, [0, 16_690, 33_360, 50_050]) == [(33_360, 2)]
  expect locks(edit tracker, [1_001_000, 1_017_680]) == [(1_001_000, 60)]
  tracker.expect_period(8333, 100)
  expect locks(edit tracker, [1_026_030, 1_034_370, 1_042_710]) == [(1_042_710, 64)]
  expect tracker.observe(1_051_050) is :matched(Match { number: 65, .. })
}

// README.md gives these.
test "a wrong expectation may lock on to some of the beats" {
  (pace, period, strays, missed) =
    each((250, 500.0, 50, 0), (1000, 500.0, 0, 1), (530, 510.0, 0, 0))
  var tracker = expecting()
  expect locks(edit tracker, train(0, pace, 100)).size == 1
  outcomes = train(100 * pace, pace, 100).map(time => tracker.observe(time))
  expect outcomes.count(outcome => outcome == :stray) == strays
  expect outcomes.count(outcome => outcome is :matched(found) and found.missed == missed)
    == 100 - strays
  expect tracker.rhythm(199 * pace)?.period == period
}
