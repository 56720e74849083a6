// Locking on three events while a period is expected. Times are in milliseconds.

import phaselock { Match, Tracker }
import random
import ./helpers { expecting, locks, steady, ticks, train }
import ./holding { Slack, answers_to, holds, on_beats }

type Telling = at_first | every_time | just_before_the_last | and_then_refused

test "three exact events lock at the expected period, however it was told" {
  (times, number): (List<Int>, Int) = each(
    ([1000, 1500, 2000], 2),
    ([0, 1000, 2000], 4),
    ([0, 3500, 4000], 8),
    ([0, 4000, 4500, 5000], 2),
  )

  telling = each(Telling.all)
  var tracker = if telling == :just_before_the_last { Tracker.new(250, 1500) } else { expecting() }
  if telling == :and_then_refused { expect tracker.expect_period(each(249, 1501), 10) fails _ }
  last = times[times.size - 1]
  for time in times[..times.size - 1] {
    expect tracker.observe(time) == :searching
    if telling == :every_time { tracker.expect_period(500, 10) }
  }

  if telling == :just_before_the_last { tracker.expect_period(500, 10) }
  expect tracker.observe(last) == :acquired(Match { number, error: 0, missed: 0 })
  expect tracker.next_beat(last) is some(next)
    and (next.number, next.time) == (number + 1, last + 500)
  expect tracker.rhythm(last)?.period == 500.0
}

fn first_locks(times: List<Int>) -> List<(Int, Int)> {
  var tracker = expecting()
  locks(edit tracker, times)
}

// Half of the window is 37.5, and a bounce is an interval of up to 18, whatever the band is.
test first_locks {
  [0, 537, 1000]                  => [(1000, 2)]
  [0, 463, 1000]                  => [(1000, 2)]
  [0, 538, 1038]                  => []
  [0, 462, 962]                   => []
  [0, 500, 1038]                  => []
  [0, 500, 4500]                  => []
  [0, 30, 530]                    => []
  [0, 5, 500, 505, 1000]          => [(1000, 2)]
  [0, 500, 518, 1000]             => [(1000, 2)]
  [0, 500, 519, 1000]             => []
  [0, 500, 700, 1000, 1500, 2000] => [(2000, 2)]
}

test "a lock starts on the line that fits its three events best" {
  var tracker = expecting()
  _ = locks(edit tracker, [0, 497])
  expect tracker.observe(1012) == :acquired(Match { number: 2, error: 3, missed: 0 })
  expect tracker.next_beat(1012)?.time == 1009 + 506
}

test "three events aren't enough across a restart, or once the expectation is withdrawn" {
  var restarted = expecting()
  _ = restarted.observe(0)
  var withdrawn = copy restarted
  restarted.restart()
  withdrawn.withdraw_expectation()
  expect locks(edit restarted, train(500, 500, 5)) == [(1500, 2)]
  expect locks(edit withdrawn, train(500, 500, 5)) == [(2500, 5)]
}

test "a pace that's just outside the band locks, and the period stays at the band's edge" {
  (period, tolerance, pace, edge) = each((500, 10, 515, 510.0), (250, 100, 245, 250.0))
  var tracker = Tracker.new(250, 1500)
  tracker.expect_period(period, tolerance)
  expect locks(edit tracker, train(0, pace, 3)) == [(2 * pace, 2)]
  expect tracker.rhythm(2 * pace)?.period == edge
  for k in 3..100 {
    expect tracker.observe(k * pace) is :matched(found) and found.number == k
    expect tracker.rhythm(k * pace)?.period == edge
  }
}

// The match at 20,000 keeps to each new period too, but doesn't count among the three.
test "after a change of mode, three events lock and the count carries on" {
  (period, number, missed) = each((250, 43, 2), (1000, 44, 3))
  var tracker = steady(500, 40)
  tracker.expect_period(period, 10)
  expect locks(edit tracker, train(20_000 + period, period, 2)) == []
  third = 20_000 + 3 * period
  expect tracker.observe(third) == :acquired(Match { number, error: 0, missed })
  expect tracker.next_beat(third) is some(next)
    and (next.number, next.time) == (number + 1, third + period)
}

test "strays count among the three, whether misses or a band ended their lock" {
  var missing = steady(500, 40), told = steady(500, 40)
  missing.expect_period(500, 10)
  for time in [22_700, 23_200] { expect missing.observe(time) == :stray }
  expect locks(edit missing, [23_700]) == [(23_700, 47)]

  for time in [20_300, 20_600] { expect told.observe(time) == :stray }
  told.expect_period(300, 10)
  expect locks(edit told, [20_900]) == [(20_900, 43)]
}

test "a stray whose bounce was matched doesn't count among the three" {
  var tracker = steady(500, 40)
  expect tracker.observe(21_420) == :stray
  expect tracker.observe(21_430) is :matched(_)
  tracker.expect_period(300, 10)
  expect locks(edit tracker, train(21_720, 300, 3)) == [(22_320, 45)]
}

test "three events can't start a lock within half the old period of its last match" {
  var tracker = steady(1500, 40)
  tracker.expect_period(250, 10)
  expect locks(edit tracker, train(60_100, 250, 4)) == [(60_850, 42)]
}

test "the ordinary search wins if both would lock on the same event" {
  var tracker = Tracker.new(250, 1500)
  _ = locks(edit tracker, train(0, 500, 5))
  tracker.expect_period(500, 10)
  expect locks(edit tracker, [2500]) == [(2500, 5)]
}

test "jittery taps nearly always lock on the third, and stay locked" {
  var on_the_third = 0, held = 0
  for seed in 0..400 {
    var tracker = expecting(tolerance: 25), rng = random.new(u64(seed))
    taps = on_beats(train(0, 1, 100), k => 508 * k + ticks(10.0 * rng.normal()))
    answers = answers_to(edit tracker, taps)
    if answers.find_where(answer => answer.outcome is :acquired(_)) == 2 { on_the_third += 1 }
    if holds(answers, Slack { locks_by: 7, any_first_number: true }) { held += 1 }
  }

  expect on_the_third >= 365 and held >= 392
}
