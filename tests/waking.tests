// Waking a lock with one event after a silence, while a period is expected.

import phaselock { Match, Outcome, Tracker }
import random
import ./helpers { acquired, expecting, idle, locks, matched, steady, ticks, train }
import ./signals { Signal, Sway, follow }

test "too many misses still end the lock, and the silence has no predictions" {
  expect idle().status(23_763) == :coasting
  now = each(23_764, 50_399)
  expect idle().status(now) == :searching and idle().next_beat(now) is none
}

test "one event in a window wakes the lock, and the beat moves to it" {
  var tracker = idle()
  if each(false, true) { expect tracker.observe(20_165) == :stray }
  time = each(50_400, 50_325, 50_475)
  expect tracker.observe(time) == :acquired(Match { number: 100, error: 0, missed: 59 })
  expect tracker.rhythm(time)?.period == 504.0
  expect tracker.next_beat(time) is some(next) and (next.number, next.time) == (101, time + 504)
}

test "an event outside the window is only the first of three" {
  var tracker = idle()
  time = each(50_476, 50_324)
  expect locks(edit tracker, train(time, 504, 3)) == [(time + 1008, 102)]
}

type Upset = event(Int) | restart | other_band

test "another event, a restart or a band that leaves out the period rules out waking" {
  var tracker = idle()
  match each(Upset.event(20_400), :event(30_000), :restart, :other_band) {
    :event(time) => _ = tracker.observe(time)
    :restart => tracker.restart()
    :other_band => {
      tracker.expect_period(600, 10)
      tracker.expect_period(500, 10)
    }
  }

  expect locks(edit tracker, train(50_400, 504, 10)) == [(51_408, 102)]
}

test "waking takes an expectation at the time, whatever was withdrawn before" {
  var withdrawn = idle()
  withdrawn.withdraw_expectation()
  var told_again = copy withdrawn
  told_again.expect_period(504, 0)
  expect locks(edit withdrawn, train(50_400, 504, 10)) == [(52_920, 105)]
  expect locks(edit told_again, train(50_400, 504, 10)) == [(50_400, 100)]
}

test "a lock that a match ended isn't woken" {
  var tracker = steady(500, 40), time = 20_000
  tracker.expect_period(500, 0)
  while tracker.next_beat(time) is some(next) {
    time = next.time + if next.number % 2 == 0 { 50 } else { -50 }
    expect tracker.observe(time) is :matched(_)
  }

  expect tracker.observe(time + 10_000 + 50 * each(0..10)) == :searching
}

// The search would take these for a period of 1,000 with three misses.
test "waking wins over the ordinary search" {
  var tracker = steady(500, 40)
  tracker.expect_period(500, 1000)
  expect locks(edit tracker, train(21_000, 1000, 20) + [44_000]) == [(44_000, 88)]
  expect tracker.rhythm(44_000)?.period == 500.0
}

// The longer cycle of errors is a sway, so that lock's confidence was low already.
test "a woken lock keeps the period and the jitter, and its confidence starts low" {
  var tracker = idle()
  cycle = each(3, 10)
  for k in 41..=80 { _ = tracker.observe(504 * k + k % cycle * 4) }
  before = tracker.rhythm(504 * 80) else panic("no lock")
  expect tracker.observe(50_400) is :acquired(_)
  after = tracker.rhythm(50_400) else panic("no lock")
  expect after.period == before.period and after.jitter == before.jitter
  expect after.confidence < 0.5 and (before.confidence > 0.5) == (cycle == 3)
}

// A display in microseconds, which is a little slower than its mode says. Returns in how many runs
// of 200 each refresh that's drawn has the right outcome.
fn good_runs(refreshes: Int, is_drawn: fn(Int) -> Bool, is_right: fn(Int, Outcome) -> Bool) -> Int {
  drawn = train(0, 1, refreshes).filter(k => is_drawn(k))
  var good = 0
  for seed in 0..200 {
    var tracker = Tracker.new(4000, 42_000), rng = random.new(u64(seed)), is_good = true
    tracker.expect_period(16_667, 100)
    for k in drawn {
      outcome = tracker.observe(ticks(16_683.35 * F64(k) + 50.0 * rng.normal()))
      if not is_right(k, outcome) { is_good = false }
    }

    if is_good { good += 1 }
  }

  good
}

fn acquires(k: Int, outcome: Outcome) -> Bool { outcome is :acquired(found) and found.number == k }
fn matches(k: Int, outcome: Outcome) -> Bool { outcome is :matched(found) and found.number == k }

// The display is busy at first, and then draws 4 frames in each cycle.
fn good_bursts(busy: Int, cycle: Int, refreshes: Int) -> Int {
  good_runs(
    refreshes,
    k => k < busy or k % cycle < 4,
    (k, outcome) => {
      k < busy
        or if k % cycle == 0 and k > busy { acquires(k, outcome) } else { matches(k, outcome) }
    },
  )
}

test "a display that draws 4 frames in 30 wakes on the first of each burst" {
  expect good_bursts(each(60, 4), 30, 1200) >= 198
}

test "the jitter of short bursts doesn't spoil the period for long silences" {
  expect good_bursts(60, 600, 60_000) >= 190
}

test "a display that starts on every other refresh locks once, at the full rate" {
  good = good_runs(
    1200,
    k => k > 40 or k % 2 == 0,
    (k, outcome) => match k {
      0..=3 => outcome == :searching
      4 => acquires(k, outcome)
      else => matches(k, outcome)
    },
  )

  expect good >= 198
}

// README.md gives these.
test "one stray stops lone frames from waking a lock, unless the misses allowed cover their gaps" {
  (has_stray, max_misses) = each((false, 6), (true, 6), (true, 9))
  var tracker = Tracker.new(4000, 42_000, max_misses: max_misses)
  tracker.expect_period(16_667, 100)
  _ = locks(edit tracker, train(0, 16_667, 60))
  if has_stray { expect tracker.observe(1_008_000) == :stray }
  for k in 69..=1059 by 10 {
    expect tracker.observe(16_667 * k) == match (has_stray, max_misses) {
      (false, _) => acquired(k, missed: 9)
      (true, 6) => :searching
      (true, _) => matched(k, missed: 9)
    }
  }
}

// A tracker whose lock has just begun at time 0, on three events or by waking. Returns that beat's
// number too.
fn just_locked(is_woken: Bool) -> (Tracker, Int) {
  var tracker = expecting(tolerance: 25)
  times = if is_woken { train(-30_000, 500, 41) + [0] } else { train(-1000, 500, 3) }
  [.., (0, number)] = locks(edit tracker, times) else panic("no lock began at 0")
  (tracker, number)
}

test "a lock that's woken, or on three events, outlasts offbeats but not too many misses" {
  var (tracker, first) = just_locked(each(true, false))
  offbeats: List<Int> = each([250], [167, 333], [125, 250, 375])
  for k in 1..=200 {
    for delay in offbeats { expect tracker.observe(500 * (k - 1) + delay) == :stray }
    if k % 3 != 1 {
      expect tracker.observe(500 * k) is :matched(found)
        and (found.number, found.error) == (first + k, 0)
    }
  }

  expect tracker.status(103_575) == :coasting and tracker.status(103_576) == :searching
}

test "a lock that's woken, or on three events, follows a gentle sway" {
  is_woken = each(true, false)
  for seed in 0..100 {
    var (tracker, _) = just_locked(is_woken)
    sway = Sway { depth: 0.03, cycle: 32.0, start: seed % 20, angle: 0.0 }
    signal = Signal { period: 500.0, beats: 200, start: 500, jitter: 0.02, sway }
    score = follow(edit tracker, signal.play(u64(seed)))
    expect score.predictions == 200 and score.locks == 0 and score.slips == 0
  }
}
