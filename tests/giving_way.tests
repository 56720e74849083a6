// A rhythm jumps to another pace, and its lock gives way to one at that pace, or doesn't.

import phaselock { Match, Outcome, Tracker, WindowPercent }
import random
import ./helpers { after_half_time, around_1000, draw_bursts, locks, steady, ticks, train }
import ./holding { Event, answers_to, on_beats }

// ---- Which paces are followed, and how soon

// Whether a period is within 1% of a pace, or of a multiple or a fraction that passes for it. Only
// a pace near half, twice or three times the old one can be taken for strays or for misses.
fn fits(period: F64, pace: F64, old_pace: F64) -> Bool {
  period.is_near(pace, 0.01 * pace) or [0.5, 2.0, 3.0].any(factor => {
    pace.is_near(factor * old_pace, 0.25 * factor * old_pace)
      and (factor * period).is_near(pace, 0.01 * pace)
  })
}

// Hands over 400 events at the new pace. Returns how many it took for the period to fit them, and
// to go on fitting.
fn events_to_follow(edit tracker: Tracker, start: Int, pace: Int, old_pace: Int) -> Int {
  var taken = 1
  for k in 1..=400 {
    time = start + k * pace
    _ = tracker.observe(time)
    if not (tracker.rhythm(time) is some(rhythm)
        and fits(rhythm.period, F64(pace), F64(old_pace))) {
      taken = k + 1
    }
  }

  taken
}

fn events_after_jump(pace: Int, window_percent: WindowPercent = 15) -> Int {
  var tracker = steady(500, 60, window_percent: window_percent)
  events_to_follow(edit tracker, 30_000, pace, 500)
}

test "every new pace is followed within 170 events, and half of them within 10" {
  set_time_limit(120s)
  taken = List.filled_by(1251, k => events_after_jump(250 + k))
  expect taken.find_where(events => events > 170) is none
  expect 2 * taken.count(events => events <= 10) >= taken.size
}

fn events_by_default(pace: Int) -> Int { events_after_jump(pace) }

// README.md gives these.
test events_by_default {
  460 => 9
  400 => 81
  450 => 160
}

test "allowing for offbeats doesn't slow the change to a pace that shares some beats" {
  (pace, events) = each((292, 97), (375, 65), (409, 89), (446, 147), (750, 33))
  expect events_after_jump(pace) <= events
}

// Each can put an event in two wide windows out of three, but too few of those are on time.
test "a pace that fills most windows isn't taken for offbeats, whatever its phase" {
  pace = each(286, 300, 312, 375)
  for pause in 0..pace by 5 {
    var tracker = steady(500, 60, window_percent: 25)
    expect events_to_follow(edit tracker, 30_000 + pause, pace, 500) <= 350
  }
}

// These once kept the old lock for ever, though most of their events were strays.
test "a lock gives way to a pace that matches a few beats running each time it drifts past" {
  (pace, window_percent) = each((292, 15), (446, 15), (285, 25), (357, 25), (429, 25), (643, 25))
  expect events_after_jump(pace, window_percent) <= 170
}

type Pace = Int where 250_000 <= it <= 1_500_000
type Pause = Int where 0 <= it <= 500_000

// This one is timed in microseconds.
test "a new pace is followed within 350 events, whatever the window, the phase and the lock's age" (
  pace: Pace,
  pause: Pause,
  age: u8,
  window_percent: WindowPercent,
) {
  latest = 8 + Int(age)
  var tracker = steady(500_000, latest, (250_000, 1_500_000), window_percent)
  expect events_to_follow(edit tracker, 500_000 * latest + pause, pace, 500_000) <= 350
}

test "a lock gives way to a new pace that shares some of its beats" {
  var tracker = steady(1000, 9, around_1000)
  period = each(750, 1500, 667)

  // At 750 only one event in four is matched, and it takes 16 matches to doubt the period.
  var time = 9000 + period
  while tracker.observe(time) is not :acquired(_) {
    time += period
    expect time <= 9000 + 65 * period
  }

  expect tracker.next_beat(time)?.time == time + period
}

test "repeated strays still show a new pace" {
  var tracker = steady(500, 60)
  period = each(375, 750)
  answers = answers_to(edit tracker, on_beats(train(1, 1, 65), k => 30_000 + k * period))
  expect answers.first_where(answer => answer.outcome is :acquired(_))?.period == F64(period)
}

test "a new pace is found from its strays, with jitter and after skipped beats" {
  period = each(333, 375, 625, 667, 750, 1250)
  step = each(1, 3)
  for seed in 0..5 {
    var tracker = Tracker.new(250, 1500), rng = random.new(u64(seed))
    before = train(0, 500, 61) + train(30_000 + 500 * step, 500 * step, 40)
    after = List.filled_by(100, k => before[100] + (k + 1) * period)
    taps = (before + after).map(time => Event { time: time + ticks(10.0 * rng.normal()) })
    answers = answers_to(edit tracker, taps)
    expect answers.count(answer => answer.outcome is :acquired(_)) == 2
    expect answers.last()?.period is some(found) and found.is_near(F64(period), 5.0)
  }
}

// Each of these paces shares enough beats with the old one that misses may never end the lock. A
// faster one's bounces can be on time for two beats in three, and then the lock has to stay.
test "a lock on a bouncing switch gives way to a slower pace" {
  pace = each(625, 667, 750, 1250)
  seed = each(0..40)
  var tracker = Tracker.new(250, 1500), rng = random.new(u64(seed))
  start = 30_000 + rng.between(-80, 80)
  beats = train(0, 500, 61) + train(start + pace, pace, 170)
  for burst in draw_bursts(edit rng, beats, 83) {
    for time in burst { _ = tracker.observe(time) }
  }

  period = tracker.rhythm(start + 170 * pace)?.period
  expect period is some(found) and found.is_near(F64(pace), 1.0)
}

test "a lock follows a new pace, or gives way to it, just as if the band were its range" {
  tolerance = each(0, 10, 200)
  for pace in 250..=1500 by 5 {
    var told = steady(500, 40), narrow = Tracker.new(500 - tolerance, 500 + tolerance)
    told.expect_period(500, tolerance)
    _ = locks(edit narrow, train(0, 500, 41))
    for time in train(20_000 + pace, pace, 100) {
      if narrow.status(time) == :searching { break }
      expect told.observe(time) == narrow.observe(time)
      expect told.rhythm(time) == narrow.rhythm(time)
    }
  }
}

// ---- What isn't taken for a new pace

test "only a pace near a half or a multiple of the old one passes for that" {
  set_time_limit(120s)
  for pace in 250..=1500 {
    var tracker = steady(500, 60)
    _ = locks(edit tracker, train(30_000 + pace, pace, 170))
    period = tracker.rhythm(30_000 + 170 * pace)?.period else panic("no lock")
    expect period.is_near(F64(pace), 1.0) or pace is 250..=283 | 972..=1029 | 1467..=1500
  }
}

test "a doubled pace is taken for strays until a restart" {
  var tracker = steady(1000, 9, around_1000)
  expect locks(edit tracker, train(9500, 500, 60)) == []
  tracker.restart()
  expect tracker.status(39_000) == :searching
  expect locks(edit tracker, train(39_500, 500, 6)) == [(42_000, 45)]
}

test "a halved pace is taken for misses until a restart" {
  var tracker = after_half_time()
  tracker.restart()
  for time in 71_000..76_000 by 1000 { expect tracker.observe(time) == :searching }
  expect tracker.observe(76_000) == :acquired(Match { number: 147, error: 0, missed: 6 })
  expect tracker.rhythm(76_000)?.period == 1000.0
}

// In the first, matches outnumber the strays. In the second they don't, but come in long runs.
test "offbeats don't take the lock from a rhythm that also misses beats" {
  (miss_rate, offbeat_rate) = each((0.3, 0.3), (0.1, 1.0))
  for seed in 0..20 {
    var tracker = steady(500, 60), rng = random.new(u64(seed)), has_missed = false
    for k in 61..600 {
      if rng.chance(offbeat_rate) { expect tracker.observe(500 * k - 250) == :stray }
      has_missed = not has_missed and rng.chance(miss_rate)
      if not has_missed {
        expect tracker.observe(500 * k) is :matched(found) and found.number == k
      }
    }
  }
}

// Only one beat in four has a burst, and its first event is too early to be matched.
test "bursts that each have a match show no new pace" {
  var tracker = steady(500, 60, (360, 2500))
  for k in 64..600 by 4 {
    for early in [120, 85] { expect tracker.observe(500 * k - early) == :stray }
    expect tracker.observe(500 * k) is :matched(found) and found.number == k
  }
}

// ---- Exactly which match ends the lock

// A tracker and the time of its latest event. It has had one every 1,000 ticks up to beat 60.
type Run { tracker: Tracker, now: Int }

fn Run.new() -> Run { Run { tracker: steady(1000, 60, around_1000), now: 60_000 } }

fn Run.after(edit self, interval: Int) -> Outcome {
  @now += interval
  @tracker.observe(@now)
}

fn Run.has_lock(self) -> Bool { @tracker.status(@now) != :searching }

// Repeats a pattern of intervals, up to a limit on matches. Returns which match ended the lock,
// from 1.
fn Run.ending_match(edit self, intervals: [Int], limit: Int = 200) -> Int? {
  var matches = 0
  loop {
    for interval in intervals {
      if @after(interval) is :matched(_) { matches += 1 }
      if not @has_lock() { return matches }
      if matches == limit { return none }
    }
  }
}

test "a new pace ends a lock at the 16th match that follows a miss" {
  var run = Run.new()
  expect run.ending_match([each(400, 600, 750, 800, 1250, 1500)]) == 16
}

// At 1,500 half of the events are strays, and at 750 three in four are.
test "a smooth run starts the count again" {
  (pace, beats_running, is_smooth) =
    each((1500, 1, false), (1500, 2, true), (750, 5, false), (750, 6, true))
  var run = Run.new()
  expect run.ending_match([pace], limit: 15) is none
  for _ in 1..beats_running { expect run.after(1000) is :matched(_) }
  expect run.ending_match([pace]) is some(ending) and (ending == 16) == is_smooth
}

// There's an offbeat after every beat. The first rests on one beat in three, and the second on two.
test "offbeats only become the pace if too many beats are rests" {
  var two_in_three = Run.new(), one_in_three = Run.new()
  expect two_in_three.ending_match([500, 500, 500, 1000, 500]) is none
  expect one_in_three.ending_match([500, 1000, 1000, 500]) == 16
}

// The new pace is 1,500, but it leaves out some of the events that would be strays.
test "a new pace has to explain half as many events again as the lock matched" {
  var two_in_three = Run.new(), one_in_three = Run.new()
  expect two_in_three.ending_match([3000, 1500, 1500, 1500, 1500]) == 17
  expect one_in_three.ending_match([3000, 3000, 1500, 1500]) is none
}

// Every fourth event is on its beat, and the rest are just outside the window.
test "strays at the lock's own period aren't a new pace" {
  var run = Run.new()
  expect run.ending_match([1152, 1000, 1000, 848]) is none
  expect run.tracker.rhythm(run.now)?.period == 1000.0
}

// ---- When the next lock starts, and how it counts

test "a new lock can't start within half the old period of the last match" {
  var soon = Run.new(), later = Run.new()
  expect soon.ending_match([400]) is not none and later.ending_match([600]) is not none
  expect soon.after(400) == :searching
  expect soon.after(400) is :acquired(_)
  expect later.after(600) is :acquired(_)
}

test "a second pulse of the beat that ended a lock doesn't start the next" {
  var tracker = steady(1000, 9, around_1000), time = 9000
  while tracker.status(time) != :searching {
    expect tracker.observe(time + 1500) == :stray
    time += 3000
    expect tracker.observe(time) is :matched(_)
  }

  expect tracker.observe(time + 40) == :searching
  expect tracker.observe(time + 1500) is :acquired(_)
}

test "a bounce never starts a lock, even once it's late enough" {
  var run = Run.new()
  expect run.ending_match([400]) is not none
  expect run.after(400) == :searching
  for _ in 0..8 { expect run.after(25) == :searching }
  expect run.after(200) is :acquired(_)
}

test "no beat is missed when a lock gives way to a slower pace" {
  var tracker = steady(500, 60)
  for k in 1..32 { _ = tracker.observe(30_000 + 750 * k) }
  expect tracker.observe(54_000) is :matched(Match { number: 108, .. })
  expect tracker.observe(54_750) == :acquired(Match { number: 109, error: 0, missed: 0 })
}

// Each of these paces shares enough beats with the old one that a match ends the lock.
test "when a lock gives way to a slower pace, just the beats that had no event are missed" {
  pace = each(625, 667, 750, 875, 1250)
  skipped = each(0..=4)
  var tracker = steady(500, 60, max_misses: each(6, 20, 600)), time = 30_000
  while tracker.status(time) != :searching {
    time += pace
    _ = tracker.observe(time)
  }

  expect tracker.observe(time + (skipped + 1) * pace) is :acquired(found)
    and found.missed == skipped
}
