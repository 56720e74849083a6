import random
import ./tests/helpers { around_1000, locks, steady, train }

test "it searches, and then numbers the beats from the first event that fits" {
  var tracker = Tracker.new(400, 2500)
  for time in [-330, 0, 1000, 2000, 3000, 4000] {
    expect tracker.observe(time) == :searching
    expect tracker.status(time) == :searching and tracker.next_beat(time) is none
  }

  expect tracker.observe(5000) == :acquired(Match { number: 5, error: 0, missed: 0 })
  expect tracker.status(5000) == :locked
  expect tracker.next_beat(5000) == Beat { number: 6, time: 6000, window: 150 }
  expect tracker.observe(6020) == :matched(Match { number: 6, error: 20, missed: 0 })
}

// A lock starts on the least-squares line through its events. If the sixth is late, the line takes
// 11/21 of that into the sixth beat, and 1/7 of it into the period.
test "a lock's first match has its error, and predictions go on from its beat" {
  (late, error, next, far) =
    each((21, 10, 6014, 105_311), (-21, -10, 5986, 104_689), (9, 4, 6006, 105_133))
  var tracker = steady(1000, 4, around_1000)
  expect tracker.observe(5000 + late) == :acquired(Match { number: 5, error, missed: 0 })
  expect tracker.next_beat(5100)?.time == next
  expect tracker.next_beat(5100, lead: 99_400)?.time == far
}

test "missed beats use up their numbers" {
  var tracker = steady(1000, 9, around_1000)
  expect tracker.status(10_150) == :locked
  expect tracker.status(10_151) == :coasting
  expect tracker.next_beat(11_500) == Beat { number: 12, time: 12_000, window: 150 }
  expect tracker.observe(13_000) == :matched(Match { number: 13, error: 0, missed: 3 })
  expect tracker.status(13_000) == :locked
}

test "the window includes its edges" {
  var tracker = steady(1000, 9, around_1000)
  error = each(-151, -150, 150, 151)
  expect tracker.observe(10_000 + error)
    == if error.abs() == 150 {
      Outcome.matched(Match { number: 10, error, missed: 0 })
    } else {
      :stray
    }
}

test "only the first event in a window is matched" {
  var tracker = steady(1000, 9, around_1000)
  expect tracker.observe(9990) is :matched(Match { number: 10, .. })
  expect tracker.next_beat(9990)?.number == 11
  expect tracker.observe(each(9990, 10_000, 10_100)) == :stray
}

test "one miss too many ends the lock, with no event to prompt it" {
  max_misses = each(0, 1, 6, 1000)
  var tracker = steady(1000, 9, around_1000, max_misses: max_misses)
  last_chance = (10 + max_misses) * 1000 + 150
  expect tracker.status(last_chance) != :searching
  expect tracker.status(last_chance + 1) == :searching
  expect tracker.next_beat(last_chance + 1) is none
  expect tracker.observe(last_chance + 850) is not :matched(_)
}

test "by default, the window is 15% of the period and six misses are allowed" {
  expect Tracker.new(400, 2500) == Tracker.new(400, 2500, window_percent: 15, max_misses: 6)
}

test "a lead skips the beats that are too close to act on" {
  tracker = steady(1000, 9, around_1000)
  expect tracker.next_beat(9899, lead: 100)?.number == 10
  expect tracker.next_beat(9900, lead: 100)?.number == 11
  expect tracker.next_beat(9900, lead: 20_000)?.time == 30_000
}

test "an event that's out of order is refused" {
  var tracker = steady(1000, 9, around_1000)
  expect tracker.observe(8999) fails OutOfOrder { time: 8999, latest: 9000 }
  expect tracker.observe(10_000) == :matched(Match { number: 10, error: 0, missed: 0 })
}

// How far an event that's 16 ticks late moves the next prediction, after this many perfect ones.
fn nudge_after(beats: Int) -> Int {
  var tracker = steady(1000, beats - 1, around_1000)
  _ = tracker.observe(beats * 1000 + 16)
  (tracker.next_beat(beats * 1000 + 16)?.time else panic("no lock")) - (beats + 1) * 1000
}

test "nudges get gentler as confidence grows" {
  expect 16 > nudge_after(6) > nudge_after(20) > nudge_after(200) > 0
}

test "confidence grows with matches, and falls while coasting" {
  young = steady(1000, 9, around_1000).rhythm(9000)?.confidence else panic("no lock")
  settled = steady(1000, 199, around_1000)
  sure = settled.rhythm(199_000)?.confidence else panic("no lock")
  coasting = settled.rhythm(204_500)?.confidence else panic("no lock")
  expect 0.0 < young < coasting < sure < 1.0
  expect settled.rhythm(210_000) is none
}

test "the beats of a long silence are counted" {
  var tracker = steady(1000, 9, around_1000)
  for beat in 500..505 { expect tracker.observe(beat * 1000) == :searching }
  expect tracker.observe(505_000) == :acquired(Match { number: 505, error: 0, missed: 495 })
}

test "a silence is counted at the old pace, and what follows at the new one" {
  var tracker = steady(1000, 9, around_1000)
  period = each(450, 1700)
  expect locks(edit tracker, train(100_000, period, 6)) == [(100_000 + 5 * period, 105)]
}

test "after a jump of phase, the strays find the new lock as soon as the old one ends" {
  var tracker = steady(1000, 9, around_1000)
  expect locks(edit tracker, train(10_300, 1000, 7)) == [(16_300, 16)]
}

test "a new lock never goes back on a number that was predicted" {
  var tracker = steady(1000, 9, around_1000, max_misses: 20)
  expect tracker.next_beat(30_100)?.number == 31
  expect locks(edit tracker, train(10_500, 2000, 11)) == [(30_500, 30)]
  expect tracker.next_beat(30_500)?.number == 31
}

test "with a lead, a new lock can give a lower number than the one before it did" {
  var tracker = steady(1000, 9, around_1000, max_misses: 20)
  expect tracker.next_beat(30_100, lead: 950)?.number == 32
  expect locks(edit tracker, train(10_500, 2000, 11)) == [(30_500, 30)]
  expect tracker.next_beat(30_500, lead: 950)?.number == 31
}

test "a lock is kept on a source that skips most of its beats" {
  var tracker = Tracker.new(900, 1100)
  step = each(2000, 3000)
  expect locks(edit tracker, train(0, step, 8)).size == 1
  expect locks(edit tracker, train(8 * step, step, 60)) == []
  expect tracker.status(67 * step) == :locked
}

test "a bouncing switch counts once for each press" {
  var tracker = Tracker.new(400, 2500)
  for beat in 0..20 {
    expect tracker.observe(beat * 1000) == match beat {
      0..=4 => Outcome.searching
      5 => :acquired(Match { number: 5, error: 0, missed: 0 })
      else => :matched(Match { number: beat, error: 0, missed: 0 })
    }

    for bounce in 0..12 {
      expect tracker.observe(beat * 1000 + bounce * 5) is :searching | :stray
    }
  }
}

test "failures say what's wrong" {
  expect "{OutOfOrder { time: 5, latest: 9 }}"
    == "the event at 5 is earlier than the one before it, at 9"
  expect "{BadSettings.empty_range}" == "the shortest period is longer than the longest"
  expect "{BadSettings.ticks_too_coarse}".contains("use finer ticks")
  expect "{OutOfRange { period: 249, shortest: 250, longest: 1500 }}"
    == "the expected period, 249, is outside the range of 250 to 1500"
}

// A slow model of what an expectation and a reading do, in a range of 250 to 1,500 with the default
// window.
type Model {
  max_misses: Int,
  told: (Int, Int)? = none,  // The period and the tolerance.
  row: List<Int> = [],       // The events since the latest match or restart, bounces aside.
  sleeper: Lock? = none,     // The latest lock, unless anything but misses has ended it.
  matched: Int? = none,      // The number of the latest match.
  used: Int? = none,         // The highest number that was matched, or missed while coasting.
  coaster: Lock? = none,     // The latest lock, until an event finds it over or ends it.
  ended_at: Int? = none,     // The time that was given by a call that ended it.
}

// A call ends the latest lock, unless something other than misses has already.
fn Model.end_lock(edit self, now: Int?) {
  if @sleeper is not none { @ended_at = now }
  @sleeper = none
}

fn Model.allows(self, period: F64) -> Bool {
  (expected, tolerance) = @told else return true
  (period - F64(expected)).abs() <= F64(tolerance)
}

// The number with which the newest event wakes the lock.
fn Model.waking_number(self) -> Int? {
  [time] = @row else return none
  if @told is none { return none }
  grid = (try @sleeper).grid
  var beat = grid.number + 1
  while grid.time_of(beat) + grid.window() < time { beat += 1 }
  if grid.time_of(beat) - grid.window() <= time { beat } else { none }
}

// How many beats the latest three events span, if they're enough.
fn Model.span_of_three(self) -> Int? {
  [.., first, second, third] = @row else return none
  (try @periods_in(second - first)) + try @periods_in(third - second)
}

fn Model.periods_in(self, gap: Int) -> Int? {
  (period, _) = try @told
  for beats in 1..=@max_misses + 1 {
    if F64(gap - beats * period).abs() <= F64(period * 15) / 100.0 / 2.0 { return beats }
  }

  none
}

// Uses up the number of each beat that the lock has coasted through by this time.
fn Model.coast(edit self, time: Int) {
  grid = (@coaster else return).grid
  until = min(time, @ended_at else time)
  for beat in grid.number + 1..=grid.number + @max_misses {
    if grid.time_of(beat) + grid.window() < until { @used = max(@used else beat, beat) }
  }
}

// What an event's outcome is with a reading, given what it would be without.
fn Model.with_reading(self, outcome: Outcome, reading: Reading?) -> Outcome {
  :acquired(found) = outcome else return outcome
  number = reading else return outcome
  if @used is some(used) and number <= used { return outcome }
  :acquired(Match { ..found, number, missed: @matched.map(last => number - last - 1) else 0 })
}

// Hands over an event, and checks its outcome. The ordinary search is asked, and not modeled.
fn Model.observe(edit self, edit tracker: Tracker, time: Int, reading: Reading?) {
  is_pulse = not (tracker.latest_event is some(before) and time - before <= 18)
  may_lock = is_pulse and tracker.status(time) == :searching
  is_first = tracker.lock is none
  var search = copy tracker.search
  starts_burst = not (tracker.latest_event is some(before) and time - before <= 83)
  search.add(time, starts_burst)
  is_early = tracker.lock is some(lost) and F64(time - lost.latest_match) < lost.period() / 2.0
  if is_pulse { @row.push(time) }

  @coast(time)
  if tracker.status(time) == :searching { @coaster = none }

  var unread = copy tracker
  outcome = unread.observe(time)
  answer = tracker.observe(time, reading)
  expect answer == @with_reading(outcome, reading)

  span = search.starting_fit(tracker.settings)?.beats else @span_of_three()
  if may_lock and @waking_number() is some(number) and @sleeper is some(lost) {
    expect outcome == :acquired(Match { number, error: 0, missed: number - lost.grid.number - 1 })
    expect tracker.rhythm(time)?.period == lost.period()
  } else if may_lock and not is_early and span is some(beats) {
    expect outcome is :acquired(found) and (found.number == beats or not is_first)
  } else {
    expect outcome is not :acquired(_)
  }

  if answer is :acquired(found) | :matched(found) {
    @row.clear()
    @sleeper = if tracker.status(time) == :searching { none } else { tracker.lock }
    @coaster = @sleeper
    @ended_at = none
    @matched = found.number
    @used = found.number
  }
}

test "any mix of events, readings, tellings and restarts agrees with the model" (seed: u64) {
  var rng = random.new(seed), now = 0, pace = 500
  var model = Model { max_misses: rng.below(8) }
  var tracker = Tracker.new(250, 1500, max_misses: model.max_misses)
  for _ in 0..400 {
    near_count = max((model.matched else 0) + rng.between(-3, 20), 0)
    reading = if rng.chance(0.5) { Reading.of(near_count) } else { none }
    called_at = if rng.chance(0.7) { Time.of(now + rng.between(-2000, 4000)) } else { none }
    match rng.below(30) {
      0 => {
        tracker.restart(called_at)
        model.end_lock(called_at)
        model.row.clear()
      }
      1 => {
        tracker.withdraw_expectation()
        model.told = none
      }
      2..=4 => {
        (period, tolerance) = (pace + rng.between(-5, 5), [0, 10, 25, 2000][rng.below(4)])
        tracker.expect_period(period, tolerance, called_at) catch _ { continue }
        model.told = (period, tolerance)
        if model.sleeper is some(lost) and not model.allows(lost.period()) {
          model.end_lock(called_at)
        }
      }
      5 => pace = 250 * rng.between(1, 6)
      6..=7 => {
        now += rng.below(if rng.chance(0.7) { 25 } else { pace })
        model.observe(edit tracker, now, reading)
      }
      else => {
        beats = if rng.chance(0.7) { 1 } else { rng.between(2, 12) }
        now += beats * pace + if rng.chance(0.7) { 0 } else { rng.between(-pace, pace) / 10 }
        model.observe(edit tracker, now, reading)
      }
    }

    if tracker.rhythm(now) is some(rhythm) { expect model.allows(rhythm.period) }
  }
}
