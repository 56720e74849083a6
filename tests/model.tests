// A slow model of what an expectation and a reading do, in a range of 250 to 1,500 with the default
// window. It's written from the rules, and is kept apart from the code so that one slip can't
// change both.

import phaselock { Match, Outcome, Reading, Time, Tracker, latest_lock, span_by_search }
import random
import ../core/lock { Lock }

type Model {
  max_misses: Int,
  latest: Int? = none,       // The time of the latest event.
  told: (Int, Int)? = none,  // The period and the tolerance.
  row: List<Int> = [],       // The events since the latest match or restart, bounces aside.
  sleeper: Lock? = none,     // The latest lock, unless anything but misses has ended it.
  matched: Int? = none,      // The number of the latest match.
  used: Int? = none,         // The highest number that was matched, or missed while coasting.
  coaster: Lock? = none,     // The latest lock, until an event finds it over or ends it.
  ended_at: Int? = none,     // The time that was given by a call that ended it.
}

// A call ends the latest lock, unless something other than misses has already.
fn Model.end_lock(edit self, now: Int?) {
  if @sleeper is not none { @ended_at = now }
  @sleeper = none
}

fn Model.allows(self, period: F64) -> Bool {
  (expected, tolerance) = @told else return true
  (period - F64(expected)).abs() <= F64(tolerance)
}

// The number with which the newest event wakes the lock.
fn Model.waking_number(self) -> Int? {
  [time] = @row else return none
  if @told is none { return none }
  grid = (try @sleeper).grid
  var beat = grid.number + 1
  while grid.time_of(beat) + grid.window() < time { beat += 1 }
  if grid.time_of(beat) - grid.window() <= time { beat } else { none }
}

// How many beats the latest three events span, if they're enough.
fn Model.span_of_three(self) -> Int? {
  [.., first, second, third] = @row else return none
  (try @periods_in(second - first)) + try @periods_in(third - second)
}

fn Model.periods_in(self, gap: Int) -> Int? {
  (period, _) = try @told
  for beats in 1..=@max_misses + 1 {
    if F64(gap - beats * period).abs() <= F64(period * 15) / 100.0 / 2.0 { return beats }
  }

  none
}

// Uses up the number of each beat that the lock has coasted through by this time.
fn Model.coast(edit self, time: Int) {
  grid = (@coaster else return).grid
  until = min(time, @ended_at else time)
  for beat in grid.number + 1..=grid.number + @max_misses {
    if grid.time_of(beat) + grid.window() < until { @used = max(@used else beat, beat) }
  }
}

// What an event's outcome is with a reading, given what it would be without.
fn Model.with_reading(self, outcome: Outcome, reading: Reading?) -> Outcome {
  :acquired(found) = outcome else return outcome
  number = reading else return outcome
  if @used is some(used) and number <= used { return outcome }
  :acquired(Match { ..found, number, missed: @matched.map(last => number - last - 1) else 0 })
}

// Hands over an event, and checks its outcome. The ordinary search is asked, and not modeled.
fn Model.observe(edit self, edit tracker: Tracker, time: Int, reading: Reading?) {
  is_pulse = not (@latest is some(before) and time - before <= 18)
  may_lock = is_pulse and tracker.status(time) == :searching
  is_first = latest_lock(tracker) is none
  starts_burst = not (@latest is some(before) and time - before <= 83)
  searched = span_by_search(tracker, time, starts_burst)
  is_early =
    latest_lock(tracker) is some(lost) and F64(time - lost.latest_match) < lost.period() / 2.0
  if is_pulse { @row.push(time) }
  @latest = time

  @coast(time)
  if tracker.status(time) == :searching { @coaster = none }

  var unread = copy tracker
  outcome = unread.observe(time)
  answer = tracker.observe(time, reading)
  expect answer == @with_reading(outcome, reading)

  span = searched else @span_of_three()
  if may_lock and @waking_number() is some(number) and @sleeper is some(lost) {
    expect outcome == :acquired(Match { number, error: 0, missed: number - lost.grid.number - 1 })
    expect tracker.rhythm(time)?.period == lost.period()
  } else if may_lock and not is_early and span is some(beats) {
    expect outcome is :acquired(found) and (found.number == beats or not is_first)
  } else {
    expect outcome is not :acquired(_)
  }

  if answer is :acquired(found) | :matched(found) {
    @row.clear()
    @sleeper = if tracker.status(time) == :searching { none } else { latest_lock(tracker) }
    @coaster = @sleeper
    @ended_at = none
    @matched = found.number
    @used = found.number
  }
}

test "any mix of events, readings, tellings and restarts agrees with the model" (seed: u64) {
  var rng = random.new(seed), now = 0, pace = 500
  var model = Model { max_misses: rng.below(8) }
  var tracker = Tracker.new(250, 1500, max_misses: model.max_misses)
  for _ in 0..400 {
    near_count = max((model.matched else 0) + rng.between(-3, 20), 0)
    reading = if rng.chance(0.5) { Reading.of(near_count) } else { none }
    called_at = if rng.chance(0.7) { Time.of(now + rng.between(-2000, 4000)) } else { none }
    match rng.below(30) {
      0 => {
        tracker.restart(called_at)
        model.end_lock(called_at)
        model.row.clear()
      }
      1 => {
        tracker.withdraw_expectation()
        model.told = none
      }
      2..=4 => {
        (period, tolerance) = (pace + rng.between(-5, 5), [0, 10, 25, 2000][rng.below(4)])
        tracker.expect_period(period, tolerance, called_at) catch _ { continue }
        model.told = (period, tolerance)
        if model.sleeper is some(lost) and not model.allows(lost.period()) {
          model.end_lock(called_at)
        }
      }
      5 => pace = 250 * rng.between(1, 6)
      6..=7 => {
        now += rng.below(if rng.chance(0.7) { 25 } else { pace })
        model.observe(edit tracker, now, reading)
      }
      else => {
        beats = if rng.chance(0.7) { 1 } else { rng.between(2, 12) }
        now += beats * pace + if rng.chance(0.7) { 0 } else { rng.between(-pace, pace) / 10 }
        model.observe(edit tracker, now, reading)
      }
    }

    if tracker.rhythm(now) is some(rhythm) { expect model.allows(rhythm.period) }
  }
}
