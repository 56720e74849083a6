// Locks on to the period and phase of a jittery repeating event, and predicts the next one through
// missed beats, stray pulses and gradual changes of pace.
//
// Events, restarts and expectations change a Tracker, and questions never do. Those take the time
// as an argument, so it needs no timer to notice a miss, and an event still counts if it's handed
// over a little after it happened.

pub module

part claims/observing, claims/terms

import ./core/grid { same_first_after }
import ./core/history { History }
import ./core/lock { Lock }
import ./core/numbering { first_unused, number_for }
import ./core/search { starting_fit }
import ./core/settings { Settings }
import ./core/spacing { Spacing, is_bounce, spacing_of }
import ./core/three_events { fit_of_three }
import ./core/trust { harmless_doubt }

pub type Time = settings.Time
pub type Ticks = settings.Ticks
pub type Reading = settings.Reading
pub type WindowPercent = settings.WindowPercent
pub type BadSettings = settings.BadSettings
pub type OutOfRange = settings.OutOfRange

// A lock is coasting from when a beat's window closes without an event until the next match.
pub type Status = searching | locked | coasting

// A beat that's predicted. It accepts an event from time - window to time + window.
pub data Beat { number: Int, time: Int, window: Int }

pub data Match {
  number: Int,
  error: Int,   // How many ticks late the event was. It's negative for an early one.
  missed: Int,  // How many numbers were skipped since the previous match.
}

// What became of an event.
pub type Outcome =
  | searching        // There's no lock yet.
  | acquired(Match)  // It ended the search, and is the first match of a new lock.
  | matched(Match)
  | stray  // It's outside the window, or its beat has an event already.

// What a lock has measured. The period and the jitter, a standard deviation, are in ticks.
pub data Rhythm {
  period: F64,
  jitter: F64,
  confidence: F64,  // From 0 to 1. An ordinary error moves the phase by 1 - confidence of itself.
}

pub data OutOfOrder { time: Time, latest: Time }

OutOfOrder is Shown {
  fn text(self) -> Text {
    "the event at {@time} is earlier than the one before it, at {@latest}"
  }
}

pub type Tracker { settings: Settings, history: History, lock: Lock?, latest_event: Time? }
  claim if @lock is some(current) {
    current.obeys(@settings) and @latest_event is some(latest) and current.latest_match <= latest
  }

  claim if @lock is some(lost) and lost.ending is :lapsed(time) {
    @latest_event is some(latest) and time <= latest and not lost.is_live(time, @settings)
  }

// Looks for a period from shortest to longest ticks. A lock survives max_misses misses in a row.
pub fn Tracker.new(
  shortest: Ticks,
  longest: Ticks,
  window_percent: WindowPercent = 15,
  max_misses: Size = 6,
) -> Tracker fails BadSettings {
  claim fails == (shortest > longest or shortest * window_percent < 100)
  claim if succeeds {
    result.limits() == Limits { shortest, longest, window_percent, max_misses }
      and result.latest_match() is none
      and result.expectation() is none
  }

  Tracker {
    settings: Settings.new(shortest, longest, window_percent, max_misses),
    history: History.new(),
    lock: none,
    latest_event: none,
  }
}

// Takes in an event. Events have to come in order of time, and one that doesn't changes nothing.
//
// It may come with a reading of your own counter of beats. If the event acquires a lock, its beat
// takes that as its number, unless that would go back on a number that's been used. Any other
// reading is ignored.
pub fn Tracker.observe(edit self, time: Time, reading: Reading? = none) -> Outcome
    fails OutOfOrder {
  claim fails == ((old @latest_event) is some(before) and time < before)
  claim if fails { identical(self, old self) }
  claim if succeeds { @latest_event == time }
  claim @limits() == (old self).limits() and @expectation() == (old self).expectation()

  // claims/observing.stet spells these out.
  claim if succeeds { outcome_fits_the_status(old self, self, time, result) }
  claim if succeeds { only_a_match_raises_the_number(old self, self, time, result) }
  claim if succeeds { coasted_numbers_stay_used(old self, self, time, result) }
  claim if succeeds { error_is_from_the_beat(old self, self, time, result) }
  claim if succeeds {
    close_match_keeps_an_untroubled_lock(old self, self, time, result)
  }

  claim if succeeds {
    close_match_keeps_a_lock_in_little_doubt(old self, self, time, result)
  }

  claim if succeeds {
    history_has_the_unmatched_pulses(old self, self, time, result)
  }

  claim if succeeds { third_event_locks(old self, time, result) }
  claim if succeeds { first_event_wakes(old self, self, time, reading, result) }
  claim if succeeds { new_lock_takes_its_reading(old self, time, reading, result) }

  if @latest_event is some(latest) and time < latest { fail OutOfOrder { time, latest } }
  spacing = @spacing_at(time)
  @latest_event = time
  if edit @lock is some(current) and current.is_live(time, @settings) {
    follow(edit current, edit @history, time, spacing, @settings)
  } else {
    @search(time, spacing, reading)
  }
}

fn Tracker.spacing_at(self, time: Time) -> Spacing {
  latest = @latest_event else return :starts_burst
  spacing_of(time - latest, @settings)
}

// Takes in an event that found this lock live.
inline fn follow(
  edit current: Lock,
  edit history: History,
  time: Time,
  spacing: Spacing,
  settings: Settings,
) -> Outcome {
  proved require current.obeys(settings) and not current.is_given_up()

  number = current.grid.beat_for(time) else {
    history.add_unmatched(time, spacing)
    return :stray
  }

  error = Int(time - current.grid.time_of(number))
  beats = number - current.grid.number
  follows_stray = history.unmatched > 0
  history.add_match(time, spacing, beats)
  current.accept(number, time, settings)
  current.judge(follows_stray, edit history, settings)
  :matched(Match { number, error, missed: beats - 1 })
}

// Takes in an event that found no live lock.
fn Tracker.search(edit self, time: Time, spacing: Spacing, reading: Reading?) -> Outcome {
  proved require @latest_event == time
  proved require if @lock is some(lost) { not lost.is_live(time, @settings) }

  if edit @lock is some(lost) { lost.stop_coasting(time) }
  @history.add_unmatched(time, spacing)
  if spacing != :bounce and @acquire(time, reading) is some(first) {
    :acquired(first)
  } else {
    :searching
  }
}

// Starts a new lock, if the event at this time wakes the old one or completes a rhythm.
fn Tracker.acquire(edit self, time: Time, reading: Reading?) -> Match? {
  proved require @latest_event == time

  if @lock is some(lost) and lost.is_too_soon(time) { return none }
  var acquired = try (@woken_lock(time) else @fitted_lock(time))
  if reading is some(given) and not @has_used(given, time) { acquired.renumber(given) }
  number = acquired.grid.number
  missed = if @lock is some(lost) { number - lost.grid.number - 1 } else { 0 }
  @lock = acquired
  @history.clear()
  Match { number, error: Int(time - acquired.grid.time_of(number)), missed }
}

// Whether a new lock that started on this number would go back on the old one's.
fn Tracker.has_used(self, number: Int, time: Time) -> Bool {
  @lock is some(lost) and number < first_unused(lost, time, @settings)
}

// While a period is expected, the first event after a lost lock's last match may wake it.
fn Tracker.woken_lock(self, time: Time) -> Lock? {
  if @settings.expected is none or @history.unmatched > 1 { return none }
  (try @lock).woken_by(time)
}

fn Tracker.fitted_lock(self, time: Time) -> Lock? {
  fit = try (starting_fit(@history, @settings) else fit_of_three(@history, @settings))
  number = @lock.map(lost => number_for(lost, fit, @history, time, @settings)) else fit.beats
  Lock.new(fit, time, number, @settings)
}

// Ends the lock and starts the search afresh, for when you know that the pace has jumped. The
// numbering carries on. The lock has coasted until the next event, or until now if that's earlier.
pub fn Tracker.restart(edit self, now: Time? = none) {
  claim every time: Time { @status(time) == :searching }
  claim @has_same_beats(old self) and @lost_by() == (old self).lost_by_after_ending(now)
  claim @latest_match() == (old self).latest_match() and @limits() == (old self).limits()
  claim @expectation() == (old self).expectation()

  @end_lock(now)
  @history.clear()
}

// Expects a period, give or take a tolerance, until that's replaced or withdrawn. Meanwhile that
// band stands in for the range. A lock whose period is outside it ends, and the numbering carries
// on as after a restart. No event is forgotten, so it's safe to repeat.
pub fn Tracker.expect_period(edit self, period: Ticks, tolerance: Ticks, now: Time? = none)
    fails OutOfRange {
  claim fails == (period < old @settings.shortest or period > old @settings.longest)
  claim if fails { identical(self, old self) } else { @expectation() == (period, tolerance) }
  claim @has_same_beats(old self) and @latest_match() == (old self).latest_match()
  claim @limits() == (old self).limits()
  claim identical((@history, @latest_event), old (@history, @latest_event))
  claim if succeeds and old @lock is some(held) and not held.is_near(period, tolerance) {
    @lost_by() == (old self).lost_by_after_ending(now)
      and every time: Time { @status(time) == :searching }
  } else {
    identical(@lock, old @lock)
  }

  told = @settings.expecting(period, tolerance)
  if @lock is some(latest) and not latest.is_in_band(told) { @end_lock(now) }
  @settings = told
}

// A lock can't have stopped coasting before an event that found it live.
fn Tracker.end_lock(edit self, now: Time?) {
  stopped = now.map(time => max(time, @latest_event else time))
  if edit @lock is some(current) { current.give_up(stopped) }
}

// Goes back to the whole range, with no period expected.
pub fn Tracker.withdraw_expectation(edit self) {
  claim @expectation() is none and @limits() == (old self).limits()
  claim identical(self, Tracker { ..old self, settings: @settings })

  @settings.expected = none
}

pub fn Tracker.status(self, now: Time) -> Status {
  // It coasts from when the first window after the latest match closes, until one too many have.
  claim result
    == if @lock is some(held) and not held.is_given_up() {
      if held.grid.has_closed(held.grid.number + @settings.max_misses + 1, now) {
        Status.searching
      } else if held.grid.has_closed(held.grid.number + 1, now) {
        :coasting
      } else {
        :locked
      }
    } else {
      :searching
    }

  current = @live_lock(now) else return :searching
  if current.grid.misses(now) == 0 { :locked } else { :coasting }
}

// The first beat that has no event yet and is more than lead ticks away, or none while searching.
// To act ahead of each beat, pass the time that you need as lead.
pub fn Tracker.next_beat(self, now: Time, lead: Ticks = 0) -> Beat? {
  claim (result is none) == (@status(now) == :searching)
  claim if result is some(beat) {
    beat.time > now + lead
      and @settings.shortest * @settings.window_percent / 100
        <= beat.window
        <= @settings.longest * @settings.window_percent / 100
  }

  // It's the first such beat, so none that could still be acted on is passed over.
  claim if result is some(beat) and @lock is some(held) {
    beat.number > held.grid.number
      and beat.time == held.grid.due(beat.number)
      and beat.window == held.grid.window()
      and (beat.number == held.grid.number + 1 or held.grid.due(beat.number - 1) <= now + lead)
  }

  // With no lead, it's at most one past the first beat whose window is still open.
  claim if lead == 0 and result is some(beat) and @lock is some(held) {
    held.grid.number < beat.number <= held.grid.first_open(now) + 1
  }

  grid = (try @live_lock(now)).grid
  number = grid.first_after(now + lead)
  Beat { number, time: Int(grid.time_of(number)), window: grid.window() }
}

// What has been measured, or none while searching.
pub fn Tracker.rhythm(self, now: Time) -> Rhythm? {
  claim (result is none) == (@status(now) == :searching)
  claim if result is some(measured) {
    F64(@settings.shortest) <= measured.period <= F64(@settings.longest)
  }

  claim if result is some(measured) and @expectation() is some((period, tolerance)) {
    F64(period - tolerance) <= measured.period <= F64(period + tolerance)
  }

  current = try @live_lock(now)
  Rhythm {
    period: current.period(),
    jitter: current.steering.jitter() * F64(current.grid.window()),
    confidence: current.steering.confidence(current.grid.misses(now) + 1),
  }
}

fn Tracker.live_lock(self, now: Time) -> Lock? {
  current = try @lock
  if current.is_live(now, @settings) { current } else { none }
}
