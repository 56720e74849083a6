// Follows one rhythm, from when it's found until it's lost.

import ./fine { FinePeriod, fine_per_tick, from_fine, middle_of, part_of, plausible, to_fine }
import ./fitting { Fit }
import ./grid { Grid }
import ./history { History }
import ./search { shows_new_pace }
import ./settings { Settings, Time }
import ./steering { Steering }
import ./streak { Streak }

// Random events that fall in the window are half of it from their beats on average, and a rhythm
// that the search would accept is at most 0.4 of it. A lock is given up in between.
const strain_limit = 0.45
const strain_rate = 0.03

// After this many matches that each followed a miss, with no smooth run between them, strays put
// the period in doubt.
const gaps_before_doubt = 16

// Matching two beats running is a smooth run, unless most events are strays. Then it takes this
// many, since a wrong period can match a few beats running each time that the events drift past.
const run_among_strays = 6

// A beat whose event is on time earns credit, and any other beat costs some. Credit builds up if
// two beats in three are on time, with some to spare for bad luck. If only every other one is, as
// with a new pace at 2/3 of the period, it has run out by the time that the period is in doubt.
const credit_earned = 3
const credit_cost = 4
const full_credit = run_among_strays * credit_earned

// A lock is kept after it's lost, so that the next one can carry on its numbering.
pub type Lock {
  pub readonly grid: Grid,
  pub readonly steering: Steering,
  streak: Streak,
  pub readonly latest_match: Time,
  pub readonly is_given_up: Bool = false,
  strain: F64 = 0.0,  // The average size of the latest errors, as a fraction of the window.
  gaps: Int = 0,      // How many matches have followed a miss, up to gaps_before_doubt.
  run: Int = 1,       // How many beats running have been matched, up to run_among_strays.
  credit: Int = full_credit,
}
  // The grid stays within a third of a period of the latest match.
  claim 3 * (@latest_match - @grid.due(@grid.number)).abs() * fine_per_tick <= @grid.period
  claim @strain.abs() <= 2.0  // It's really from 0 to 1, and this leaves room for rounding.
  claim 0 <= @credit <= full_credit and @gaps >= 0

// Whether the period is in the caller's range, and the window is as they asked. Only a lock that's
// been given up may be outside their band.
pub spec fn Lock.obeys(self, settings: Settings) -> Bool {
  settings.shortest * fine_per_tick <= @grid.period <= settings.longest * fine_per_tick
    and @grid.window_percent == settings.window_percent
    and if settings.expected is some(told) { @is_given_up or @is_near(told.period, told.tolerance) }
}

// Whether its period is within a tolerance of this one.
pub spec fn Lock.is_near(self, period: Int, tolerance: Int) -> Bool {
  (period - tolerance) * fine_per_tick <= @grid.period <= (period + tolerance) * fine_per_tick
}

// The same lock, with its latest match as beat 0.
pub spec fn Lock.unnumbered(self) -> Lock { Lock { ..self, grid: Grid { ..@grid, number: 0 } } }

// Whether it hasn't been given up, and its errors have lately been smaller than noise's.
pub spec fn Lock.is_calm(self) -> Bool { not @is_given_up and @strain <= strain_limit }

// How near strays are to ending the lock. A missed beat adds at most 6 to this, and one that's on
// time takes 3 off, so it doesn't build up at two beats in three.
pub spec fn Lock.doubt(self) -> Int { full_credit - @credit + 2 * @gaps }

// Starts from a fit whose newest event was at this time, and gives that event's beat this number.
pub fn Lock.new(fit: Fit, time: Time, number: Int, settings: Settings) -> Lock {
  claim result.grid.number == number and result.latest_match == time
  claim result.obeys(settings) and result.is_calm() and result.doubt() == 0
  claim (time - result.grid.due(number)).abs() <= result.grid.window()

  // A float can't hold every long period, so this is measured from any expected one.
  base = settings.expected?.period else 0
  period = plausible(i128(base) * fine_per_tick + to_fine(fit.period - F64(base)), settings)
  on_event = Grid {
    number,
    phase: middle_of(time),
    period,
    window_percent: settings.window_percent,
  }

  shift = part_of(on_event.window(), -fit.error / F64(on_event.window()))
  grid = Grid { ..on_event, phase: on_event.phase + shift }
  steering = Steering.new(fit, settings.window_for(fit.period))
  Lock { grid, steering, streak: Streak.of_fit(fit, time, settings), latest_match: time }
}

// A new lock with this one's period and numbers, if an event is in one of its windows and it wasn't
// given up. The beat moves to the event.
pub fn Lock.woken_by(self, time: Time) -> Lock? {
  if @is_given_up { return none }
  number = try @grid.beat_for(time)
  Lock {
    grid: Grid { ..@grid, number, phase: middle_of(time) },
    steering: @steering.woken(),
    streak: Streak.new(time),
    latest_match: time,
  }
}

pub fn Lock.is_live(self, now: Time, settings: Settings) -> Bool {
  not @is_given_up and @grid.misses(now) <= settings.max_misses
}

pub fn Lock.is_in_band(self, settings: Settings) -> Bool {
  plausible(@grid.period, settings) == @grid.period
}

pub fn Lock.give_up(edit self) { @is_given_up = true }

// Gives the latest match this number. Every beat stays where it is.
pub fn Lock.renumber(edit self, number: Int) { @grid.number = number }

// Whether an event is so soon after the latest match that it may belong to the same beat.
pub fn Lock.is_too_soon(self, time: Time) -> Bool {
  i128(time - @latest_match) * fine_per_tick < @grid.period / 2
}

// The lowest number that the next lock may start on, if this one was over by `lost_by`. Those below
// it were matched, or were missed while coasting.
pub fn Lock.first_unused(self, lost_by: Time, settings: Settings) -> Int {
  @grid.number + 1 + min(@grid.misses(lost_by), settings.max_misses)
}

// The number that the next lock gives to its first event, if this one was over by `lost_by`. It's
// never less than the last that was predicted while coasting, even if the pace has slowed.
pub fn Lock.number_for(
  self,
  fit: Fit,
  history: History,
  time: Time,
  lost_by: Time,
  settings: Settings,
) -> Int {
  coasted = @first_unused(lost_by, settings)

  // The gap before the fit began is counted at this lock's pace, and the rest at the fit's.
  counted = @beat_at(fit.start, history) + fit.beats
  if fit.start >= @latest_match { return max(counted, coasted) }

  // A slower fit has fewer beats than this lock has already numbered, but those since still count.
  since = (F64(time - @latest_match) / fit.period).round().to_int()
    else panic("there are fewer beats than ticks")
  max(max(counted, @grid.number + since), coasted)
}

// The beat that's nearest a time. An earlier one is counted back from the match that followed it,
// since the period may have drifted after that.
fn Lock.beat_at(self, time: Time, history: History) -> Int {
  (matched_at, beats_ago) = history.first_match_from(time) else return @grid.nearest(time)
  @grid.nearest(@latest_match - (matched_at - time)) - beats_ago
}

// Gives a beat its event, and nudges the grid toward that.
pub fn Lock.accept(edit self, beat: Int, time: Time, settings: Settings) {
  proved require @obeys(settings) and not @is_given_up and @grid.accepts(beat, time)
  claim @grid.number == beat and @latest_match == time and @obeys(settings)
  claim 3 * (time - old @latest_match) >= settings.shortest
  claim min(time, (old @grid).due(beat)) <= @grid.due(beat) <= max(time, (old @grid).due(beat))
  claim if (old self).is_calm() and (old @grid).is_close(time - (old @grid).due(beat)) {
    @is_calm()
  }

  // Full credit is a smooth run, after which the gaps are forgotten and no doubt is left.
  claim if (old @grid).is_close((time - (old @grid).due(beat)).abs() + 1) {
    @doubt() <= max((old self).doubt() + 6 * (beat - (old @grid).number - 1) - 3, 0)
      or @credit == full_credit
  }

  // The steering needs the error before it's rounded, since a tick may be the whole window.
  beats = beat - @grid.number
  predicted = @grid.phase + beats * @grid.period
  fine_error = middle_of(time) - predicted
  window = @grid.window()
  fraction = F64(fine_error) / F64(fine_per_tick) / F64(window)
  @streak.add(beats, time, settings)
  nudge = @steering.learn(beats, fraction, @streak.leeway(@grid, fraction))
  @strain = strain_after(@strain, Int(time - @grid.time_of(beat)), window, fraction)
  @run = if beats == 1 { min(@run + 1, run_among_strays) } else { 1 }
  if beats > 1 { @gaps = min(@gaps + 1, gaps_before_doubt) }
  @credit = credit_after(@credit, beats - 1, is_on_time(fine_error, @grid.period))

  // Whatever the filter proposes, the beat ends up between its prediction and its event.
  shift = max(min(fine_error, 0), min(part_of(window, nudge.phase), max(fine_error, 0)))
  wanted = @grid.period + part_of(window, nudge.period)
  period = plausible(wanted, settings)
  if period != wanted { @steering.drop_trend() }
  @grid = Grid { ..@grid, number: beat, phase: predicted + shift, period }
  @latest_match = time
}

// Whether the latest matches show that the period is right.
pub fn Lock.runs_smoothly(self, history: History) -> Bool {
  @credit == full_credit
    or @run == run_among_strays
    or (@run >= 2 and not history.is_mostly_strays())
}

pub fn Lock.forget_gaps(edit self) { @gaps = 0 }

// Whether the matches are only a coincidence, though there's never a long enough run of misses to
// say so. Either events fill every window, or the pace has jumped to one that shares some beats.
pub fn Lock.is_mistaken(self, follows_stray: Bool, history: History, settings: Settings) -> Bool {
  if @strain > strain_limit { return true }

  // Gaps are missed beats, whatever other period would fit them. Only strays can show a new pace.
  if @gaps < gaps_before_doubt or not follows_stray { return false }

  // Strays are offbeats if there's more credit than the latest match alone could have earned.
  if @credit > credit_earned { return false }
  shows_new_pace(history, @period(), settings)
}

// The period in ticks.
pub fn Lock.period(self) -> F64 { from_fine(@grid.period) }

// The strain after one more match, whose error is given both in whole ticks and as an exact
// fraction of the window. The smaller counts, so that rounding alone never ends a lock.
fn strain_after(strain: F64, error: Int, window: Int, fraction: F64) -> F64 {
  proved require strain.abs() <= 2.0 and window >= 1 and error.abs() <= window
  claim result.abs() <= 2.0
  claim if strain <= strain_limit and 5 * error.abs() <= 2 * window { result <= strain_limit }

  rounded = (F64(error) / F64(window)).abs()
  size = if fraction.abs() < rounded { fraction.abs() } else { rounded }
  strain + strain_rate * (size - strain)
}

// Whether a match is less than a tenth of the period from its beat. Being in the window isn't
// enough, since another pace can put an event in three wide windows out of four.
fn is_on_time(fine_error: i128, period: FinePeriod) -> Bool { 10 * fine_error.abs() < period }

// The credit after some misses and then a match.
fn credit_after(credit: Int, missed: Int, was_on_time: Bool) -> Int {
  left = Int(max(credit - credit_cost * i128(missed), 0))
  if was_on_time { min(left + credit_earned, full_credit) } else { max(left - credit_cost, 0) }
}
