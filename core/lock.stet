// Follows one rhythm, from when it's found until it's lost.

import ./ending { Ending }
import ./fine { fine_per_tick, from_fine, middle_of, part_of, plausible, to_fine }
import ./fitting { Fit }
import ./grid { Grid, Timing }
import ./history { History }
import ./settings { Settings, Time }
import ./steering { Steering }
import ./streak { Streak }
import ./trust { Trust }

// A lock is kept after it's lost, so that the next one can carry on its numbering.
pub type Lock {
  pub readonly grid: Grid,
  pub readonly steering: Steering,
  streak: Streak,
  trust: Trust = Trust.new(),
  pub readonly latest_match: Time,
  pub readonly ending: Ending = :open,
}
  // The grid stays within a third of a period of the latest match.
  claim 3 * (@latest_match - @grid.due(@grid.number)).abs() * fine_per_tick <= @grid.period

// Whether the period is in the caller's range, and the window is as they asked. Only a lock that's
// been given up may be outside their band.
pub spec fn Lock.obeys(self, settings: Settings) -> Bool {
  settings.shortest * fine_per_tick <= @grid.period <= settings.longest * fine_per_tick
    and @grid.window_percent == settings.window_percent
    and if settings.expected is some(told) {
      @is_given_up() or @is_near(told.period, told.tolerance)
    }
}

// Whether its period is within a tolerance of this one.
pub spec fn Lock.is_near(self, period: Int, tolerance: Int) -> Bool {
  (period - tolerance) * fine_per_tick <= @grid.period <= (period + tolerance) * fine_per_tick
}

// The same lock, with its latest match as beat 0.
pub spec fn Lock.unnumbered(self) -> Lock { Lock { ..self, grid: Grid { ..@grid, number: 0 } } }

// The same lock, with no record of when it stopped coasting.
pub spec fn Lock.undated(self) -> Lock {
  Lock { ..self, ending: if @ending is :given_up(_) { :given_up(none) } else { :open } }
}

// Whether it hasn't been given up, and its errors have lately been smaller than noise's.
pub spec fn Lock.is_calm(self) -> Bool { not @is_given_up() and @trust.is_calm() }

pub spec fn Lock.doubt(self) -> Int { @trust.doubt() }

// Starts from a fit whose newest event was at this time, and gives that event's beat this number.
pub fn Lock.new(fit: Fit, time: Time, number: Int, settings: Settings) -> Lock {
  claim result.grid.number == number and result.latest_match == time
  claim result.obeys(settings) and result.is_calm() and result.doubt() == 0
  claim (time - result.grid.due(number)).abs() <= result.grid.window()

  // A float can't hold every long period, so this is measured from any expected one.
  base = settings.expected?.period else 0
  period = plausible(i128(base) * fine_per_tick + to_fine(fit.period - F64(base)), settings)
  on_event = Grid {
    number,
    phase: middle_of(time),
    period,
    window_percent: settings.window_percent,
  }

  shift = part_of(on_event.window(), -fit.error / F64(on_event.window()))
  grid = Grid { ..on_event, phase: on_event.phase + shift }
  steering = Steering.new(fit, settings.window_for(fit.period))
  Lock { grid, steering, streak: Streak.of_fit(fit, time, settings), latest_match: time }
}

// A new lock with this one's period and numbers, if an event is in one of its windows and it wasn't
// given up. The beat moves to the event.
pub fn Lock.woken_by(self, time: Time) -> Lock? {
  if @is_given_up() { return none }
  number = try @grid.beat_for(time)
  Lock {
    grid: Grid { ..@grid, number, phase: middle_of(time) },
    steering: @steering.woken(),
    streak: Streak.new(time),
    latest_match: time,
  }
}

pub fn Lock.is_live(self, now: Time, settings: Settings) -> Bool {
  not @is_given_up() and @grid.misses(now) <= settings.max_misses
}

pub fn Lock.is_in_band(self, settings: Settings) -> Bool {
  plausible(@grid.period, settings) == @grid.period
}

pub fn Lock.is_given_up(self) -> Bool { @ending is :given_up(_) }

pub fn Lock.give_up(edit self, now: Time?) { @ending = @ending.after_giving_up(now) }

// For an event that finds the lock over.
pub fn Lock.stop_coasting(edit self, event: Time) { @ending = @ending.after_event(event) }

// Gives the latest match this number. Every beat stays where it is.
pub fn Lock.renumber(edit self, number: Int) { @grid.number = number }

// Whether an event is so soon after the latest match that it may belong to the same beat.
pub fn Lock.is_too_soon(self, time: Time) -> Bool {
  i128(time - @latest_match) * fine_per_tick < @grid.period / 2
}

// Gives a beat its event, and nudges the grid toward that.
pub fn Lock.accept(edit self, beat: Int, time: Time, settings: Settings) {
  proved require @obeys(settings) and not @is_given_up() and @grid.accepts(beat, time)
  claim @grid.number == beat and @latest_match == time and @obeys(settings)
  claim 3 * (time - old @latest_match) >= settings.shortest
  claim min(time, (old @grid).due(beat)) <= @grid.due(beat) <= max(time, (old @grid).due(beat))
  claim if (old self).is_calm() and (old @grid).is_close(time - (old @grid).due(beat)) {
    @is_calm()
  }

  // Full credit is a smooth run, after which the gaps are forgotten and no doubt is left.
  claim if (old @grid).is_close((time - (old @grid).due(beat)).abs() + 1) {
    @doubt() <= max((old self).doubt() + 6 * (beat - (old @grid).number - 1) - 3, 0)
      or @trust.has_full_credit()
  }

  timing = @grid.timing_of(beat, time)
  @trust.add_match(timing, @grid.period)

  // The steering needs the error before it's rounded, since a tick may be the whole window.
  Timing { beats, window, fine_error, fraction, .. } = timing
  @streak.add(beats, time, settings)
  nudge = @steering.learn(beats, fraction, @streak.leeway(@grid, fraction))

  // Whatever the filter proposes, the beat ends up between its prediction and its event.
  predicted = middle_of(time) - fine_error
  shift = max(min(fine_error, 0), min(part_of(window, nudge.phase), max(fine_error, 0)))
  wanted = @grid.period + part_of(window, nudge.period)
  period = plausible(wanted, settings)
  if period != wanted { @steering.drop_trend() }
  @grid = Grid { ..@grid, number: beat, phase: predicted + shift, period }
  @latest_match = time
}

// Gives up if the latest match, which the history has to have already, shows the lock to be
// mistaken.
pub fn Lock.judge(edit self, follows_stray: Bool, edit history: History, settings: Settings) {
  // If the lock is lost, the search only needs what has happened since it last ran smoothly.
  if @trust.runs_smoothly(history) {
    @trust.forget_gaps()
    history.clear()
  }

  if @trust.is_lost(@grid.period, follows_stray, history, settings) { @give_up(@latest_match) }
}

// The period in ticks.
pub fn Lock.period(self) -> F64 { from_fine(@grid.period) }
