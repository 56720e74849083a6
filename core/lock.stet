// Follows one rhythm, from when it's found until it's lost.

import ./grid { FinePeriod, FineTime, Grid, fine_per_tick }
import ./search { Fit }
import ./settings { Settings, Time }
import ./steering { Steering }

pub type Lock { pub readonly grid: Grid, pub readonly steering: Steering }

// Starts from a fit whose newest event was at this time, and gives that event's beat this number.
pub fn Lock.new(fit: Fit, time: Time, number: Int, settings: Settings) -> Lock {
  grid = Grid {
    number,
    phase: i128(time) * fine_per_tick - to_fine(fit.error) + fine_per_tick / 2,
    period: plausible(to_fine(fit.period), settings),
    window_percent: settings.window_percent,
  }

  Lock { grid, steering: Steering.new(fit, settings.window_for(fit.period)) }
}

pub fn Lock.is_live(self, now: Time, settings: Settings) -> Bool {
  @grid.misses(now) <= settings.max_misses
}

// Gives a beat its event, which was this many ticks late, and nudges the grid toward the event.
pub fn Lock.accept(edit self, beat: Int, error: Int, settings: Settings) {
  beats = beat - @grid.number
  window = @grid.window()
  nudge = @steering.learn(F64(beats), F64(error) / F64(window))

  // Whatever the filter proposes, the beat ends up between its prediction and its event.
  fine_error = i128(error) * fine_per_tick
  shift = max(min(fine_error, 0), min(part_of(window, nudge.phase), max(fine_error, 0)))
  wanted = @grid.period + part_of(window, nudge.period)
  period = plausible(wanted, settings)
  if period != wanted { @steering.drop_trend() }
  @grid = Grid { ..@grid, number: beat, phase: @grid.phase + beats * @grid.period + shift, period }
}

// A fraction of the window in fine units, up to the whole window either way.
fn part_of(window: Int, fraction: F64) -> i128 {
  i128(window)
    * (fraction * F64(fine_per_tick)).round().to_int_clamped(-fine_per_tick, fine_per_tick)
}

fn plausible(period: i128, settings: Settings) -> FinePeriod {
  max(i128(settings.shortest) * fine_per_tick, min(period, i128(settings.longest) * fine_per_tick))
}

// The whole ticks are converted separately, since a long period in fine units isn't within an Int.
fn to_fine(ticks: F64) -> i128 {
  whole = ticks.floor().to_int() else panic("a fit's lengths are within an Int")
  fraction = ((ticks - ticks.floor()) * F64(fine_per_tick)).round().to_int(0, fine_per_tick)
  i128(whole) * fine_per_tick + (fraction else panic("a fraction is from 0 to 1"))
}
