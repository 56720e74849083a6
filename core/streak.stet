// Follows a run of matches that are exact, so that only rounding keeps them from being evenly
// spaced.
//
// Rounding isn't like jitter. It can drift one way for hundreds of beats and then jump by a tick,
// which the steering takes for a change of pace if the window is only a tick or two. But exact
// events put tight bounds on the period and the phase, so the steering is kept within those.
//
// The bounds also outlast one match that doesn't fit them, once beats are being skipped. If that
// was a stray, its pull on the period would add up over the next gap, and lose the beat after it.

import ./filter { Nudge }
import ./fine { fine_per_tick, overlaps_band, to_float }
import ./fitting { Fit }
import ./grid { Grid }
import ./settings { Settings, Time }
import ./steering { Leeway }

// How many events a streak needs before it counts. A lock's first needs as many as the search does.
// Slight jitter or a slow sway can look exact for longer, so each that ends doubles it, up to a
// limit.
const first_needed = 6
const most_needed = 30

// How far a match that doesn't fit may move its beat, as a fraction of the window. The next event
// is then well inside its window, whether that match was a stray or the phase has really moved.
const slip_limit = 0.5

pub type Streak {
  start: Time,
  beats: Int = 0,  // From the start to the latest match.
  events: Int = 1,
  needed: Int = first_needed,
  has_slipped: Bool = false,  // Whether the latest match was left out.

  // The periods between these, in fine units, put every event within a tick of where the first
  // says.
  shortest: i128 = 0,
  longest: i128 = i128.max_value(),
}

pub fn Streak.new(start: Time) -> Streak { Streak { start } }

// Starts with the events of a fit whose newest was at this time, unless they have jitter.
pub fn Streak.of_fit(fit: Fit, time: Time, settings: Settings) -> Streak {
  if fit.jitter >= 1.0 { return Streak.new(time) }
  events = fit.line.count.to_int() else panic("a count is an Int")
  var streak = Streak { start: fit.start, events: events - 1 }
  streak.add(fit.beats, time, settings)
  streak
}

// Takes in a match this many beats after the previous one. If no plausible period fits it too, it's
// left out or starts a new streak.
pub fn Streak.add(edit self, gap: Int, time: Time, settings: Settings) {
  @beats += gap
  span = i128(time - @start) * fine_per_tick
  shortest = max(@shortest, (span - fine_per_tick) / @beats)
  longest = min(@longest, (span + fine_per_tick + @beats - 1) / @beats)

  // This match isn't among the events yet, so there are as many beats unless one was skipped.
  has_skipped = @beats > @events
  if shortest < longest and overlaps_band(shortest, longest, settings) {
    self = Streak { ..self, events: @events + 1, has_slipped: false, shortest, longest }
  } else if @events >= @needed and has_skipped and not @has_slipped {
    @has_slipped = true
  } else {
    self = Streak { start: time, needed: min(2 * @needed, most_needed) }
  }
}

// How a grid may be nudged for the latest match, whose error is this fraction of the window. The
// beat has to end up in its event's tick, unless that event was left out. The period may always
// stay as it is, since bounds that hold by luck would drag it away.
pub fn Streak.leeway(self, grid: Grid, error: F64) -> Leeway? {
  if @events < @needed { return none }
  tick = 1.0 / F64(grid.window())
  unit = tick / F64(fine_per_tick)
  (middle, reach) = if @has_slipped { (0.0, slip_limit) } else { (error, tick / 2.0) }
  Leeway {
    least: Nudge {
      phase: middle - reach,
      period: to_float(min(@shortest - grid.period, 0)) * unit,
    },
    most: Nudge { phase: middle + reach, period: to_float(max(@longest - grid.period, 0)) * unit },
  }
}
