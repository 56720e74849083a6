// Follows one rhythm, from when it's found until it's lost.

import ./grid { FinePeriod, FineTime, Grid, fine_per_tick }
import ./search { Fit }
import ./settings { Settings, Time }

pub type Lock { pub readonly grid: Grid }

// Starts from a fit whose newest event was at this time, and gives that event's beat this number.
pub fn Lock.new(fit: Fit, time: Time, number: Int, settings: Settings) -> Lock {
  grid = Grid {
    number,
    phase: i128(time) * fine_per_tick - to_fine(fit.error) + fine_per_tick / 2,
    period: plausible(to_fine(fit.period), settings),
    window_percent: settings.window_percent,
  }

  Lock { grid }
}

pub fn Lock.is_live(self, now: Time, settings: Settings) -> Bool {
  @grid.misses(now) <= settings.max_misses
}

// Gives a beat its event.
pub fn Lock.accept(edit self, beat: Int) {
  @grid.phase += (beat - @grid.number) * @grid.period
  @grid.number = beat
}

fn plausible(period: i128, settings: Settings) -> FinePeriod {
  max(i128(settings.shortest) * fine_per_tick, min(period, i128(settings.longest) * fine_per_tick))
}

// The whole ticks are converted separately, since a long period in fine units isn't within an Int.
fn to_fine(ticks: F64) -> i128 {
  whole = ticks.floor().to_int() else panic("a fit's lengths are within an Int")
  fraction = ((ticks - ticks.floor()) * F64(fine_per_tick)).round().to_int(0, fine_per_tick)
  i128(whole) * fine_per_tick + (fraction else panic("a fraction is from 0 to 1"))
}
