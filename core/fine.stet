// Fine units, which are small fractions of a tick. A lock's phase and period are kept in them, so
// that rounding doesn't add up over many beats.

import ./settings { Settings, Time }

pub const fine_bits = 20
pub const fine_per_tick = 1 << fine_bits

pub type FineTime = i128 where -(1 << 83) <= it <= 1 << 83
pub type FinePeriod = i128 where 4 * fine_per_tick <= it <= 1 << 80

// A long period in fine units isn't within an Int, so its whole ticks are converted separately.
pub fn to_fine(ticks: F64) -> i128 {
  if (ticks * F64(fine_per_tick) + 0.5).floor().to_int() is some(fine) { return fine }
  whole = ticks.floor().to_int() else panic("a period or a nudge is within an Int")
  fraction = ((ticks - ticks.floor()) * F64(fine_per_tick)).round().to_int(0, fine_per_tick)
  i128(whole) * fine_per_tick + (fraction else panic("a fraction is from 0 to 1"))
}

// Rounding never takes the result past a whole tick, so a period in a range stays in it.
pub fn from_fine(period: FinePeriod) -> F64 {
  claim every ticks: Int {
    if ticks * fine_per_tick <= period { F64(ticks) <= result }
  }

  claim every ticks: Int {
    if period <= ticks * fine_per_tick { result <= F64(ticks) }
  }

  whole = Int(period / fine_per_tick)
  fraction = F64(Int(period % fine_per_tick)) / F64(fine_per_tick)
  if fraction == 0.0 { F64(whole) } else { min(F64(whole) + fraction, F64(whole + 1)) }
}

// The same as F64(fine), but quicker for the usual length, which is within an Int.
pub fn to_float(fine: i128) -> F64 {
  if Int.of(fine) is some(small) { F64(small) } else { F64(fine) }
}

// An event may have come at any time in its tick, so it's taken to be in the middle.
pub fn middle_of(time: Time) -> i128 { i128(time) * fine_per_tick + fine_per_tick / 2 }

// A fraction of the window in fine units, up to the whole window either way.
pub fn part_of(window: Int, fraction: F64) -> i128 {
  claim result.abs() <= window.abs() * fine_per_tick

  whole = i128(window).abs() * fine_per_tick
  to_fine(fraction.clamp(-1.0, 1.0) * F64(window)).clamp(-whole, whole)
}

// The nearest period that's in the band.
pub fn plausible(period: i128, settings: Settings) -> FinePeriod {
  (shortest, longest) = fine_band(settings)
  max(shortest, min(period, longest))
}

// Whether the periods from least to most include one that's in the band.
pub fn overlaps_band(least: i128, most: i128, settings: Settings) -> Bool {
  (shortest, longest) = fine_band(settings)
  least <= longest and most >= shortest
}

fn fine_band(settings: Settings) -> (i128, i128) {
  band = settings.band()
  (i128(band.shortest) * fine_per_tick, i128(band.longest) * fine_per_tick)
}
