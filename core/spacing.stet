// Sorts an event by how soon it came after the one before. A switch that bounces gives a burst of
// events on each beat.

import ./settings { Settings }

pub type Spacing =
  | bounce  // It came so soon that the two are one pulse.
  | in_burst
  | starts_burst

pub fn spacing_of(interval: Int, settings: Settings) -> Spacing {
  claim (result == :bounce) == is_bounce(interval, settings)

  // Every bounce is in a burst, and that's the quicker test.
  if not is_in_burst(interval, settings) { return :starts_burst }
  if is_bounce(interval, settings) { :bounce } else { :in_burst }
}

pub fn is_bounce(interval: Int, settings: Settings) -> Bool {
  F64(interval) < settings.window_for(F64(settings.shortest)) / 2.0
}

// Whether events this far apart may belong to one burst.
pub fn is_in_burst(interval: Int, settings: Settings) -> Bool { interval <= settings.shortest / 3 }
