// What the caller chooses, and the units that it's measured in. Throughout the code, an interval is
// the ticks between two events, and a gap is the beats between two matches.

// A moment on the caller's clock, in whole ticks of any size. The range has room for Unix time in
// nanoseconds, and keeps the difference of two times within an Int.
pub type Time = Int where -4_000_000_000_000_000_000 <= it <= 4_000_000_000_000_000_000

// A length of time in ticks. The limit keeps a prediction this far past any Time within an Int.
pub type Ticks = Int where 0 <= it <= 1_000_000_000_000_000_000

// A value of the caller's own counter of beats. The limit leaves room in an Int to count on.
pub type Reading = Int where 0 <= it <= 1_000_000_000_000_000_000

// How far an event may be from its beat, on either side, as a percentage of the period. At the
// limit, half of all random events would already fall in a window.
pub type WindowPercent = Int where 1 <= it <= 25

pub data Expectation { period: Ticks, tolerance: Ticks }

// The periods that a lock may have, ends included.
pub data Band { shortest: Ticks, longest: Ticks }

pub data Settings {
  shortest: Ticks,
  longest: Ticks,
  window_percent: WindowPercent,
  max_misses: Size,
  expected: Expectation? = none,
}
  where 4 <= shortest <= longest
    and shortest * i128(window_percent) >= 100
    and (expected is none or expected is some(told) and shortest <= told.period <= longest)

pub type BadSettings = empty_range | ticks_too_coarse

BadSettings is Shown {
  fn text(self) -> Text {
    match self {
      :empty_range => "the shortest period is longer than the longest"
      :ticks_too_coarse => "the window is under one tick at the shortest period, so use finer ticks"
    }
  }
}

pub data OutOfRange { period: Ticks, shortest: Ticks, longest: Ticks }

OutOfRange is Shown {
  fn text(self) -> Text {
    "the expected period, {@period}, is outside the range of {@shortest} to {@longest}"
  }
}

pub fn Settings.new(
  shortest: Ticks,
  longest: Ticks,
  window_percent: WindowPercent,
  max_misses: Size,
) -> Settings fails BadSettings {
  claim fails == (shortest > longest or shortest * window_percent < 100)

  if shortest > longest { fail :empty_range }

  // With no window at all, rounding to whole ticks would be enough to miss beats.
  if shortest * i128(window_percent) < 100 { fail :ticks_too_coarse }
  Settings { shortest, longest, window_percent, max_misses }
}

// These settings with an expectation, in place of any earlier one.
pub fn Settings.expecting(self, period: Ticks, tolerance: Ticks) -> Settings fails OutOfRange {
  if not (@shortest <= period <= @longest) {
    fail OutOfRange { period, shortest: @shortest, longest: @longest }
  }

  Settings { ..self, expected: Expectation { period, tolerance } }
}

// The part of the range that's within the tolerance of the expected period, or else all of it.
pub fn Settings.band(self) -> Band {
  told = @expected else return Band { shortest: @shortest, longest: @longest }
  Band {
    shortest: max(told.period - told.tolerance, @shortest),
    longest: min(told.period + told.tolerance, @longest),
  }
}

pub fn Settings.nearest_plausible(self, period: F64) -> F64 {
  band = @band()
  period.clamp(F64(band.shortest), F64(band.longest))
}

pub fn Settings.window_for(self, period: F64) -> F64 { period * F64(@window_percent) / 100.0 }

// Whether the other period would be outside this one's window after a single beat.
pub fn Settings.differ(self, period: F64, other: F64) -> Bool {
  (other - period).abs() > @window_for(period)
}

// Whether an interval is this many periods, give or take half a window, and doesn't skip too many
// beats.
pub spec fn Settings.spans(self, interval: Int, beats: Int, period: Int) -> Bool {
  0 <= beats - 1 <= @max_misses
    and 2 * (interval - beats * period).abs() <= period * @window_percent / 100
}
