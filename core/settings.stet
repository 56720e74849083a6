// What the caller chooses, and the units that it's measured in.

// A reading of the caller's clock, in whole ticks of any size. The range has room for Unix time in
// nanoseconds, and keeps the difference of two times within an Int.
pub type Time = Int where -4_000_000_000_000_000_000 <= it <= 4_000_000_000_000_000_000

// A length of time in ticks. The limit keeps a prediction this far past any Time within an Int.
pub type Ticks = Int where 0 <= it <= 1_000_000_000_000_000_000

// How far an event may be from its beat, on either side, as a percentage of the period. At the
// limit, half of all random events would already fall in a window.
pub type WindowPercent = Int where 1 <= it <= 25

pub data Settings {
  shortest: Ticks,
  longest: Ticks,
  window_percent: WindowPercent,
  max_misses: Size,
} where 4 <= shortest <= longest and shortest * i128(window_percent) >= 100

pub type BadSettings = empty_range | ticks_too_coarse

BadSettings is Shown {
  fn text(self) -> Text {
    match self {
      :empty_range => "the shortest period is longer than the longest"
      :ticks_too_coarse => "the window is under one tick at the shortest period, so use finer ticks"
    }
  }
}

pub fn Settings.new(
  shortest: Ticks,
  longest: Ticks,
  window_percent: WindowPercent,
  max_misses: Size,
) -> Settings fails BadSettings {
  claim fails == (shortest > longest or shortest * window_percent < 100)

  if shortest > longest { fail :empty_range }

  // With no window at all, rounding to whole ticks would be enough to miss beats.
  if shortest * i128(window_percent) < 100 { fail :ticks_too_coarse }
  Settings { shortest, longest, window_percent, max_misses }
}

pub fn Settings.nearest_plausible(self, period: F64) -> F64 {
  period.clamp(F64(@shortest), F64(@longest))
}

pub fn Settings.window_for(self, period: F64) -> F64 { period * F64(@window_percent) / 100.0 }

// Whether the other period would be outside this one's window after a single beat.
pub fn Settings.differ(self, period: F64, other: F64) -> Bool {
  (other - period).abs() > @window_for(period)
}
