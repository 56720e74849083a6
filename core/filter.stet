// Estimates where the beats really are, from the timing errors.
//
// This is a Kalman filter on the phase, the period and the trend, which is how much the period
// grows in a beat. Each match makes it surer, and so gentler. Missed beats make it less sure, and
// so do errors that keep falling on one side. All lengths here are fractions of the window.

import ./fitting { Fit }

// What a filter takes the pace to be like. The wander is how much the trend may change in a beat,
// as a variance in units of the jitter's, and sets how gentle the nudges become. The persistence is
// how much of the trend is left after each match, since a sway's trend soon turns round.
pub table Pace | wander: F64  | persistence: F64 {
  steady       | 0.000_000_01 | 1.0
  swaying      | 0.01         | 0.85
}

// How large the trend may be in a new lock, as a variance in units of the jitter's.
const first_trend = 0.001

// How much of the latest error goes into each running average.
const bias_rate = 0.3
const jitter_rate = 0.05

// These are in standard deviations of the jitter. Jitter alone seldom reaches either. Lowering
// the first follows a change of pace sooner, but lets strays in the window pull the lock away.
const bias_limit = 1.2
const outlier_limit = 2.0

// About how many beats it takes for a change of pace to show as a bias.
const onset_beats = 8.0

// Those limits take the jitter to be at least this much. Otherwise, after a perfectly steady
// stretch, the start of a change of pace would be dismissed as outliers.
pub const least_jitter = 0.0625

// A longer gap between matches counts as this many beats, since a larger covariance would lose the
// filter's small terms to rounding.
pub const longest_gap = 10_000

// A trend counts for at most this many beats of a gap, and what it does to the period is spread
// over the whole gap. Otherwise its variance grows so fast that jitter is taken for a change of
// pace. Lowering this makes sparse events steer more gently, but follows their sways less well.
const longest_trend = 16.0

pub data Nudge { phase: F64, period: F64 }

// How unsure it is of the phase, the period and the trend, in units of the jitter's variance.
type Covariance = [[F64; 3]; 3]

pub type Filter {
  pace: Pace,
  pub readonly nudge: Nudge = Nudge { phase: 0.0, period: 0.0 },  // From the grid to the estimate.
  covariance: Covariance,
  trend: F64 = 0.0,
  bias: F64 = 0.0,  // The average of the latest errors.
  pub readonly jitter: F64,
}

// Starts out as sure as the fit is.
pub fn Filter.new(pace: Pace, fit: Fit, window: F64) -> Filter {
  line = fit.line
  period = 1.0 / line.sum_xx
  both = line.mean_x * period
  phase = 1.0 / line.count + line.mean_x * both
  covariance = [[phase, both, 0.0], [both, period, 0.0], [0.0, 0.0, first_trend]]
  Filter { pace, covariance, jitter: fit.jitter / window }
}

// Starts again after a silence, with the phase resting on one event. The pace held through the
// silence, so there's no trend, and the period is as sure as it was. Trusting it less would let the
// jitter of each short burst spoil it for the next silence.
pub fn Filter.woken(self) -> Filter {
  covariance = [[1.0, 0.0, 0.0], [0.0, @covariance[1][1], 0.0], [0.0, 0.0, 0.0]]
  Filter { pace: @pace, covariance, jitter: @jitter }
}

// From 0 to 1, how far the prediction this many beats after the latest match would be trusted over
// an event.
pub fn Filter.confidence(self, gap: Int) -> F64 { 1.0 / (1.0 + @aged(Gap.new(gap))[0][0]) }

// Learns from a match this many beats after the previous one, whose error is measured from the
// grid. Returns how far the event was from this filter's own prediction.
pub fn Filter.learn(edit self, beats: Int, error: F64) -> F64 {
  gap = Gap.new(beats)
  var covariance = @aged(gap)
  jitter = max(@jitter, least_jitter)

  // The grid coasts at a constant period, so the estimate accounts for this much of the error.
  [expected, expected_period, _] = gap.advance([@nudge.phase, @nudge.period, @trend])
  surprise = error - expected

  // A stray can land inside the window, so an error that's unlike the latest ones counts for less.
  deviation = surprise / (1.0 + covariance[0][0]).sqrt() - @bias
  usual = outlier_limit * jitter
  is_outlier = deviation.abs() > usual
  noise = if is_outlier { deviation.abs() / usual } else { 1.0 }
  @note_deviation(if is_outlier { deviation / noise } else { deviation })

  // A bias means that the pace began to change a few beats ago, so all three are less sure.
  if @bias.abs() > bias_limit * jitter {
    excess = (@bias / jitter).powi(2) - bias_limit * bias_limit
    slope = 2.0 / onset_beats * gap.span / gap.beats
    add_outer(edit covariance, excess, [1.0, slope, 2.0 / onset_beats.powi(2)])
  }

  column = covariance[0]
  weight = 1.0 / (column[0] + noise)
  add_outer(edit covariance, -weight, column)
  @covariance = covariance

  @nudge = Nudge {
    phase: expected + column[0] * weight * surprise,
    period: expected_period + column[1] * weight * surprise,
  }

  @trend += column[2] * weight * surprise
  @fade_trend()
  surprise
}

// Keeps the estimate where it is when the grid is nudged.
pub fn Filter.note_nudge(edit self, made: Nudge) {
  @nudge = Nudge { phase: @nudge.phase - made.phase, period: @nudge.period - made.period }
}

// For when the period is at the edge of its range, where a trend would only build up.
pub fn Filter.drop_trend(edit self) { @trend = 0.0 }

// The trend's row and column of the covariance shrink with it, so its own variance does so twice.
fn Filter.fade_trend(edit self) {
  @trend *= @pace.persistence
  for i in 0..3 {
    @covariance[2][i] *= @pace.persistence
    @covariance[i][2] *= @pace.persistence
  }
}

fn Filter.note_deviation(edit self, deviation: F64) {
  @bias += bias_rate * deviation

  // The mean distance is less swayed by strays than the variance is. For normal jitter, the
  // standard deviation is 1.25 times that.
  @jitter += jitter_rate * (1.25 * deviation.abs() - @jitter)
}

// The covariance after a gap.
fn Filter.aged(self, gap: Gap) -> Covariance {
  var rows = @covariance
  for edit row in rows { row = gap.advance(row) }

  // How far a change of trend at the start would have moved each of the three. One that may come at
  // any time in the gap counts for a share of that.
  reach = [gap.span * gap.span / 2.0, gap.growth, 1.0]
  shares = [1.0 / 5.0, 1.0 / 4.0, 1.0 / 3.0, 1.0 / 2.0, 1.0]
  var later = [[0.0; 3]; 3]
  for i in 0..3 {
    column = gap.advance([rows[0][i], rows[1][i], rows[2][i]])
    for j in 0..=i {
      later[i][j] = column[j] + @pace.wander * gap.span * reach[i] * reach[j] * shares[i + j]
      later[j][i] = later[i][j]
    }
  }

  later
}

// The beats from one match to the next, and what a trend does over them.
data Gap {
  beats: F64,
  span: F64,    // How many of them the trend counts for.
  drift: F64,   // How far a trend of 1 moves the phase.
  growth: F64,  // And the period.
}

fn Gap.new(length: Int) -> Gap {
  beats = F64(min(length, longest_gap))
  span = min(beats, longest_trend)
  Gap { beats, span, drift: span * (span - 1.0) / 2.0, growth: span * span / beats }
}

// What a phase, a period and a trend come to after the gap.
fn Gap.advance(self, state: [F64; 3]) -> [F64; 3] {
  [phase, period, trend] = state
  [phase + period * @beats + trend * @drift, period + trend * @growth, trend]
}

fn add_outer(edit covariance: Covariance, scale: F64, direction: [F64; 3]) {
  for i in 0..3 {
    for j in 0..3 { covariance[i][j] += scale * (direction[i] * direction[j]) }
  }
}
