// While a period is expected, three events that keep to it are a rhythm, without being weighed.

import ./fitting { Fit }
import ./history { History }
import ./line { Line }
import ./settings { Settings, Ticks }

// The rhythm of the latest three events, if none was matched and they keep to the expected period.
pub fn fit_of_three(history: History, settings: Settings) -> Fit? {
  expected = (try settings.expected).period
  [.., oldest, middle, newest] = history.pulses_since_match() else return none
  (first, second, third) = (oldest.time, middle.time, newest.time)
  later = try whole_beats(third - second, expected, settings)
  beats = later + try whole_beats(second - first, expected, settings)

  // The line only fits what the expected period leaves over, so exact intervals aren't rounded.
  var line = Line.new()
  for (beats_ago, time) in [(0, third), (later, second), (beats, first)] {
    line.add(F64(beats_ago), F64(third - time - beats_ago * expected))
  }

  period = settings.nearest_plausible(F64(expected) + line.slope())
  slope = period - F64(expected)
  jitter = max(line.variance(slope), 0.0).sqrt()
  Fit { period, error: line.intercept(slope), jitter, start: first, beats, line, weight: 0.0 }
}

// How many periods an interval is, give or take half a window, unless that's none or too many.
fn whole_beats(interval: Int, period: Ticks, settings: Settings) -> Int? {
  claim every count: Int {
    (result is some(found) and found == count) == settings.spans(interval, count, period)
  }

  beats = (interval + period / 2) / period
  is_whole = 200 * i128(interval - beats * period).abs() <= i128(period) * settings.window_percent
  if is_whole and 1 <= beats <= settings.max_misses + 1 { beats } else { none }
}
