import ./line { Line }

// The grid is never nudged here, so each error is all that the pace has drifted since beat 0.
test "a steady filter learns a trend, and allows for it over skipped beats" {
  var line = Line.new()
  for beats in 0..6 { line.add(F64(beats), 1000.0 * F64(beats)) }
  fit = Fit { period: 1000.0, error: 0.0, jitter: 0.0, start: 0, beats: 5, line, weight: 20.0 }
  var filter = Filter.new(:steady, fit, 150.0), beat = 0
  for k in 0..200 {
    gap = 1 + k % 7
    beat += gap
    surprise = filter.learn(gap, 0.001 * F64(beat * (beat - 1) / 2))
    if k >= 100 { expect surprise.abs() < 1e-4 }
  }
}
