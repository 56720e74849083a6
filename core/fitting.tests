fn fit_of(times: [Time], shortest: Int = 200, longest: Int = 2500, max_misses: Size = 6) -> Fit? {
  pulses = times.map(time => Pulse { time, is_matched: false })
  best_fit(pulses, Settings { shortest, longest, window_percent: 15, max_misses })
}

fn period_of(times: [Time], shortest: Int = 200, longest: Int = 2500) -> Int? {
  (try fit_of(times, shortest, longest)).period.round().to_int()
}

test "six clean events are enough, and five aren't" {
  expect period_of([]) is none
  expect period_of([0, 1000, 2000, 3000, 4000]) is none
  expect period_of([0, 1000, 2000, 3000, 4000, 5000]) == 1000
}

test "missed beats are counted in a fit" {
  fit = fit_of([0, 1000, 3000, 4000, 5000, 8000, 9000, 10_000]) else panic("no fit")
  expect fit.period.is_near(1000.0, 1e-6) and fit.start == 0 and fit.beats == 10
}

test "strays are left out of a fit, even inside a window" {
  fit = fit_of([0, 1000, 1370, 2000, 2900, 3000, 4000, 4100, 5000, 6000, 7000]) else panic("no fit")
  expect fit.period.is_near(1000.0, 1e-6) and fit.line.count == 8.0
}

test "events from before the rhythm began are left out of a fit" {
  fit = fit_of([-2400, -1700, -450, 0, 1000, 2000, 3000, 4000, 5000]) else panic("no fit")
  expect fit.start == 0 and fit.beats == 5
}

test "a range of one period allows for jitter" {
  expect period_of([0, 1010, 1995, 3004, 3990, 5008, 6001], 1000, 1000) == 1000
}

test "the range decides between a period, its half and its double" {
  times: List<Time> = List.filled_by(20, i => i * 1000)
  expect period_of(times) == 1000
  expect period_of(times, 400, 600) == 500
  expect period_of(times, 1800, 2200) == 2000
  expect period_of(times, 1200, 1400) is none
}

test "events that are all at one time have no rhythm" {
  expect period_of(List.filled(40, 7)) is none
}

test "a run of alternate misses isn't taken for twice the period" {
  times: List<Time> = [0, 1990, 3030, 4010, 5980, 8020, 10_000, 11_990, 14_010]
  for size in 0..=times.size {
    expect period_of(times[..size]) is none or period_of(times[..size]) == 1000
  }
}

test "a stray midway between two beats isn't taken for half the period" {
  expect period_of([0, 1000, 2000, 3000, 4000, 4500]) is none
  expect period_of([0, 1000, 2000, 3000, 4000, 4500, 5000]) is none
  expect period_of([0, 1000, 2000, 3000, 4000, 4500, 5000, 6000, 7000, 8000, 9000]) == 1000
}

test "a stray that comes last doesn't make a shorter period look best" {
  expect period_of([2000, 3000, 5000, 6000, 7000, 8000, 9000, 9510]) is none
  expect period_of([0, 1000, 2000, 3000, 4000, 5000, 6000, 7000, 8360]) is none
}

test "of two events in a window, a fit takes the nearer" {
  times: List<Time> = [0, 1000, 2000, 3000, each(2880, 2980, 3020, 3120), 4000, 5000]
  expect fit_of(times.sorted()) is some(fit) and fit.period.is_near(1000.0, 1e-6)
}

test "two events have to be at most 8 beats apart" {
  step = each(8, 9)
  fit = fit_of(List.filled_by(20, k => k * step * 1000), 990, 1010, max_misses: 20)
  expect (fit is not none) == (step == 8)
}

test "a fit doesn't go back past too many misses in a row" {
  misses = each(6, 7)
  times: List<Time> = List.filled_by(30, k => (if k < 20 { k } else { k + misses }) * 1000)
  expect fit_of(times)?.start == if misses == 6 { 0 } else { 27_000 }
}

test "jitter of over half the window is too much for a fit" {
  jitter = each(70, 80)
  times: List<Time> = List.filled_by(30, k => k * 1000 + if k % 2 == 0 { jitter } else { -jitter })
  expect (fit_of(times + [30_000], 1000, 1000) is not none) == (jitter == 70)
}

test "a fit's period stays in the range" {
  pace = each(990, 1010)
  expect fit_of(List.filled_by(10, k => k * pace), 1000, 1000)?.period == 1000.0
}

test "the newest event is in its window, even if leaving that would fit more events" {
  times: List<Time> = List.filled_by(10, k => k * 1000) + [9900, 10_750]
  expect fit_of(times) is some(fit) and fit.error.abs() <= 0.15 * fit.period
}
