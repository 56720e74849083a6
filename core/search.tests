fn fit_of(times: [Time], shortest: Int = 200, longest: Int = 2500) -> Fit? {
  settings = Settings { shortest, longest, window_percent: 15, max_misses: 6 }
  var search = Search.new()
  for time in times { search.add(time) }
  search.best_fit(settings)
}

fn period_of(times: [Time], shortest: Int = 200, longest: Int = 2500) -> Int? {
  (try fit_of(times, shortest, longest)).period.round().to_int()
}

test "six clean events are enough, and five aren't" {
  expect period_of([]) is none
  expect period_of([0, 1000, 2000, 3000, 4000]) is none
  expect period_of([0, 1000, 2000, 3000, 4000, 5000]) == 1000
}

test "missed beats are counted in a fit" {
  fit = fit_of([0, 1000, 3000, 4000, 5000, 8000, 9000, 10_000]) else panic("no fit")
  expect fit.period.is_near(1000.0, 1e-6) and fit.start == 0 and fit.beats == 10
}

test "strays are left out of a fit, even inside a window" {
  fit = fit_of([0, 1000, 1370, 2000, 2900, 3000, 4000, 4100, 5000, 6000, 7000]) else panic("no fit")
  expect fit.period.is_near(1000.0, 1e-6) and fit.line.count == 8.0
}

test "events from before the rhythm began are left out of a fit" {
  fit = fit_of([-2400, -1700, -450, 0, 1000, 2000, 3000, 4000, 5000]) else panic("no fit")
  expect fit.start == 0 and fit.beats == 5
}

test "a range of one period allows for jitter" {
  expect period_of([0, 1010, 1995, 3004, 3990, 5008, 6001], 1000, 1000) == 1000
}

test "the range decides between a period, its half and its double" {
  times: List<Time> = List.filled_by(20, i => i * 1000)
  expect period_of(times) == 1000
  expect period_of(times, 400, 600) == 500
  expect period_of(times, 1800, 2200) == 2000
  expect period_of(times, 1200, 1400) is none
}

test "events that are all at one time have no rhythm" {
  expect period_of(List.filled(40, 7)) is none
}

test "a run of alternate misses isn't taken for twice the period" {
  times: List<Time> = [0, 1990, 3030, 4010, 5980, 8020, 10_000, 11_990, 14_010]
  for size in 0..=times.size {
    expect period_of(times[..size]) is none or period_of(times[..size]) == 1000
  }
}

test "a stray midway between two beats isn't taken for half the period" {
  expect period_of([0, 1000, 2000, 3000, 4000, 4500]) is none
  expect period_of([0, 1000, 2000, 3000, 4000, 4500, 5000]) is none
  expect period_of([0, 1000, 2000, 3000, 4000, 4500, 5000, 6000, 7000, 8000, 9000]) == 1000
}
