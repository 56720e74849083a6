test "a range may hold just one period" {
  expect Settings.new(500, 500, 15, 6) succeeds
  expect Settings.new(501, 500, 15, 6) fails :empty_range
}

test "the window has to be at least a tick wide" {
  expect Settings.new(10, 20, 10, 6) succeeds
  expect Settings.new(9, 20, 10, 6) fails :ticks_too_coarse
  expect Settings.new(0, 20, 25, 6) fails :ticks_too_coarse
}

test "two periods differ if one is outside the other's window after a beat" {
  settings = Settings.new(500, 2000, 15, 6)
  expect not settings.differ(1000.0, each(850.0, 1000.0, 1150.0))
  expect settings.differ(1000.0, each(849.0, 1151.0))
}

fn band_for(period: Ticks, tolerance: Ticks) -> (Int, Int) {
  band = Settings.new(250, 1500, 15, 6).expecting(period, tolerance).band()
  (band.shortest, band.longest)
}

test band_for {
  500, 10   => (490, 510)
  500, 0    => (500, 500)
  250, 100  => (250, 350)
  1500, 100 => (1400, 1500)
  500, 9000 => (250, 1500)
}
