// Beat 10 was at 5,000, and the window is 10 ticks on each side.
const hundreds = Grid {
  number: 10,
  phase: 5000 * fine_per_tick,
  period: 100 * fine_per_tick,
  window_percent: 10,
}

fn beat_for(time: Time) -> Int? { hundreds.beat_for(time) }

test beat_for {
  5000 => none
  5089 => none
  5090 => 11
  5110 => 11
  5111 => none
  5400 => 14
  -100 => none
}

fn misses(now: Time) -> Int { hundreds.misses(now) }

test misses {
  0    => 0
  5110 => 0
  5111 => 1
  5210 => 1
  5211 => 2
}

test "a fraction of a tick in the period isn't lost" {
  grid = Grid { ..hundreds, period: 100 * fine_per_tick + fine_per_tick / 4 }
  expect grid.time_of(11) == 5100
  expect grid.time_of(4010) == 406_000
}

test "the grid agrees with stepping through its beats" (
  phase: i32,
  extra: u32,
  window_percent: WindowPercent,
  time: i16,
) {
  grid = Grid { number: 3, phase, period: 4 * fine_per_tick + Int(extra) / 16, window_percent }
  var beat = 4
  while grid.time_of(beat) + grid.window() < time { beat += 1 }
  expect grid.misses(time) == beat - 4
  is_inside = grid.time_of(beat) - grid.window() <= time
  expect grid.beat_for(time) == if is_inside { some(beat) } else { none }
}

fn nearest(time: Time) -> Int { hundreds.nearest(time) }

test nearest {
  4749 => 7
  4750 => 8
  5049 => 10
  5050 => 11
}
