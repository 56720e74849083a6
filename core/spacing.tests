// The shortest period's window is 60.
fn bounces(interval: Int) -> Bool {
  is_bounce(interval, Settings { shortest: 400, longest: 2500, window_percent: 15, max_misses: 6 })
}

test bounces {
  0  => true
  29 => true
  30 => false
}
