// The shortest period's window is 60.
fn bounces(interval: Int) -> Bool {
  is_bounce(interval, Settings { shortest: 400, longest: 2500, window_percent: 15, max_misses: 6 })
}

test bounces {
  0  => true
  29 => true
  30 => false
}

// Each letter is an event, and s is a stray.
fn is_mostly_strays(events: Str) -> Bool {
  var search = Search.new()
  for time, letter in events.bytes {
    search.add(time)
    if letter == 's' { search.note_stray(time) }
  }

  search.is_mostly_strays()
}

test "most is over half of the events that are still kept" {
  expect is_mostly_strays("sms")
  expect not is_mostly_strays(each("", "sm", "s".repeat(40) + "m".repeat(16)))
}

test "a fit goes back 32 events" {
  var search = Search.new()
  for k in 0..40 { search.add(k * 1000) }
  expect search.best_fit(Settings.new(200, 2500, 15, 6))?.start == 8000
}
