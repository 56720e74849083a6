// Each letter is an event, and s is a stray.
fn is_mostly_strays(events: Str) -> Bool {
  var history = History.new()
  for time, letter in events.bytes {
    if letter == 's' {
      history.add_unmatched(time, :starts_burst)
    } else {
      history.add_match(time, :starts_burst, beats: 1)
    }
  }

  history.is_mostly_strays()
}

test "most is over half of the events that are still kept" {
  expect is_mostly_strays("sms")
  expect not is_mostly_strays(each("", "sm", "s".repeat(40) + "m".repeat(16)))
}
