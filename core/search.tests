test "a fit goes back 32 events" {
  var history = History.new()
  for k in 0..40 { history.add_unmatched(k * 1000, :starts_burst) }
  expect starting_fit(history, Settings.new(200, 2500, 15, 6))?.start == 8000
}
