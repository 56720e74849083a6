test "a line through scattered points" {
  var line = Line.new()
  for (x, y) in [(0.0, 11.0), (1.0, 12.0), (2.0, 15.0), (3.0, 20.0)] { line.add(x, y) }
  expect line.slope().is_near(3.0, 1e-9)
  expect line.intercept(3.0).is_near(10.0, 1e-9)
  expect line.variance(3.0).is_near(2.0, 1e-9)
  expect line.variance(4.0).is_near(4.5, 1e-9)
}
