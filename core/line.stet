// A least-squares line through points that are added one at a time.

// The sums of squares are taken about the means, which keeps rounding errors small.
pub type Line {
  pub readonly count: F64 = 0.0,
  pub readonly mean_x: F64 = 0.0,
  mean_y: F64 = 0.0,
  pub readonly sum_xx: F64 = 0.0,
  sum_xy: F64 = 0.0,
  sum_yy: F64 = 0.0,
}

pub fn Line.new() -> Line { Line {} }

pub fn Line.add(edit self, x: F64, y: F64) {
  dx = x - @mean_x
  dy = y - @mean_y
  @count += 1.0
  @mean_x += dx / @count
  @mean_y += dy / @count
  @sum_xx += dx * (x - @mean_x)
  @sum_xy += dx * (y - @mean_y)
  @sum_yy += dy * (y - @mean_y)
}

// The slope that fits best. It takes two points with different x.
pub fn Line.slope(self) -> F64 { @sum_xy / @sum_xx }

// Where the best line with this slope crosses x = 0.
pub fn Line.intercept(self, slope: F64) -> F64 { @mean_y - slope * @mean_x }

// The variance of the points about the best line with this slope. It takes three points.
pub fn Line.variance(self, slope: F64) -> F64 {
  (@sum_yy - 2.0 * slope * @sum_xy + slope * slope * @sum_xx) / (@count - 2.0)
}
