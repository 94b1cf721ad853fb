// When a line is made exactly through the center, or exactly vertical in the half-plane.
//
// Extending a line from far points back to the center multiplies their rounding by their height,
// enough to bend a diameter into an arc. So a line is made to pass through the center if its points
// are within rounding of ones whose line does. Failing that, a line through points is made vertical
// on the same terms.

part of hyperbolic

// Rounding can shift a point by this much, times its height.
//
// A point that's been moved inward can be off by more. But it can't be told from one whose line
// really misses, so a wider margin would only straighten lines that shouldn't be.
const point_noise = 1e-15

fn in_line_with_center(a: Vec2<F64>, b: Vec2<F64>) -> Bool {
  a.cross(b).abs() <= point_noise * a.dot(b).abs()
}

fn equally_far_out(a: Point, b: Point) -> Bool {
  (sinh_a, sinh_b) = (a.place().length(), b.place().length())
  (sinh_a - sinh_b).abs() <= point_noise * sinh_a * a.t
}

// Returns the line that runs through the center and toward a place.
fn diameter(ahead: Vec2<F64>) -> Line {
  proved require is_within(ahead, 1e29)

  claim succeeds and result.is_diameter()

  end = ideal_beyond(ahead)
  Line.between(end.opposite(), end)
}

spec fn Line.is_diameter(self) -> Bool { is_within(@start.direction + @end.direction, 1e-15) }

// Returns the vertical line from one point to another, or none if they aren't on one.
fn vertical_through(from: Point, to: Point) -> Line? {
  // The lower point in the half-plane is the one whose x is known better.
  if from.depth() > to.depth() {
    if is_on_vertical(to, from.x / from.depth()) { return Line.toward(from, top) }
  } else if is_on_vertical(from, to.x / to.depth()) {
    return Line.toward(to, top).reversed()
  }

  none
}

// Whether a point is on the half-plane's vertical line at an x. The left side is the sinh of its
// distance from that line.
fn is_on_vertical(point: Point, x: F64) -> Bool {
  (point.x - x * point.depth()).abs() <= point_noise * point.t
}
