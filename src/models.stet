// Conversions between points, or ideal points, and their coordinates in the usual models.

part of hyperbolic

// Coordinates in a disk are unreliable once 1 - x² - y² is less than this. That's at max_radius in
// the Poincaré disk, and at half of it in the Klein disk, which crowds toward the rim twice as
// fast.
const min_margin = 8.244e-9

// Takes the first two coordinates on the hyperboloid t² - x² - y² = 1, which determine the third.
pub fn Point.from_hyperboloid(x: F64, y: F64) -> Point fails Refusal { lift(finite_place(x, y)) }

// The result's z is the height t.
pub fn Point.to_hyperboloid(self) -> Vec3<F64> { vec3(@x, @y, @t) }

// Takes coordinates in the Poincaré disk, whose radius is 1.
pub fn Point.from_disk(x: F64, y: F64) -> Point fails Refusal {
  // The limit is a little over 4e-9 from the rim.
  claim if x.abs() <= 1.0 and y.abs() <= 1.0 and x * x + y * y <= 1.0 - 8.3e-9 { succeeds }
  claim if succeeds { x * x + y * y <= 1.0 - 8.2e-9 }

  place = finite_place(x, y)
  lift(place * (2.0 / margin_in_disk(place)))
}

pub fn Point.to_disk(self) -> Vec2<F64> {
  claim result.length_squared() <= 1.0 - 8e-9

  vec2(@x, @y) / (1.0 + @t)
}

// Takes coordinates in the Klein disk, and refuses those more than 10 from the center.
pub fn Point.from_klein(x: F64, y: F64) -> Point fails Refusal {
  place = finite_place(x, y)
  lift(place / margin_in_disk(place).sqrt())
}

// For a point more than 10 from the center, the result is good for a picture, but from_klein
// refuses it.
pub fn Point.to_klein(self) -> Vec2<F64> { vec2(@x, @y) / @t }

// Takes coordinates in the upper half-plane. The center is at (0, 1), and the top of the disk is at
// infinity, so both pictures are the same way up.
pub fn Point.from_half_plane(x: F64, y: F64) -> Point fails Refusal {
  check_finite(x)
  check_finite(y)
  if y <= 0.0 { fail Refusal.outside_model }
  slope = x / y
  lift(vec2(slope, (slope * x + y - 1.0 / y) / 2.0))
}

pub fn Point.to_half_plane(self) -> Vec2<F64> { vec2(@x, 1.0) / @depth() }

// Returns the reciprocal of the point's y in the half-plane. Both branches are t - y, and the first
// avoids subtracting two nearly equal numbers.
fn Point.depth(self) -> F64 {
  if @y > 0.0 { (1.0 + @x * @x) / (@t + @y) } else { @t - @y }
}

pub fn IdealPoint.to_disk(self) -> Vec2<F64> { @direction }

// Returns the ideal point at an x on the half-plane's axis.
pub fn IdealPoint.from_half_plane(x: F64) -> IdealPoint fails Refusal {
  check_finite(x)

  // Going by way of an angle would round too much. The scale keeps the squares from overflowing.
  scale = max(x.abs(), 1.0)
  (across, up) = (x / scale, 1.0 / scale)
  ideal_beyond(vec2(2.0 * across * up, (across - up) * (across + up)))
}

// Returns the point's x on the half-plane's axis, or none for the one at infinity.
pub fn IdealPoint.to_half_plane(self) -> F64? {
  if @direction.y > 0.0 and @direction.x.abs() <= rim_noise { none } else { half_plane_x(self) }
}

// The two branches are equal. Each is used where it doesn't subtract nearly equal numbers.
fn half_plane_x(point: IdealPoint) -> F64 {
  Vec2 { x, y } = point.direction
  if y > 0.0 { (1.0 + y) / x } else { x / (1.0 - y) }
}

fn finite_place(x: F64, y: F64) -> Vec2<F64> {
  check_finite(x)
  check_finite(y)
  vec2(x, y)
}

// Returns 1 - x² - y² for a place that's safely inside the unit disk.
fn margin_in_disk(place: Vec2<F64>) -> F64 {
  // This test keeps the squares from overflowing.
  if not (place.x.abs() < 1.0 and place.y.abs() < 1.0) { fail Refusal.outside_model }
  margin = 1.0 - place.length_squared()
  if margin <= 0.0 { fail Refusal.outside_model }
  if margin < min_margin { fail Refusal.too_near_rim }
  margin
}
