// Points on the hyperboloid, and the distances between them.

part of hyperbolic

// This is cosh(max_radius), rounded up so that a point made at exactly that radius is accepted.
const max_height = 242_582_800.0

// A point on the upper sheet of the hyperboloid t² - x² - y² = 1. The height t is always worked out
// from x and y, so a point can't drift off the surface.
pub type Point { x: F64, y: F64, t: F64 }
  claim 1.0 <= @t <= max_height
  claim @t == (1.0 + @x * @x + @y * @y).sqrt()
  claim is_within(vec2(@x, @y), 1.01 * @t)

Point is Equal

pub fn Point.center() -> Point { Point { x: 0.0, y: 0.0, t: 1.0 } }

// Returns the point that's a distance from the center, at an angle from the x axis. A negative
// distance goes the opposite way.
pub fn Point.polar(distance: F64, angle: F64) -> Point fails Refusal {
  check_finite(distance)
  lift(unit_at(angle) * distance.sinh())
}

// Returns the point of the hyperboloid above a place in the plane t = 0. Every point but the center
// is made here. The test is worded so that a NaN, which an overflow can leave, is refused too.
fn lift(place: Vec2<F64>) -> Point {
  t = (1.0 + place.x * place.x + place.y * place.y).sqrt()
  if not (t <= max_height) { fail Refusal.too_near_rim }
  Point { x: place.x, y: place.y, t }
}

fn Point.place(self) -> Vec2<F64> { vec2(@x, @y) }

// Returns the most that one operation's rounding moves a point that's this far from the center.
pub fn Point.tolerance(self) -> F64 {
  claim 0.0 < result <= tolerance

  tolerance_at(@t)
}

fn tolerance_at(height: F64) -> F64 { 1e-12 + 4e-15 * height }

pub fn Point.distance_to(self, other: Point) -> F64 { 2.0 * @sinh_halfway_to(other).asinh() }

// Returns the sinh of half the distance to another point.
fn Point.sinh_halfway_to(self, other: Point) -> F64 {
  // The textbook acosh(t t' - x x' - y y') subtracts huge terms, and so has no correct digits for
  // neighbors near the rim. This goes by their separation in the disk.
  chord = (other.to_disk() - @to_disk()).length()
  chord * ((1.0 + @t) * (1.0 + other.t)).sqrt() / 2.0
}

// Whether two points are so close that rounding could be all that separates them.
pub fn Point.coincides_with(self, other: Point) -> Bool {
  @distance_to(other) <= max(@tolerance(), other.tolerance())
}
