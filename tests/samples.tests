// Figures and random inputs for the tests, and a reference that shares no formula with the package.

import hyperbolic { Circle, IdealPoint, Line, Motion, Point }
import math { pi, tau }
import random { Rng }
import vectors { Vec2 }

// How many cases a test draws from each seed.
pub const rounds = 100

pub fn between(edit rng: Rng, low: F64, high: F64) -> F64 { low + (high - low) * rng.float() }

// Some of the angles lie along an axis, where formulas tend to have special cases.
pub fn any_angle(edit rng: Rng) -> F64 {
  if rng.chance(0.2) { F64(rng.between(-2, 2)) * pi / 2.0 } else { between(edit rng, -pi, pi) }
}

// Returns a length up to the limit, and favors zero, tiny ones and the limit itself.
pub fn any_length(edit rng: Rng, limit: F64) -> F64 {
  match rng.below(12) {
    0 => 0.0
    1 => limit * 10.0.pow(between(edit rng, -14.0, 0.0))
    2 | 3 => limit
    else => between(edit rng, 0.0, limit)
  }
}

// By default this stays just inside the limit, so that rounding can't carry the point over it.
pub fn any_point(edit rng: Rng, radius: F64 = 19.999) -> Point {
  Point.polar(any_length(edit rng, radius), any_angle(edit rng))
}

// Returns a point within a few units of another. Independent points are rarely so close, and
// neighbors near the rim are the hardest case for rounding.
pub fn any_neighbor(edit rng: Rng, point: Point) -> Point {
  place = point.to_hyperboloid()
  radius = min(place.x.hypot(place.y).asinh() + between(edit rng, -1.0, 1.0), 19.999)
  Point.polar(radius, place.y.atan2(place.x) + between(edit rng, -1.0, 1.0) / place.z)
}

pub fn any_pair(edit rng: Rng, radius: F64 = 19.999) -> (Point, Point) {
  first = any_point(edit rng, radius)
  (first, if rng.chance(0.5) { any_neighbor(edit rng, first) } else { any_point(edit rng, radius) })
}

// Returns a motion that moves the center by at most the radius, and is mirrored half of the time.
pub fn any_motion(edit rng: Rng, radius: F64 = 19.999) -> Motion {
  flip = if rng.chance(0.5) { Motion.mirror() } else { Motion.identity() }
  step = Motion.step(any_length(edit rng, radius), any_angle(edit rng))
  flip.then(Motion.rotation(any_angle(edit rng))).then(step)
}

// Returns a motion that keeps a point in range, and may carry it right across the plane.
pub fn any_motion_for(edit rng: Rng, point: Point, radius: F64 = 19.999) -> Motion {
  place = point.to_hyperboloid()
  to_center = Motion.step(-place.x.hypot(place.y).asinh(), place.y.atan2(place.x))
  to_center.then(any_motion(edit rng, radius))
}

pub fn x_axis() -> Line { Line.between(IdealPoint.at(pi), IdealPoint.at(0.0)) }

pub fn circle_at(distance: F64, angle: F64, radius: F64) -> Circle {
  Circle(Point.polar(distance, angle), radius)
}

pub fn circle_through(point: Point, around: Point) -> Circle {
  Circle(around, true_distance(around, point))
}

// The corners of a right-angled pentagon, which tiles the plane by reflections in its sides.
pub fn pentagon() -> List<Point> {
  List.filled_by(5, i => Point.polar((1.0 / (pi / 5.0).tan()).acosh(), tau * F64(i) / 5.0))
}

// Returns two points that are far enough apart to give a line.
pub fn any_distinct_pair(edit rng: Rng, radius: F64 = 19.999) -> (Point, Point) {
  loop {
    (a, b) = any_pair(edit rng, radius)
    if true_distance(a, b) > 2.0 * tolerance_of([a, b]) { return (a, b) }
  }
}

// Returns a line of any width, from one that barely comes in range to a diameter.
pub fn any_line(edit rng: Rng) -> Line {
  (angle, half_span) = (any_angle(edit rng), (1.0 / any_length(edit rng, 19.0).cosh()).asin())
  line = Line.between(IdealPoint.at(angle - half_span), IdealPoint.at(angle + half_span))
  if rng.chance(0.5) { line } else { line.reversed() }
}

pub fn width_of(line: Line) -> F64 { (line.end.to_disk() - line.start.to_disk()).length() }

// Returns a point of a line, as a sum of the rays to its ends.
pub fn any_point_on(edit rng: Rng, line: Line) -> Point {
  reach = (19.999.cosh() * width_of(line) / 2.0).acosh()
  along = (if rng.chance(0.5) { 1.0 } else { -1.0 }) * any_length(edit rng, reach)
  place = (line.end.to_disk() * along.exp() + line.start.to_disk() / along.exp()) / width_of(line)
  Point.from_hyperboloid(place.x, place.y)
}

// Returns an x in the half-plane, and two heights above it that are in range and aren't too close.
pub fn any_column(edit rng: Rng) -> (F64, F64, F64) {
  x = (if rng.chance(0.5) { 1.0 } else { -1.0 }) * any_length(edit rng, 19.99).sinh()
  least_height = 1.0.hypot(x)
  reach = (19.999.cosh() / least_height).acosh()
  low = any_length(edit rng, 2.0 * reach - 0.1) - reach
  high = low + 0.1 + any_length(edit rng, reach - low - 0.1)
  (x, least_height * low.exp(), least_height * high.exp())
}

// This goes by an exact cross product, so a tiny angle keeps its digits.
pub fn angle_at_center(a: Vec2<F64>, b: Vec2<F64>) -> F64 {
  math.exact_dot([a.x, -a.y], [b.y, b.x]).atan2(a.x * b.x + a.y * b.y)
}

// The law of haversines. It's good to about 1e-14 anywhere in range.
pub fn true_distance(first: Point, second: Point) -> F64 {
  a = first.to_hyperboloid()
  b = second.to_hyperboloid()
  (sinh_a, sinh_b) = (a.x.hypot(a.y), b.x.hypot(b.y))
  angle = angle_at_center(a.xy(), b.xy())
  outward = ((sinh_a.asinh() - sinh_b.asinh()) / 2.0).sinh()
  sideways = (sinh_a * sinh_b).sqrt() * (angle / 2.0).sin()
  2.0 * outward.hypot(sideways).asinh()
}

// The tolerance of a calculation is that of the farthest point that it involves.
pub fn tolerance_of(points: [Point]) -> F64 {
  var widest = 0.0
  for point in points { widest = max(widest, point.tolerance()) }
  widest
}

pub fn is_same_point(actual: Point, expected: Point, involved: [Point] = []) -> Bool {
  true_distance(actual, expected) <= max(tolerance_of([actual, expected]), tolerance_of(involved))
}

// Returns the p and q of every board.
pub fn all_shapes() -> List<(Int, Int)> {
  var shapes = List<(Int, Int)>()
  for p in 3..=12 {
    for q in 3..=12 {
      if 2 * (p + q) < p * q { shapes.push((p, q)) }
    }
  }

  shapes
}
