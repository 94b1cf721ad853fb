// Where circles meet lines and each other, when a meeting point may be too near the rim.

import hyperbolic { Circle, Line, Meeting, Point, max_radius }
import math { pi }
import random
import ./samples {
  any_distinct_pair, any_line, any_motion, any_neighbor, any_point, any_point_on, between,
  circle_at, circle_through, is_same_point, rounds, tolerance_of, true_distance, width_of, x_axis,
}

test "a line's meeting point at the center isn't refused along with one that's 24 out" {
  expect circle_at(12.0, 0.0, 12.0).intersections_with_line(x_axis())
      is [:point(first), :too_near_rim]
    and true_distance(first, Point.center()) <= 1e-6
}

test "a line's meetings keep their order when one is too near the rim" {
  (circle, inner) = (circle_at(15.0, 0.0, 10.0), Point.polar(5.0, 0.0))
  expect circle.intersections_with_line(x_axis()) is [:point(first), :too_near_rim]
    and is_same_point(first, inner, [circle.center])
  expect circle.intersections_with_line(x_axis().reversed()) is [:too_near_rim, :point(second)]
    and is_same_point(second, inner, [circle.center])
}

test "two circles' meeting point at 17 isn't refused along with one that's 20.81 out" {
  (a, b) = (circle_at(19.0, 0.0, 2.0), circle_at(19.0, 1e-8, 2.0))
  inner = Point.polar(17.003736, 5e-9)
  expect a.intersections_with_circle(b) is [:too_near_rim, :point(second)]
    and true_distance(second, inner) <= 1e-5
  expect b.intersections_with_circle(a) is [:point(first), :too_near_rim]
    and true_distance(first, inner) <= 1e-5
}

test "meeting twice too near the rim isn't the same as not meeting" {
  huge = circle_at(0.0, 0.0, 21.0)
  expect huge.intersections_with_line(x_axis()) == [:too_near_rim, :too_near_rim]
  expect huge.intersections_with_circle(circle_at(1.0, 0.0, 21.0)) == [:too_near_rim, :too_near_rim]
  expect circle_at(3.0, pi / 2.0, 1.0).intersections_with_line(x_axis()).is_empty()
}

test "circles that touch give one entry, in range or not" {
  (small, large) = (circle_at(19.0, 0.0, 2.0), circle_at(18.0, 0.0, 3.0))
  expect small.intersections_with_circle(large) == [:too_near_rim]
  expect large.intersections_with_circle(small) == [:too_near_rim]
  expect circle_at(9.0, 0.0, 2.0).intersections_with_circle(circle_at(8.0, 0.0, 3.0))
      is [:point(only)]
    and is_same_point(only, Point.polar(11.0, 0.0))
}

test "a line that touches a circle too near the rim gives one entry" {
  line = x_axis().perpendicular_through(Point.polar(19.9, 0.0))
  center = Point.polar(19.99, 4e-9)
  expect Circle(center, line.distance_to(center)).intersections_with_line(line) == [:too_near_rim]
}

// Returns how far along a line the perpendicular from a point meets it. The line is nearest to the
// center at 0.
fn position_on(line: Line, point: Point) -> F64 {
  place = point.to_disk()
  ((place - line.start.to_disk()).length() / (place - line.end.to_disk()).length()).ln()
}

test "a line and a circle through a point meet there, wherever else they meet" (seed: u32) {
  var rng = random.new(seed), refused_count = 0
  for _ in 0..rounds {
    line = any_line(edit rng)
    (point, along) = (any_point_on(edit rng, line), any_point_on(edit rng, line))
    center = if rng.chance(0.8) { any_neighbor(edit rng, along) } else { any_point(edit rng) }
    to_middle = position_on(line, center) - position_on(line, point)
    found = circle_through(point, center).intersections_with_line(line)
    expect not found.is_empty()

    // A line that nearly touches the circle may give one entry for both.
    if to_middle.abs() < 0.01 { continue }
    [first, second] = found else panic("a line that cuts a circle meets it twice")
    (own, other) = if to_middle > 0.0 { (first, second) } else { (second, first) }
    margin = tolerance_of([point, center]) / to_middle.abs().tanh()
    expect own is :point(near) and true_distance(near, point) <= margin

    other_position = position_on(line, point) + 2.0 * to_middle
    other_radius = (other_position.cosh() * 2.0 / width_of(line)).acosh()
    match other {
      :point(far) => expect position_on(line, far).is_near(other_position, margin + far.tolerance())
      :too_near_rim => {
        expect other_radius > max_radius - margin
        refused_count += 1
      }
    }
  }

  expect refused_count > 0
}

test "two circles through a point have a meeting on its side, wherever the other is" (seed: u32) {
  var rng = random.new(seed), refused_count = 0
  for _ in 0..rounds {
    (a, b) = any_distinct_pair(edit rng, 12.0)
    point = any_point(edit rng, 19.0)
    if true_distance(a, b) < 0.01 or point.coincides_with(a) { continue }
    (first, second) = (circle_through(point, a), circle_through(point, b))
    found = first.intersections_with_circle(second)
    expect not found.is_empty()
    [right, left] = found else continue

    own = if a.signed_angle(b, point) < 0.0 { right } else { left }
    :point(common) = own else panic("the point is in range")
    margin = 2.0 * tolerance_of([a, b, point, common])
    expect true_distance(a, common).is_near(first.radius, margin)
    expect true_distance(b, common).is_near(second.radius, margin)
    if found.has(:too_near_rim) { refused_count += 1 }
  }

  expect refused_count > 0
}

// Returns the meetings of two circles that both go through the center.
fn meetings_through_center(a: Point, b: Point) -> List<Meeting> {
  circle_through(Point.center(), a).intersections_with_circle(circle_through(Point.center(), b))
}

test "large circles with close, far centers are found to meet at the center" {
  (distance, angle, error) = each((19.89999, 1e-13, 0.1), (19.9, 1e-8, 1e-5))
  expect meetings_through_center(Point.polar(19.9, 2.0), Point.polar(distance, 2.0 + angle))
      is [:too_near_rim, :point(point)]
    and true_distance(point, Point.center()) <= error
}

test "circles that are within rounding of touching out of range give their crossing in range" {
  expect meetings_through_center(Point.polar(19.0, 2.0), Point.polar(18.9, 2.0 + 1e-12))
      is [:point(point)]
    and true_distance(point, Point.center()) <= 0.01
}

// Returns how far from a point two circles through it may be found to meet, if rounding can move
// them by this much.
fn meeting_error(point: Point, a: Point, b: Point, rounding: F64) -> F64 {
  (to_a, to_b, apart) = (true_distance(point, a), true_distance(point, b), true_distance(a, b))

  // These are the half-angle formulas for the angle at the point, which the circles cross at.
  sin_part = ((apart + to_a - to_b) / 2.0).sinh() * ((apart - to_a + to_b) / 2.0).sinh()
  cos_part = ((to_a + to_b + apart) / 2.0).sinh() * ((to_a + to_b - apart) / 2.0).sinh()
  sin = 2.0 * max(sin_part * cos_part, 0.0).sqrt() / (to_a.sinh() * to_b.sinh())
  2.0 * (rounding / sin / 2.0).asinh()
}

fn has_point_near(found: [Meeting], point: Point, error: F64) -> Bool {
  found.any(meeting => meeting is :point(near) and true_distance(near, point) <= error)
}

test "a meeting point in range is found, however close and far the centers are" (seed: u32) {
  var rng = random.new(seed), refused_count = 0
  for _ in 0..rounds {
    a = any_point(edit rng)
    b = a.toward(any_neighbor(edit rng, a), 10.0.pow(between(edit rng, -6.0, 0.0)))
    point = any_point(edit rng)
    if true_distance(a, b) <= 2.0 * tolerance_of([a, b]) { continue }
    error = meeting_error(point, a, b, point.tolerance())
    if not (true_distance(Point.center(), point) + error < max_radius) { continue }

    found = circle_through(point, a).intersections_with_circle(circle_through(point, b))
    for meeting in found {
      :point(common) = meeting else continue
      expect true_distance(a, common).is_near(true_distance(a, point), common.tolerance())
      expect true_distance(b, common).is_near(true_distance(b, point), common.tolerance())
    }

    // If the circles touch to within rounding, their one entry can be a crossing that's farther in.
    spread = meeting_error(point, a, b, 5.0 * tolerance_of([a, b, point]))
    gave_inner_crossing = found is [:point(only)]
      and true_distance(Point.center(), only) <= true_distance(Point.center(), point) + error
      and true_distance(only, point) <= spread
    expect has_point_near(found, point, error) or gave_inner_crossing
    if found.has(:too_near_rim) { refused_count += 1 }
  }

  expect refused_count > 0
}

test "meeting points that are both in range are as accurate as any" {
  expect circle_at(15.0, 2.0, 15.0).intersections_with_circle(circle_at(14.0, 2.0 + 1e-9, 14.0))
      is [:point(_), :point(second)]
    and true_distance(second, Point.center()) <= 1e-3
}

test "circles that are within rounding of touching in range give their inner crossing" {
  (a, b) = (circle_at(15.0, 2.0, 15.0), circle_at(14.0, 2.0 + 1e-11, 14.0))
  expect each(a.intersections_with_circle(b), b.intersections_with_circle(a)) is [:point(only)]
    and true_distance(only, Point.center()) <= 1e-3
}

test "circles that do touch meet where they touch, wherever they're moved" (seed: u32) {
  var rng = random.new(seed)
  for _ in 0..rounds {
    (radius, gap) = (between(edit rng, 0.1, 3.0), between(edit rng, 0.5, 3.0))
    other = if rng.chance(0.5) { radius + gap } else { -gap }
    motion = any_motion(edit rng, 13.0)
    (a, b) = (circle_at(radius, 0.0, radius), circle_at(other, 0.0, other.abs()))
    (first, second) = (a.moved(motion), b.moved(motion))
    (point, margin) =
      (Point.center().moved(motion), 2.0 * tolerance_of([first.center, second.center]))
    expect first.intersections_with_circle(second) is [:point(only)]
      and true_distance(only, point) <= margin
    expect second.intersections_with_circle(first) is [:point(only)]
      and true_distance(only, point) <= margin
  }
}

test "a circle that's smaller than another's rounding touches it on the correct side" {
  expect circle_at(0.0, 0.0, 1e-8).intersections_with_circle(circle_at(19.0, 0.0, 19.0 + 1e-8))
      is [:point(only)]
    and is_same_point(only, Point.polar(-1e-8, 0.0))
}
