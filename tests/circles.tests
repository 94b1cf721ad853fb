import hyperbolic { Circle, Line, Motion, Point }
import math { pi, tau }
import random
import ./samples {
  any_angle, any_distinct_pair, any_motion, any_neighbor, any_pair, any_point, between, circle_at,
  circle_through, is_same_point, rounds, tolerance_of, true_distance, x_axis,
}

test "a circle's size is Euclidean when it's small, and grows exponentially" {
  tiny = Circle(Point.center(), 1e-9)
  expect tiny.area().is_near(pi * 1e-18, 1e-32) and tiny.circumference().is_near(tau * 1e-9, 1e-23)
  large = Circle(Point.polar(4.0, 1.0), 2.0.ln())
  expect large.area().is_near(tau / 4.0, 1e-14) and large.circumference().is_near(tau * 0.75, 1e-14)
}

test "a circle's points are its radius from its center" (seed: u32) {
  var rng = random.new(seed)
  for _ in 0..rounds {
    circle = Circle(any_point(edit rng, 10.0), between(edit rng, 0.001, 5.0))
    (angle, motion) = (between(edit rng, -3.1, 3.1), any_motion(edit rng, 4.0))
    point = circle.point_at(angle)
    margin = tolerance_of([circle.center, point])
    expect true_distance(circle.center, point).is_near(circle.radius, margin)
    expect circle.center.signed_angle(circle.point_at(0.0), point).is_near(angle, 1e-6)
    expect circle.contains(point) and not circle.contains(circle.center.toward(point, 1.001))
    expect is_same_point(circle.moved(motion).center, circle.center.moved(motion))
    expect circle.moved(motion).radius == circle.radius
  }
}

test "an angle of 0 sets out along the disk's x axis" {
  center = Point.polar(2.0, 1.0)
  step = Circle(center, 1e-6).point_at(0.0).to_disk() - center.to_disk()
  expect step.y.atan2(step.x).is_near(0.0, 1e-5)
}

test "a line through two points of a circle meets it at those, in order" (seed: u32) {
  var rng = random.new(seed)
  for _ in 0..rounds {
    circle = Circle(Point.center().moved(any_motion(edit rng, 17.0)), between(edit rng, 1.0, 2.9))
    angle = any_angle(edit rng)
    (a, b) = (circle.point_at(angle), circle.point_at(angle + between(edit rng, 1.0, 5.0)))
    found = circle.intersections_with_line(Line.through(a, b))
    expect found is [:point(first), :point(second)]
      and is_same_point(first, a, [b, circle.center])
      and is_same_point(second, b, [a, circle.center])
  }
}

test "a line touches a circle once, and misses a slightly smaller one" (seed: u32) {
  var rng = random.new(seed)
  for _ in 0..rounds {
    (center, point) = any_distinct_pair(edit rng, 18.0)
    radius = true_distance(center, point)
    if radius < 0.1 { continue }
    tangent = Line.through(center, point).perpendicular_through(point)
    found = Circle(center, radius).intersections_with_line(tangent)
    expect found is [:point(only)] and is_same_point(only, point, [center])
    expect Circle(center, radius - 1e-5).intersections_with_line(tangent).is_empty()
  }
}

test "a line that cuts or misses a circle by more than rounding doesn't touch it" {
  center = Point.polar(1.0, pi / 2.0)
  expect Circle(center, 1.0000005).intersections_with_line(x_axis())
      is [:point(first), :point(second)]
    and true_distance(first, Point.polar(-0.00087269, 0.0)) <= 1e-8
    and true_distance(second, Point.polar(0.00087269, 0.0)) <= 1e-8
  expect Circle(center, 0.9999995).intersections_with_line(x_axis()).is_empty()
}

test "a line only touches a circle to within its center's tolerance" {
  offset = each(0.5, 5.0, 12.0, 19.0)
  center = Point.polar(offset, pi / 2.0)
  (share, count) = each((-2.0, 0), (-0.5, 1), (0.5, 1), (2.0, 2))
  circle = Circle(center, offset + share * center.tolerance())
  expect circle.intersections_with_line(x_axis()).size == count
}

test "two circles through a point meet, at points that are on both" (seed: u32) {
  var rng = random.new(seed)
  for _ in 0..rounds {
    (a, b) = any_distinct_pair(edit rng, 6.0)
    point = any_point(edit rng, 6.0)
    motion = any_motion(edit rng, 1.0)
    first = circle_through(point, a).moved(motion)
    second = circle_through(point, b).moved(motion)
    found = first.intersections_with_circle(second)
    expect not found.is_empty() and found.size == second.intersections_with_circle(first).size
    for meeting in found {
      :point(common) = meeting else panic("both points are in range")
      margin = 2.0 * tolerance_of([first.center, second.center, common])
      expect true_distance(first.center, common).is_near(first.radius, margin)
      expect true_distance(second.center, common).is_near(second.radius, margin)
    }
  }
}

test "far circles of unequal size meet at points that are on both" (seed: u32) {
  var rng = random.new(seed)
  for _ in 0..rounds {
    // The other common point is this one's reflection, which is as near to a, and so in range.
    (a, b) = any_distinct_pair(edit rng, 15.0)
    point = any_neighbor(edit rng, a)
    (first, second) = (circle_through(point, a), circle_through(point, b))
    for found in [
      first.intersections_with_circle(second),
      second.intersections_with_circle(first),
    ] {
      expect not found.is_empty()
      for meeting in found {
        :point(common) = meeting else panic("both points are in range")
        margin = 2.0 * tolerance_of([a, b, point, common])
        expect true_distance(a, common).is_near(first.radius, margin)
        expect true_distance(b, common).is_near(second.radius, margin)
      }
    }
  }
}

test "circles meet at the corners of an equilateral triangle, right and then left" (seed: u32) {
  var rng = random.new(seed)
  for _ in 0..rounds {
    (a, b) = any_pair(edit rng, 18.0)
    side = true_distance(a, b)
    if not (0.1 < side < 1.9) { continue }
    corner = (side.cosh() / (1.0 + side.cosh())).acos()
    expect Circle(a, side).intersections_with_circle(Circle(b, side))
        is [:point(right), :point(left)]
      and is_same_point(right, b.moved(Motion.rotation(-corner, a)), [a, b])
      and is_same_point(left, b.moved(Motion.rotation(corner, a)), [a, b])
  }
}

test "huge circles around far points meet accurately near the center" {
  (a, b, point) = (Point.polar(20.0, 0.0), Point.polar(20.0, 2.0), Point.polar(1.0, 4.0))
  found = circle_through(point, a).intersections_with_circle(circle_through(point, b))
  expect found is [:point(right), :point(left)]
    and (is_same_point(right, point, [a]) or is_same_point(left, point, [a]))
}

test "circles that touch, from outside or inside, meet once" {
  (other, at) = each(
    (circle_at(4.0, 0.0, 1.0), 3.0),
    (circle_at(2.5, 0.0, 0.5), 3.0),
    (circle_at(2.0, 0.0, 3.0), -1.0),
  )
  expect circle_at(1.0, 0.0, 2.0).intersections_with_circle(other) is [:point(only)]
    and is_same_point(only, Point.polar(at, 0.0))
}

test "circles that are apart or nested don't meet" {
  other = each(
    circle_at(4.0, 0.0, 0.9),
    circle_at(1.5, 0.0, 1.0),
    circle_at(1.5, 0.0, 3.0),
    circle_at(1.0, 0.0, 1.0),
  )
  expect circle_at(1.0, 0.0, 2.0).intersections_with_circle(other).is_empty()
  expect other.intersections_with_circle(circle_at(1.0, 0.0, 2.0)).is_empty()
}

test "a far point's rounding is allowed for, even by a circle around the center" {
  far = Point.polar(19.0, 0.0)
  expect circle_at(0.0, 0.0, 19.0 - 1e-7).contains(far)
    and not circle_at(0.0, 0.0, 19.0 - 1e-6).contains(far)
  expect circle_at(0.0, 0.0, 18.0 - 1e-7).intersections_with_circle(Circle(far, 1.0)) is [:point(_)]
  expect circle_at(0.0, 0.0, 18.0 - 1e-6).intersections_with_circle(Circle(far, 1.0)).is_empty()
}

test "a circle with no radius is a point" {
  expect circle_at(1.0, 0.0, 0.0).intersections_with_line(x_axis()) is [:point(_)]
  expect circle_at(1.0, 0.0, 0.0).intersections_with_circle(circle_at(3.0, 0.0, 2.0)) is [:point(_)]
}

test "a circle needs only its center in range, and a radius of up to 40" {
  largest = circle_at(0.0, 0.0, 40.0)
  expect largest.point_at(0.0) fails :too_near_rim
  expect circle_at(0.0, 0.0, 40.00001) fails :too_near_rim
  expect circle_at(19.0, 0.0, 5.0).moved(Motion.step(0.9, 0.0)) succeeds
  expect circle_at(19.0, 0.0, 5.0).moved(Motion.step(1.1, 0.0)) fails :too_near_rim
}

test "what a circle refuses" {
  expect circle_at(0.0, 0.0, -1.0) fails :negative_radius
  expect circle_at(0.0, 0.0, F64.nan()) fails :not_finite
  expect circle_at(0.0, 0.0, 41.0) fails :too_near_rim
  expect circle_at(1.0, 0.0, 2.0)
    .intersections_with_circle(circle_at(1.0, 0.0, 2.0)) fails :same_circle
}
