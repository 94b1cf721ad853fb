import hyperbolic { IdealPoint, Line, Motion, Point }
import math { pi }
import random
import ./samples {
  any_angle, any_distinct_pair, any_motion, any_motion_for, any_point, between, is_same_point,
  rounds, tolerance_of, true_distance, x_axis,
}
import vectors { vec2 }

test "a line passes through the points that it was made from" (seed: u32) {
  var rng = random.new(seed)
  for _ in 0..rounds {
    (a, b) = any_distinct_pair(edit rng)
    (line, margin) = (Line.through(a, b), tolerance_of([a, b]))
    expect line.distance_to(a) <= margin and line.distance_to(b) <= margin
    expect line.distance_to(a.midpoint(b)) <= margin
    expect is_same_point(line.nearest_point(a), a, [b])
  }
}

test "a line runs from its first point to its second" {
  line = Line.through(Point.center(), Point.polar(2.0, 1.0))
  expect line.end.angle().is_near(1.0, 1e-15) and line.start.angle().is_near(1.0 - pi, 1e-15)
  expect line.signed_distance_to(Point.polar(3.0, 1.0 + pi / 2.0)).is_near(3.0, 1e-14)
  expect line.reversed().signed_distance_to(Point.polar(3.0, 1.0 + pi / 2.0)).is_near(-3.0, 1e-14)
}

test "a point's distance from a line is positive on both sides" {
  expect x_axis().distance_to(Point.polar(each(3.0, -3.0), pi / 2.0)).is_near(3.0, 1e-14)
}

test "a line through points on both sides of the center has exactly opposite ends" (seed: u32) {
  var rng = random.new(seed)
  angle = any_angle(edit rng)
  line = Line.through(Point.polar(-between(edit rng, 0.1, 19.0), angle), Point.polar(2.0, angle))
  expect line.start.to_disk() == -line.end.to_disk()
}

// This is divided by e with each unit that a point travels toward the ideal point.
fn remoteness(point: Point, end: IdealPoint) -> F64 {
  (end.to_disk() - point.to_disk()).length_squared() * (1.0 + point.to_hyperboloid().z)
}

test "a line runs from its first point to its second, wherever they are" (seed: u32) {
  var rng = random.new(seed)
  for _ in 0..rounds {
    (a, b) = any_distinct_pair(edit rng)
    end = Line.through(a, b).end
    expect remoteness(b, end) < remoteness(a, end)
  }
}

test "a line toward an ideal point passes through its point and ends there" (seed: u32) {
  var rng = random.new(seed)
  for _ in 0..rounds {
    (point, end) = (any_point(edit rng), IdealPoint.at(any_angle(edit rng)))
    line = Line.toward(point, end)
    expect line.end == end and line.distance_to(point) <= point.tolerance()
  }
}

test "a moved line passes through its moved points" (seed: u32) {
  var rng = random.new(seed)
  for _ in 0..rounds {
    (a, b) = any_distinct_pair(edit rng)
    motion = any_motion_for(edit rng, a)
    moved = a.moved(motion)
    line = Line.through(a, b).moved(motion) catch :too_near_rim {
      expect motion.displacement() > hyperbolic.max_radius
      continue
    }

    expect line.distance_to(moved) <= tolerance_of([a, moved])
  }
}

test "a line that's slid along itself stays put, until that would be a guess" (seed: u32) {
  var rng = random.new(seed)
  angle = any_angle(edit rng)
  line = Line.through(Point.center(), Point.polar(1.0, angle))
  for length in 0..=40 {
    slide = Motion.step(F64(length), angle)
    if length <= 20 {
      expect line.moved(slide).distance_to(Point.center()) <= hyperbolic.tolerance
      expect (line.start.moved(slide).to_disk() - line.start.to_disk()).length()
        <= hyperbolic.tolerance
    } else {
      expect line.moved(slide) fails :too_near_rim
      expect line.start.moved(slide) fails :too_near_rim
    }
  }
}

test "a long motion can carry a line right across the plane" {
  upright = x_axis().perpendicular_through(Point.polar(-19.0, 0.0))
  expect upright.moved(Motion.step(38.0)).distance_to(Point.polar(19.0, 0.0))
    <= hyperbolic.tolerance
}

test "a point's distance, foot, perpendicular and reflection, for a line anywhere" (seed: u32) {
  var rng = random.new(seed)
  for _ in 0..rounds {
    // The figure is drawn on the x axis, where the answers are plain, and then moved.
    (along, aside) = (between(edit rng, -2.0, 2.0), between(edit rng, -2.0, 2.0))
    motion = any_motion(edit rng, 15.9)
    frame = Motion.step(along).then(motion)
    (foot, point) = (Point.center().moved(frame), Point.polar(aside, pi / 2.0).moved(frame))
    image = Point.polar(-aside, pi / 2.0).moved(frame)
    (line, margin) = (x_axis().moved(motion), 4.0 * tolerance_of([foot, point, image]))

    expect line.signed_distance_to(point)
      .is_near(if motion.is_mirrored { -aside } else { aside }, margin)
    expect true_distance(line.nearest_point(point), foot) <= margin
    expect line.perpendicular_through(point).distance_to(foot) <= margin
    expect line.perpendicular_through(point).distance_to(point) <= margin
    expect true_distance(point.moved(Motion.reflection(line)), image) <= margin
  }
}

test "a perpendicular crosses from right to left" {
  expect x_axis().perpendicular_through(Point.center()).end.angle().is_near(pi / 2.0, 1e-15)
}

test "a bisector is halfway between two points, and reflects one onto the other" (seed: u32) {
  var rng = random.new(seed)
  for _ in 0..rounds {
    (a, b) = any_distinct_pair(edit rng)
    (line, margin) = (Line.bisector(a, b), tolerance_of([a, b]))
    expect line.signed_distance_to(a).is_near(true_distance(a, b) / 2.0, margin)
    expect line.signed_distance_to(b).is_near(-true_distance(a, b) / 2.0, margin)
    expect is_same_point(a.moved(Motion.reflection(line)), b, [a])
  }
}

test "a line needs two points, and has to come within range" {
  (point, end) = (Point.polar(3.0, 1.0), IdealPoint.at(1.0))
  expect Line.through(point, point) fails :same_point
  expect Line.bisector(point, point) fails :same_point
  expect Line.between(end, end) fails :same_point
  expect Line.between(end, IdealPoint.at(1.0 + 8e-9)) fails :too_near_rim
  expect Line.between(end, IdealPoint.at(1.0 + 9e-9)) succeeds
  expect x_axis().moved(Motion.step(each(20.1, 40.0), pi / 2.0)) fails :too_near_rim
  expect IdealPoint.at(F64.nan()) fails :not_finite
}

test "points that coincide are refused, even where their line would go through the center" {
  (point, beyond) = (Point.polar(1.0, 0.0), Point.polar(1.0000000000001, 0.0))
  expect point != beyond
  expect Line.through(point, beyond) fails :same_point
  expect Line.bisector(point, beyond) fails :same_point
  expect Motion.placement(point, beyond) fails :same_point
  expect Line.bisector(point, Point.polar(1.0, 1e-13)) fails :same_point

  expect Line.through(point, Point.polar(1.00000000001, 0.0)).to_disk() is :straight(from, to)
    and (from - vec2(-1.0, 0.0)).length() <= 1e-6
    and (to - vec2(1.0, 0.0)).length() <= 1e-6
}
