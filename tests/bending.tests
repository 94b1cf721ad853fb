// How far a straight or vertical line can bend once its points have been moved, and what to do
// instead, as README.md gives them.

import hyperbolic { IdealPoint, Line, Motion, Point }
import math { pi }
import random
import vectors { vec2 }
import ./samples {
  any_angle, any_column, any_length, any_line, any_motion_for, any_point, any_point_on, between,
  rounds, tolerance_of, true_distance,
}

// Returns the line through two points that are a unit apart at an angle, once each has taken a
// step of 3 toward the center.
fn line_after_step(inner: F64, angle: F64 = 0.7) -> Line {
  step = Motion.step(-3.0, angle)
  Line.through(Point.polar(inner, angle).moved(step), Point.polar(inner + 1.0, angle).moved(step))
}

test "a line through far points is straight, and stays so when the line itself is moved" {
  line = Line.through(Point.polar(19.0, 0.7), Point.polar(20.0, 0.7))
  expect each(line, line.moved(Motion.step(-5.0, 0.7))).to_disk() is :straight(from, to)
    and (from - vec2(-0.764842, -0.644218)).length() < 1e-6
    and (to - vec2(0.764842, 0.644218)).length() < 1e-6
}

test "one move of its points can bend a straight line, if they were far enough out" {
  expect line_after_step(12.0).to_disk() is :straight(_, _)
  expect line_after_step(19.0).to_disk() is :arc(_)
  expect line_after_step(19.0).distance_to(Point.center()).is_near(0.053, 0.001)
}

test "README.md's table of how far moved points miss the center holds at any angle" {
  (inner, limit) = each((9.0, 1.6e-8), (12.0, 6.2e-6), (14.0, 3.4e-4), (17.0, 0.14), (19.0, 2.7))
  for tenths in 0..63 {
    expect line_after_step(inner, F64(tenths) / 10.0).distance_to(Point.center()) <= limit
  }
}

test "one move of its points can make a vertical line a semicircle" {
  (a, b) = (Point.from_half_plane(3.0, 1e-6), Point.from_half_plane(3.0, 2e-6))
  up = Motion.translation(a, Point.from_half_plane(3.0, 1e-5))
  expect Line.through(a, b).to_half_plane() is :vertical(_)
  expect Line.through(a.moved(up), b.moved(up)).to_half_plane() is :semicircle(arc)
    and arc.radius.is_near(21_000.0, 500.0)
}

// Takes two points and a place that are all on one line, and moves them by each motion in turn. It
// returns how much of README.md's limit the points' line then misses the place by.
fn share_of_limit(first: Point, second: Point, place: Point, motions: [Motion]) -> F64 {
  var a = first, b = second, c = place, a_error = 0.0, b_error = 0.0
  for motion in motions {
    (next_a, next_b) = (a.moved(motion), b.moved(motion))
    a_error += tolerance_of([a, next_a])
    b_error += tolerance_of([b, next_b])
    (a, b, c) = (next_a, next_b, c.moved(motion))
  }

  (u, v, d) = (true_distance(c, a), true_distance(c, b), true_distance(a, b))
  Line.through(a, b).distance_to(c) / ((a_error * v.sinh() + b_error * u.sinh()) / d.sinh()).asinh()
}

test "points that are moved along a diameter miss the center by no more than the limit" (
  seed: u32,
) {
  var rng = random.new(seed), worst = 0.0
  for _ in 0..rounds {
    (angle, outer) = (any_angle(edit rng), any_length(edit rng, 19.999))
    inner = outer - 1e-4 - any_length(edit rng, if rng.chance(0.5) { 2.0 } else { outer + 19.0 })

    // Each step leaves the points, and the place that ends up at the center, in range.
    var steps = List<Motion>(), shift = 0.0
    for _ in 0..rng.between(1, 10) {
      next = between(edit rng, max(-19.0 - inner, -9.0), min(19.999 - outer, 9.0))
      steps.push(Motion.step(next - shift, angle))
      shift = next
    }

    (a, b) = (Point.polar(inner, angle), Point.polar(outer, angle))
    worst = max(worst, share_of_limit(a, b, Point.polar(-shift, angle), steps))
  }

  expect worst <= 1.0
}

test "a line from a moved point to an ideal point misses by no more than the limit" (seed: u32) {
  var rng = random.new(seed)
  for _ in 0..rounds {
    (angle, before, after) =
      (any_angle(edit rng), any_length(edit rng, 19.999), any_length(edit rng, 19.999))
    start = Point.polar(before, angle)
    point = start.moved(Motion.step(after - before, angle))
    limit = (tolerance_of([start, point]) * after.exp()).asinh()
    expect Line.toward(point, IdealPoint.at(angle)).distance_to(Point.center()) <= limit
  }
}

test "moved points with the same x miss their vertical by no more than the limit" (seed: u32) {
  var rng = random.new(seed), worst = 0.0
  for _ in 0..rounds {
    (x, low, high) = any_column(edit rng)
    (a, b) = (Point.from_half_plane(x, low), Point.from_half_plane(x, high))

    // This scales the half-plane, so the points keep the same x.
    scale = Motion.step(between(edit rng, -10.0, 10.0), pi / 2.0)
    share = {
      place = Point.from_half_plane(x, high * between(edit rng, -5.0, 20.0).exp())
      share_of_limit(a, b, place, [scale])
    } catch :too_near_rim {
      continue
    }

    worst = max(worst, share)
  }

  expect 0.0 < worst <= 1.0
}

test "points of any line miss it by no more than the limit, after any motions" (seed: u32) {
  var rng = random.new(seed), worst = 0.0
  for _ in 0..rounds {
    line = any_line(edit rng)
    (a, b) = (any_point_on(edit rng, line), any_point_on(edit rng, line))
    if true_distance(a, b) <= 1e-4 { continue }
    first = any_motion_for(edit rng, a)
    var motions: List<Motion> = [first]
    if rng.chance(0.5) { motions.push(any_motion_for(edit rng, a.moved(first))) }
    share = share_of_limit(a, b, any_point_on(edit rng, line), motions) catch :too_near_rim {
      continue
    }

    worst = max(worst, share)
  }

  expect 0.0 < worst <= 1.0
}

test "a line through the center or toward the top is straight, wherever its point has been" (
  seed: u32,
) {
  var rng = random.new(seed)
  for _ in 0..rounds {
    start = any_point(edit rng)
    point = start.moved(any_motion_for(edit rng, start))
    expect Line.toward(point, IdealPoint.at(pi / 2.0)).to_half_plane() is :vertical(_)
    if point.coincides_with(Point.center()) { continue }
    expect Line.through(Point.center(), point).to_disk() is :straight(_, _)
  }
}

test "a diameter that's moved along itself by up to 19 stays straight" (seed: u32) {
  var rng = random.new(seed)
  for _ in 0..rounds {
    (angle, inner) = (any_angle(edit rng), any_length(edit rng, 18.999))
    line = Line.through(Point.polar(inner, angle), Point.polar(inner + 1.0, angle))
    step = Motion.step(any_length(edit rng, 38.0) - 19.0, angle)
    expect line.moved(step).to_disk() is :straight(_, _)
  }
}
