import hyperbolic { Board, Motion, Point, polygon_area, signed_polygon_area }
import math { pi }
import random
import ./samples {
  any_angle, any_motion, any_neighbor, any_pair, any_point, between, is_same_point, pentagon,
  rounds, tolerance_of, true_distance,
}

test "a point part of the way divides the distance in that proportion" (seed: u32) {
  var rng = random.new(seed)
  for _ in 0..rounds {
    (a, b) = any_pair(edit rng)
    (whole, margin) = (true_distance(a, b), tolerance_of([a, b]))
    fraction = if rng.chance(0.2) { F64(rng.below(2)) } else { rng.float() }
    point = a.toward(b, fraction)
    expect true_distance(a, point).is_near(fraction * whole, margin)
    expect true_distance(point, b).is_near((1.0 - fraction) * whole, margin)
    expect true_distance(a, a.midpoint(b)).is_near(whole / 2.0, margin)
    expect is_same_point(a.midpoint(b), b.midpoint(a), [a, b])
  }
}

test "a fraction can go past an end, if there's a way to go and room for it" {
  (a, b) = (Point.polar(1.0, 2.0), Point.polar(2.0, 2.0))
  expect is_same_point(a.toward(b, 3.0), Point.polar(4.0, 2.0))
  expect is_same_point(a.toward(b, -2.0), Point.polar(-1.0, 2.0))
  expect a.toward(b, each(20.0, 1e308)) fails :too_near_rim
  expect a.toward(b, F64.nan()) fails :not_finite
  expect a.toward(a, 2.0) fails :same_point
  expect is_same_point(a.midpoint(a), a)
}

test "points that coincide give no way to go past either end" {
  point = Point.polar(2.0, 1.0)
  other = each(point, Point.polar(2.0 + 1e-13, 1.0))
  expect point.toward(other, each(-1.0, -1e-9, 1.0 + 1e-9, 2.0)) fails :same_point
  expect point.toward(other, each(0.0, 0.5, 1.0)).coincides_with(point)
}

test "an angle is the same wherever it's moved, and a mirror reverses its sign" (seed: u32) {
  var rng = random.new(seed)
  for _ in 0..rounds {
    (angle, motion) = (between(edit rng, -3.1, 3.1), any_motion(edit rng, 18.0))
    corner = Point.center().moved(motion)
    (from, to) = (Point.polar(1.0, 0.0).moved(motion), Point.polar(1.9, angle).moved(motion))
    margin = tolerance_of([from, to])
    expect corner.signed_angle(from, to)
      .is_near(if motion.is_mirrored { -angle } else { angle }, margin)
    expect corner.angle_between(to, from).is_near(angle.abs(), margin)
  }
}

test "an angle or a placement needs distinct points" {
  (a, b) = (Point.polar(1.0, 2.0), Point.center())
  expect a.angle_between(a, b) fails :same_point
  expect a.angle_between(b, a) fails :same_point
  expect Motion.placement(a, a) fails :same_point
}

test "a rotation turns the points around its pivot by its angle" (seed: u32) {
  var rng = random.new(seed)
  for _ in 0..rounds {
    (frame, angle) = (any_motion(edit rng, 18.0), between(edit rng, -3.1, 3.1))
    (pivot, point) =
      (Point.center().moved(frame), Point.polar(1.9, any_angle(edit rng)).moved(frame))
    moved = point.moved(Motion.rotation(angle, pivot))
    expect pivot.signed_angle(point, moved).is_near(angle, tolerance_of([pivot, point, moved]))
  }
}

test "a translation slides along the line from one point to the other" (seed: u32) {
  var rng = random.new(seed)
  for _ in 0..rounds {
    (a, b) = any_pair(edit rng)
    slide = Motion.translation(a, b)
    expect is_same_point(a.moved(slide), b, [a]) and not slide.is_mirrored

    // If it twisted, then a point just behind the start wouldn't arrive just behind the end.
    (c, d) = any_pair(edit rng, 17.0)
    if true_distance(c, d) < 0.5 { continue }
    behind = 1.0 / true_distance(c, d)
    arrived = c.toward(d, -behind).moved(Motion.translation(c, d))
    expect is_same_point(arrived, c.toward(d, 1.0 - behind), [c, d, c.toward(d, -behind)])
  }
}

test "a translation that goes almost nowhere doesn't twist" (seed: u32) {
  fraction = each(0.0, 1e-12, 1e-9)
  var rng = random.new(seed)
  for _ in 0..rounds {
    start = any_point(edit rng, 18.0)
    bystander = any_neighbor(edit rng, start)
    end = start.toward(bystander, fraction)
    drift = true_distance(bystander.moved(Motion.translation(start, end)), bystander)
    expect drift <= true_distance(start, end) + tolerance_of([start, bystander])
  }
}

test "a placement takes the x axis through both points" (seed: u32) {
  radius = each(9.0, 19.999)
  var rng = random.new(seed)
  for _ in 0..rounds {
    (a, b) = any_pair(edit rng, radius)
    if a.coincides_with(b) { continue }
    (frame, whole) = (Motion.placement(a, b), true_distance(a, b))
    along = Point.polar(min(whole, 19.999), 0.0)
    (ahead, margin) = (along.moved(frame), tolerance_of([a, b, along]))
    expect is_same_point(Point.center().moved(frame), a) and not frame.is_mirrored
    expect true_distance(ahead, b).is_near(max(whole - 19.999, 0.0), margin)
    if whole <= 19.999 { expect is_same_point(ahead, b, [a]) }
  }
}

test "a triangle's area is what its angles lack of pi" (seed: u32) {
  var rng = random.new(seed)
  for _ in 0..rounds {
    (a, b) = any_pair(edit rng)
    c = any_point(edit rng)
    if [(a, b), (b, c), (c, a)].any(((p, q)) => true_distance(p, q) < 0.5) { continue }
    angles = a.angle_between(b, c) + b.angle_between(c, a) + c.angle_between(a, b)
    expect polygon_area([a, b, c]).is_near(pi - angles, 3.0 * tolerance_of([a, b, c]))
  }
}

test "a right-angled pentagon has an area of pi / 2 wherever it is" (seed: u32) {
  var rng = random.new(seed)
  motion = any_motion(edit rng, 19.0)
  corners = pentagon().map(corner => corner.moved(motion))
  (area, margin) = (if motion.is_mirrored { -pi / 2.0 } else { pi / 2.0 }, tolerance_of(corners))
  expect signed_polygon_area(corners).is_near(area, margin)
  expect signed_polygon_area(corners.reversed()).is_near(-area, margin)
  expect polygon_area(corners).is_near(pi / 2.0, margin)
}

test "a dent is taken out of a polygon's area" {
  (a, b, c) = (Point.polar(3.0, 0.0), Point.polar(3.0, 2.0), Point.polar(3.0, 4.0))
  dent = Point.polar(0.1, 1.0)
  expected = polygon_area([a, b, c]) - polygon_area([a, b, dent])
  expect polygon_area([a, dent, b, c]).is_near(expected, 1e-14)
}

test "where a polygon's sides cross, each region counts by how often it's wound around" {
  corners = Board(5, 4).corners()
  (order, area) = each<(List<Int>, F64)>(
    ([0, 2, 4, 1, 3], 0.823355),
    ([0, 3, 1, 4, 2], -0.823355),
    ([0, 1, 2, 3, 4, 0, 1, 2, 3, 4], pi),
    ([0, 1, 3, 2], 0.0),
  )
  vertices = order.map(i => corners[i])
  expect signed_polygon_area(vertices).is_near(area, 1e-6)
  expect polygon_area(vertices).is_near(area.abs(), 1e-6)
}

test "a tiny triangle has its Euclidean area" {
  corners = [Point.center(), Point.polar(3e-6, 0.0), Point.polar(4e-6, pi / 2.0)]
  expect polygon_area(corners.map(corner => corner.moved(Motion.step(2.0, 1.0))))
    .is_near(6e-12, 1e-19)
}

test "fewer than three vertices have no area" {
  (a, b) = (Point.polar(1.0, 2.0), Point.polar(2.0, 1.0))
  expect polygon_area([]) == 0.0 and polygon_area([a]) == 0.0 and polygon_area([a, b]) < 1e-15
  expect signed_polygon_area([Point.polar(10.0, 1.0), Point.polar(10.0, 1.0001)]) == 0.0
}
