import hyperbolic { IdealPoint, Point, Refusal, max_radius }
import math { pi }
import random
import ./samples { any_pair, any_point, rounds, tolerance_of, true_distance }

test "a point has its textbook coordinates in each model" {
  point = Point.from_disk(0.0, 0.5)
  expect (point.to_hyperboloid().y).is_near(4.0 / 3.0, 1e-15)
  expect (point.to_hyperboloid().z).is_near(5.0 / 3.0, 1e-15)
  expect point.to_klein().y.is_near(0.8, 1e-15)
  expect point.to_half_plane().y.is_near(3.0, 1e-15)
  expect point.distance_to(Point.center()).is_near(3.0.ln(), 1e-15)

  right = Point.from_disk(0.5, 0.0).to_half_plane()
  expect right.x.is_near(0.8, 1e-15) and right.y.is_near(0.6, 1e-15)
  expect Point.from_half_plane(0.0, 1.0) == Point.center()
}

test "a point comes back from each model" (seed: u32) {
  var rng = random.new(seed)
  for _ in 0..rounds {
    point = any_point(edit rng)
    (disk, half, sheet) = (point.to_disk(), point.to_half_plane(), point.to_hyperboloid())
    expect true_distance(Point.from_disk(disk.x, disk.y), point) <= point.tolerance()
    expect true_distance(Point.from_half_plane(half.x, half.y), point) <= point.tolerance()
    expect Point.from_hyperboloid(sheet.x, sheet.y) == point

    near = any_point(edit rng, 10.0)
    klein = near.to_klein()
    expect true_distance(Point.from_klein(klein.x, klein.y), near) <= hyperbolic.tolerance
  }
}

test "a point comes back from the Klein disk as well as its crowding allows" (seed: u32) {
  var rng = random.new(seed)
  for _ in 0..rounds {
    point = any_point(edit rng, 10.0)
    (klein, height) = (point.to_klein(), point.to_hyperboloid().z)
    back = Point.from_klein(klein.x, klein.y)
    expect true_distance(back, point) <= 1e-12 + 1e-15 * height * height
    expect back.coincides_with(point) or true_distance(Point.center(), point) > 4.5
  }
}

test "a point has Klein coordinates, even if it's too far out to come back from them" {
  klein = Point.polar(12.0, 1.0).to_klein()
  expect klein.x.is_near(0.540302, 1e-6) and klein.y.is_near(0.841471, 1e-6)
  expect Point.from_klein(klein.x, klein.y) fails :too_near_rim
}

test "an ideal point comes back from the half-plane" {
  x = each(0.0, 1.0, -0.3, 250.0)
  expect IdealPoint.from_half_plane(x).to_half_plane() is some(back) and back.is_near(x, 1e-10)
  expect IdealPoint.from_half_plane(1.0).angle() == 0.0
  expect IdealPoint.from_half_plane(each(1e15, -1e308)).to_half_plane() is none
  expect IdealPoint.from_half_plane(F64.infinity()) fails :not_finite
}

// Most other tests take their margins from these, so they would all loosen along with them.
test "the tolerance is what the README says" {
  expect hyperbolic.tolerance == 1e-6 and max_radius == 20.0
  expect Point.center().tolerance().is_near(1e-12, 1e-14)
  expect Point.polar(10.0, 1.0).tolerance().is_near(4.5e-11, 1e-12)
  expect Point.polar(20.0, 1.0).tolerance().is_near(0.97e-6, 1e-8)
}

test "distance agrees with the reference, in either order" (seed: u32) {
  var rng = random.new(seed)
  for _ in 0..rounds {
    (a, b) = any_pair(edit rng)
    expect a.distance_to(b).is_near(true_distance(a, b), tolerance_of([a, b]))
    expect a.distance_to(b) == b.distance_to(a)
    expect a.distance_to(a) == 0.0
  }
}

test "the farthest points are accepted, in every direction" {
  for degrees in 0..180 {
    angle = F64(degrees).to_radians()
    across = Point.polar(max_radius, angle).distance_to(Point.polar(max_radius, angle + pi))
    expect across.is_near(2.0 * max_radius, 1e-12)
  }
}

test "a point too near the rim is refused" {
  expect Point.polar(each(20.00001, -21.0, 1e300), each(0.0, 1.0)) fails :too_near_rim
  expect Point.from_disk(0.0, 1.0 - 4e-9) fails :too_near_rim
  expect Point.from_disk(0.0, 1.0 - 5e-9) succeeds
  expect Point.from_klein(10.01.tanh(), 0.0) fails :too_near_rim
  expect Point.from_hyperboloid(1e300, 0.0) fails :too_near_rim
}

test "the half-plane has a rim on every side" {
  (x, y) = each((0.0, 1e-9), (0.0, 5e-324), (0.0, 1e9), (1e5, 1.0), (1e308, 1e-308))
  expect Point.from_half_plane(x, y) fails :too_near_rim
}

test "coordinates outside a model are refused" {
  x = each(1.0, -2.0, 1e300)
  expect Point.from_disk(x, 0.0) fails :outside_model
  expect Point.from_klein(0.0, x) fails :outside_model
  expect Point.from_disk(0.8, 0.8) fails :outside_model
  expect Point.from_half_plane(x, each(0.0, -1.0)) fails :outside_model
}

test "a number that isn't finite is refused" {
  bad = each(F64.nan(), F64.infinity(), -F64.infinity())
  (x, y) = each((bad, 0.5), (0.5, bad))
  expect Point.polar(x, y) fails :not_finite
  expect Point.from_disk(x, y) fails :not_finite
  expect Point.from_klein(x, y) fails :not_finite
  expect Point.from_half_plane(x, y) fails :not_finite
  expect Point.from_hyperboloid(x, y) fails :not_finite
}

test "a number that isn't finite is refused as that, even below the half-plane" {
  expect Point.from_half_plane(F64.nan(), -1.0) fails :not_finite
}

test "a refusal says what was wrong" {
  expect "{Refusal.too_near_rim}" == "that's too near the rim to represent reliably"
}

test "points coincide only if rounding could be what separates them" {
  expect Point.polar(3.0, 1.0).coincides_with(Point.polar(3.0, 1.0 + 2.0 * pi))
  expect not Point.center().coincides_with(Point.polar(1e-9, 0.0))
}
