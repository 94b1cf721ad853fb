// When a line is made or drawn vertical in the half-plane.

import hyperbolic { IdealPoint, Line, Point, Segment }
import math { pi }
import random
import ./samples { angle_at_center, any_column, rounds }

test "a line that ends at the top of the disk is vertical in the half-plane" {
  line = Line.through(Point.from_half_plane(3.0, 1.0), Point.from_half_plane(3.0, 2.0))
  expect each(line, line.reversed()).to_half_plane() is :vertical(x) and x.is_near(3.0, 1e-13)
  expect IdealPoint.at(pi / 2.0).to_half_plane() is none
}

test "lines up the half-plane from just above its axis are vertical, and don't cross" {
  left = Line.through(Point.from_half_plane(3.0, 0.0001), Point.from_half_plane(3.0, 0.0002))
  right = Line.through(Point.from_half_plane(5.0, 0.0001), Point.from_half_plane(5.0, 0.0002))
  expect left.to_half_plane() is :vertical(x) and x.is_near(3.0, 1e-14)
  expect left.relation_to(right) == :meeting_at_infinity and left.intersection(right) is none
}

test "points with the same x in the half-plane give a vertical line" (seed: u32) {
  var rng = random.new(seed)
  for _ in 0..rounds {
    (x, low, high) = any_column(edit rng)
    (from, to) = (Point.from_half_plane(x, low), Point.from_half_plane(x, high))
    expect Segment { from, to }.to_half_plane() is :straight(_, _)
    foot = IdealPoint.from_half_plane(x)
    (up, down) = (Line.through(from, to), Line.toward(from, foot))
    expect up.distance_to(from) <= from.tolerance() and up.distance_to(to) <= to.tolerance()
    expect down.distance_to(from) <= from.tolerance() and down.end == foot

    for (line, other) in [(up, to.to_hyperboloid().xy()), (down.reversed(), foot.to_disk())] {
      if line.start.to_disk() == -line.end.to_disk() {
        // A line through the center comes first, but only if the points fit that too.
        expect angle_at_center(from.to_hyperboloid().xy(), other).sin().abs() < 1.5e-15
      } else {
        expect line.to_half_plane() is :vertical(found) and found.is_near(x, from.tolerance() * low)
        expect line.end.to_half_plane() is none
      }
    }
  }
}

test "points with the same x give a vertical line, even if they're very close" {
  (x, y) = (each(3.0, -0.7), each(0.1, 5.0))
  line = Line.through(Point.from_half_plane(x, y), Point.from_half_plane(x, y + 1e-9))
  expect line.to_half_plane() is :vertical(found) and found.is_near(x, 1e-14)
  expect line.end.to_half_plane() is none
}

test "a line down to the ideal point that's below its point is vertical" {
  x = -2.811884449579808
  line = Line.toward(Point.from_half_plane(x, 3.190980891038777e-6), IdealPoint.from_half_plane(x))
  expect line.to_half_plane() is :vertical(found) and found.is_near(x, 1e-15)
}

test "points whose x differs by more than rounding give a semicircle" {
  (from, to) = (Point.from_half_plane(3.0, 0.0001), Point.from_half_plane(3.0 + 1e-12, 0.0002))
  expect Line.through(from, to).to_half_plane() is :semicircle(arc)
    and arc.radius.is_near(15_000.0, 150.0)
  expect Line.toward(to, IdealPoint.from_half_plane(3.0)).to_half_plane() is :semicircle(arc)
    and arc.radius.is_near(20_000.0, 200.0)
}

test "a line is made vertical just when a point is within 1e-15 · cosh(r) of that" {
  // Lower points than these can be in line with the center too, which comes first.
  (x, y) = each((0.01, 1e-6), (-0.02, 1e-6), (0.001, 1e-5))
  (share, is_vertical) = each((0.98, true), (1.02, false))
  (lower, above) = (Point.from_half_plane(x, y), Point.from_half_plane(x, 2.0 * y))
  higher = Point.from_half_plane(x + share * 1e-15 * above.to_hyperboloid().z * 2.0 * y, 2.0 * y)
  expect (Line.through(lower, higher).to_half_plane() is :vertical(_)) == is_vertical
  down = Line.toward(higher, IdealPoint.from_half_plane(x))
  expect (down.to_half_plane() is :vertical(_)) == is_vertical
}

test "a semicircle is drawn as vertical only if it's a billion wide" {
  foot = IdealPoint.from_half_plane(0.0)
  (narrower, wider) = (IdealPoint.from_half_plane(0.99e9), IdealPoint.from_half_plane(1.01e9))
  expect Line.between(foot, narrower).to_half_plane() is :semicircle(_)
  expect Line.between(narrower, foot).to_half_plane() is :semicircle(_)
  expect Line.between(foot, wider).to_half_plane() == :vertical(0.0)
  expect Line.between(wider, foot).to_half_plane() == :vertical(0.0)
}

test "a segment of a semicircle that draws as vertical is still an arc" {
  (from, to) = (Point.from_half_plane(0.0, 1.0), Point.from_half_plane(9e6, 1e8))
  expect Line.through(from, to).to_half_plane() is :vertical(x) and x.is_near(0.0, 1e-6)
  expect Segment { from, to }.to_half_plane() is :arc(arc)
    and arc.to.x.is_near(9e6, 1.0)
    and arc.radius > 5e8
}
