import hyperbolic { IdealPoint, Line, Motion, Point, Relation }
import math { pi, tau }
import random
import ./samples {
  any_angle, any_distinct_pair, any_motion, any_neighbor, any_point, between, rounds, true_distance,
  x_axis,
}

// The line between two of twelve marks on the rim. A whole turn can be added to a mark, which names
// the same place with different rounding.
fn clock_line(from: Int, to: Int) -> Line {
  Line.between(IdealPoint.at(tau * F64(from) / 12.0), IdealPoint.at(tau * F64(to) / 12.0))
}

fn clock_relation(a: Int, b: Int, c: Int, d: Int) -> Relation {
  shared = [c, d].count(mark => mark == a or mark == b)
  inside = [c, d].count(mark => min(a, b) < mark < max(a, b))
  match (shared, inside) {
    (2, _) => :equal
    (1, _) => :meeting_at_infinity
    (_, 1) => :crossing
    else => :diverging
  }
}

test "every pair of lines on a clock face is classed by its marks, even near the rim" {
  motion = Motion.step(each(0.0, 9.0, 17.0), 0.3)
  marks = List.filled_by(144, i => (i / 12, i % 12)).filter(((from, to)) => from != to)
  firsts = marks.map(((from, to)) => clock_line(from, to).moved(motion))
  seconds = marks.map(((from, to)) => clock_line(from - 12, to + 12).moved(motion))
  for i, (a, b) in marks {
    for j, (c, d) in marks {
      expect firsts[i].relation_to(seconds[j]) == clock_relation(a, b, c, d)
    }
  }
}

// The unit normal of the plane through two points and the hyperboloid's origin.
fn plain_normal(a: Point, b: Point) -> (F64, F64, F64) {
  n = a.to_hyperboloid().cross(b.to_hyperboloid())
  size = (n.x * n.x + n.y * n.y - n.z * n.z).sqrt()
  (n.x / size, n.y / size, n.z / size)
}

test "the class, angle and distance agree with the product of the lines' normals" (seed: u32) {
  var rng = random.new(seed)
  for _ in 0..rounds {
    (a, b) = any_distinct_pair(edit rng, 3.0)
    (c, d) = any_distinct_pair(edit rng, 3.0)
    if min(true_distance(a, b), true_distance(c, d)) < 0.1 { continue }
    (m, n) = (plain_normal(a, b), plain_normal(c, d))
    product = m.0 * n.0 + m.1 * n.1 - m.2 * n.2
    (first, second) = (Line.through(a, b), Line.through(c, d))
    if product.abs() < 1.0 - 1e-6 {
      expect first.crossing_angle(second) is some(angle) and angle.cos().is_near(product, 1e-8)
      expect first.distance_to_line(second) == 0.0
    } else if product.abs() > 1.0 + 1e-6 {
      expect first.relation_to(second) == :diverging
      expect (first.distance_to_line(second).cosh() / product.abs()).is_near(1.0, 1e-8)
      expect first.intersection(second) is none
      expect first.crossing_angle(second) is none and first.shared_end(second) is none
    }
  }
}

test "two lines through a point cross there, at their angle" (seed: u32) {
  var rng = random.new(seed)
  for _ in 0..rounds {
    (motion, angle) = (any_motion(edit rng), between(edit rng, 0.3, pi - 0.3))
    point = Point.center().moved(motion)
    first = x_axis().moved(motion)
    second = x_axis().moved(Motion.rotation(angle).then(motion))

    // Shifting either line moves their crossing by more, the shallower the angle.
    margin = point.tolerance() / angle.sin()
    expect first.intersection(second) is some(found) and true_distance(found, point) <= margin
    expect second.intersection(first) is some(found) and true_distance(found, point) <= margin
    expect first.crossing_angle(second) is some(found) and found.is_near(angle, margin)
  }
}

test "lines with a point in common never diverge, and a crossing is on both" (seed: u32) {
  var rng = random.new(seed)
  for _ in 0..rounds {
    (a, b) = any_distinct_pair(edit rng, 18.0)
    c = any_point(edit rng, 18.0)
    if c.coincides_with(a) { continue }
    (first, second) = (Line.through(a, b), Line.through(c, a))
    expect first.relation_to(second) != :diverging
    if first.intersection(second) is some(point) {
      expect max(first.distance_to(point), second.distance_to(point)) <= point.tolerance()
    }
  }
}

test "two far points on one side give the same line in either order" {
  (a, b) = (Point.polar(9.0, 1.0), Point.polar(10.0, each(1.0, 1.0 + 1e-8)))
  expect Line.through(a, b).relation_to(Line.through(b, a)) == :equal
}

test "any two points give the same lines in either order, running the other way" (seed: u32) {
  var rng = random.new(seed)
  for _ in 0..rounds {
    (a, b) = any_distinct_pair(edit rng)
    for (there, back) in [
      (Line.through(a, b), Line.through(b, a)),
      (Line.bisector(a, b), Line.bisector(b, a)),
    ] {
      expect there.relation_to(back) == :equal
      expect there.start == back.end and there.end == back.start
    }
  }
}

test "a perpendicular is the same line whichever way its base runs" (seed: u32) {
  var rng = random.new(seed)
  for _ in 0..rounds {
    (a, b) = any_distinct_pair(edit rng)
    (base, point) = (Line.through(a, b), any_neighbor(edit rng, a))
    expect base.perpendicular_through(point)
        .relation_to(base.reversed().perpendicular_through(point))
      == :equal
  }
}

test "two far neighbors have the same bisector in either order" {
  (a, b) = (Point.from_half_plane(3.0, 0.0001), Point.from_half_plane(3.0002, 0.0001))
  expect Line.bisector(a, b).relation_to(Line.bisector(b, a)) == :equal
}

test "a line made from other points on it is equal to it" (seed: u32) {
  var rng = random.new(seed)
  for _ in 0..rounds {
    (a, b) = any_distinct_pair(edit rng, 5.0)
    if true_distance(a, b) < 0.1 { continue }
    expect Line.through(a, b).relation_to(Line.through(b, a.midpoint(b))) == :equal
  }
}

test "lines toward one ideal point still meet there after a motion" (seed: u32) {
  var rng = random.new(seed)
  for _ in 0..rounds {
    (end, motion) = (IdealPoint.at(any_angle(edit rng)), any_motion(edit rng, 8.0))
    first = Line.toward(any_point(edit rng, 2.0), end)
    beside = Point.polar(1.0, end.angle() + 1.0)
    if first.distance_to(beside) < 0.01 { continue }
    (a, b) = (first.moved(motion), Line.toward(beside, end).moved(motion))
    expect a.shared_end(b) == end.moved(motion) and a.reversed().shared_end(b) == end.moved(motion)
    expect a.distance_to_line(b) == 0.0
  }
}

test "ends are one only if they're within a billionth of the width" {
  nudged =
    List.filled_by(4, i => Line.between(IdealPoint.at(1.0), IdealPoint.at(F64(2 * i - 3) * 5e-10)))
  expect nudged.map(line => line.relation_to(x_axis()))
    == [:crossing, :meeting_at_infinity, :meeting_at_infinity, :diverging]
}

test "the ends of narrow lines are one only if they're within 1e-14" {
  narrow = Line.between(IdealPoint.at(0.0), IdealPoint.at(1e-7))
  nudged = [-2e-14, -0.9e-14, 0.9e-14, 2e-14].map(angle => {
    Line.between(IdealPoint.at(-1e-7), IdealPoint.at(angle))
  })

  expect nudged.map(line => line.relation_to(narrow))
    == [:diverging, :meeting_at_infinity, :meeting_at_infinity, :crossing]
}

test "a long thin triangle's sides cross at its tip once that's moved to the center" {
  tip = Point.polar(11.0, 1.0)
  (left, right) = (Line.through(Point.polar(1.0, 2.5), tip), Line.through(Point.center(), tip))
  expect left.relation_to(right) == :meeting_at_infinity

  motion = Motion.translation(tip, Point.center())
  expect left.moved(motion).intersection(right.moved(motion)) is some(found)
    and true_distance(found, Point.center()) <= hyperbolic.tolerance
}

test "lines that cross beyond the limit are classed, but their crossing is refused" {
  left = Line.between(IdealPoint.at(0.0), IdealPoint.at(1e-8))
  right = Line.between(IdealPoint.at(0.999e-8), IdealPoint.at(2e-8))
  expect left.relation_to(right) == :crossing
  expect left.intersection(right) fails :too_near_rim
}
