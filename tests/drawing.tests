// The strokes and circles that picture a figure, in the disk and the half-plane.

import hyperbolic { Arc, Circle, IdealPoint, Line, Motion, Point, Segment, Stroke }
import math { pi }
import random
import vectors { Vec2, vec2 }
import ./samples {
  angle_at_center, any_angle, any_column, any_distinct_pair, any_length, any_pair, any_point,
  between, rounds, tolerance_of, true_distance, x_axis,
}

// Returns the place that a pen has reached, a fraction of the way through drawing a stroke.
fn pen_at(stroke: Stroke, fraction: F64) -> Vec2<F64> {
  match stroke {
    :straight(from, to) => from.mix(to, fraction)
    :arc(arc) => {
      angle = arc.start_angle() + fraction * arc.sweep
      arc.center + vec2(angle.cos(), angle.sin()) * arc.radius
    }
  }
}

// Whether a stroke goes from one place to another, and passes a third on the way.
fn joins(stroke: Stroke, from: Vec2<F64>, to: Vec2<F64>, via: Vec2<F64>) -> Bool {
  miss = match stroke {
    :straight(_, _) => (via - from).cross((to - from).normalize_or_zero()).abs()
    :arc(arc) => ((via - arc.center).length() - arc.radius).abs()
  }

  // The longer way round a circle would take the pen farther than this from the ends.
  is_shorter_way = (pen_at(stroke, 0.5) - from).length() <= (to - from).length() + 1e-15
  margin = 1e-6 * (to - from).length() + 1e-14 * (1.0 + from.length())
  is_shorter_way
    and max(miss, max((pen_at(stroke, 0.0) - from).length(), (pen_at(stroke, 1.0) - to).length()))
      <= margin
}

test "a segment's stroke joins its ends by way of its midpoint" (seed: u32) {
  var rng = random.new(seed)
  for _ in 0..rounds {
    (from, to) = any_pair(edit rng)
    stroke = Segment { from, to }.to_disk()
    expect joins(stroke, from.to_disk(), to.to_disk(), from.midpoint(to).to_disk())
  }
}

test "a line's arc passes through its points, and meets the rim at right angles" (seed: u32) {
  var rng = random.new(seed)
  for _ in 0..rounds {
    (a, b) = any_distinct_pair(edit rng)
    line = Line.through(a, b)
    expect joins(line.to_disk(), line.start.to_disk(), line.end.to_disk(), a.to_disk())
    if line.to_disk() is :arc(arc) {
      expect (arc.center.length_squared() / (1.0 + arc.radius * arc.radius)).is_near(1.0, 1e-14)
    }
  }
}

test "lines and segments through the center are straight" (seed: u32) {
  var rng = random.new(seed)
  for _ in 0..rounds {
    (angle, length) = (any_angle(edit rng), 1e-9 + any_length(edit rng, 19.99))
    (point, opposite) =
      (Point.polar(length, angle), Point.polar(any_length(edit rng, 20.0), angle + pi))
    expect Line.through(Point.center(), point).to_disk() is :straight(_, _)
    expect Line.through(point, Point.center()).to_disk() is :straight(_, _)
    expect Segment { from: point, to: opposite }.to_disk() is :straight(_, _)
    expect Segment { from: point, to: Point.polar(20.0, angle) }.to_disk() is :straight(_, _)
    if not point.coincides_with(opposite) {
      expect Line.through(point, opposite).to_disk() is :straight(_, _)
    }

    // This one has been to the rim and back.
    away = Motion.step(length, any_angle(edit rng))
    expect x_axis().moved(away).moved(away.inverse()).to_disk() is :straight(_, _)
  }
}

test "two far points that are exactly in line with the center give a straight line" {
  (x, y) = each((1e6, 3e6), (1e7, 5e7))
  (inner, outer) = (Point.from_hyperboloid(x, y), Point.from_hyperboloid(2.0 * x, 2.0 * y))
  expect Line.through(inner, outer).to_disk() is :straight(from, to)
    and (to - vec2(x, y).normalize_or_zero()).length() < 1e-15
    and from == -to
}

test "a line through the center is straight, though it's made from one side" (seed: u32) {
  var rng = random.new(seed)
  for _ in 0..rounds {
    (angle, turn) = (any_angle(edit rng), Motion.rotation(any_angle(edit rng)))
    a = Point.polar(any_length(edit rng, 19.999), angle)
    b = Point.polar(any_length(edit rng, 19.999), angle)
    expect Line.toward(a, IdealPoint.at(angle)).to_disk() is :straight(_, _)
    if true_distance(a, b) <= 2.0 * tolerance_of([a, b]) { continue }
    expect Line.through(a, b).to_disk() is :straight(_, _)
    expect Line.through(a.moved(turn), b.moved(turn)).to_disk() is :straight(_, _)
  }
}

test "the bisector of two points that are equally far from the center is straight" (seed: u32) {
  var rng = random.new(seed)
  for _ in 0..rounds {
    (radius, angle) = (any_length(edit rng, 19.999), any_angle(edit rng))
    spread = (if rng.chance(0.5) { pi } else { -pi }) * 10.0.pow(-any_length(edit rng, 10.0))
    (a, b) = (Point.polar(radius, angle), Point.polar(radius, angle + spread))
    margin = tolerance_of([a, b])
    if true_distance(a, b) <= 2.0 * margin { continue }
    line = Line.bisector(a, b)
    expect line.to_disk() is :straight(_, _)
    expect line.signed_distance_to(a).is_near(true_distance(a, b) / 2.0, margin)
    expect line.signed_distance_to(b).is_near(-true_distance(a, b) / 2.0, margin)
  }
}

test "a perpendicular that runs through the center is straight" (seed: u32) {
  var rng = random.new(seed)
  for _ in 0..rounds {
    (angle, half_span) = (any_angle(edit rng), 3.0 * 10.0.pow(-any_length(edit rng, 8.5)))
    line = Line.between(IdealPoint.at(angle - half_span), IdealPoint.at(angle + half_span))
    point = Point.polar(any_length(edit rng, 19.999), angle)
    expect line.perpendicular_through(point).to_disk() is :straight(_, to)
      and (to + vec2(angle.cos(), angle.sin())).length() < 1e-14
    expect line.perpendicular_through(Point.center()).to_disk() is :straight(_, _)
  }
}

test "a line that misses the center by more than its points' rounding is an arc" {
  (radius, angle) = (each(12.0, 15.0, 18.0), each(0.0, 1.0))
  (inner, outer) = (Point.polar(radius, angle), Point.polar(radius + 1.0, angle + 1e-13))
  expect Line.through(inner, outer).to_disk() is :arc(_)
  expect Line.toward(inner, IdealPoint.at(angle + 1e-13)).to_disk() is :arc(_)
  beside = Point.polar(radius + 1e-4, angle + 1.0 / radius.sinh())
  expect Line.bisector(inner, beside).to_disk() is :arc(_)
  across = Line.toward(Point.center(), IdealPoint.at(angle)).perpendicular_through(inner)
  expect across.perpendicular_through(outer).to_disk() is :arc(_)
}

test "a line is an arc once it misses the center by more than the tolerance" {
  expect x_axis().moved(Motion.step(0.9e-6, pi / 2.0)).to_disk() is :straight(_, _)
  expect x_axis().moved(Motion.step(1.1e-6, pi / 2.0)).to_disk() is :arc(_)
}

fn level_stroke(y: F64) -> Stroke {
  Segment { from: Point.from_disk(-0.5, y), to: Point.from_disk(0.5, y) }.to_disk()
}

test "a segment is an arc once it would turn by more than 2e-6 radians" {
  expect level_stroke(1.2e-6) is :straight(_, _)
  expect level_stroke(2e-6) is :arc(arc)
    and arc.radius.is_near(312_500.0, 1.0)
    and arc.sweep.is_near(3.2e-6, 1e-12)
}

test "a quarter of the rim is joined by a quarter circle" {
  expect Line.between(IdealPoint.at(0.0), IdealPoint.at(pi / 2.0)).to_disk() is :arc(arc)
    and (arc.center - vec2(1.0, 1.0)).length() < 1e-15
    and arc.radius.is_near(1.0, 1e-15)
    and arc.sweep.is_near(-pi / 2.0, 1e-15)
}

test "a circle's pictures pass through its points" (seed: u32) {
  var rng = random.new(seed)
  for _ in 0..rounds {
    circle = Circle(any_point(edit rng, 10.0), between(edit rng, 0.0, 9.0))
    point = circle.point_at(any_angle(edit rng))
    (disk, half) = (circle.to_disk(), circle.to_half_plane())
    expect (point.to_disk() - disk.center).length().is_near(disk.radius, 1e-14)
    margin = point.tolerance() * half.center.length()
    expect (point.to_half_plane() - half.center).length().is_near(half.radius, margin)
  }
}

test "a circle's points are on it and on its pictures, out to the limit" (seed: u32) {
  var rng = random.new(seed)
  for _ in 0..rounds {
    (center, on_it) = any_pair(edit rng)
    circle = Circle(center, true_distance(center, on_it))
    (disk, half, margin) = (circle.to_disk(), circle.to_half_plane(), tolerance_of([center, on_it]))
    expect (on_it.to_disk() - disk.center).length().is_near(disk.radius, 1e-14)
    expect (on_it.to_half_plane() - half.center).length()
      .is_near(half.radius, margin * half.center.y + 1e-15 * half.center.length())

    point = circle.point_at(any_angle(edit rng)) catch :too_near_rim {
      expect true_distance(Point.center(), center) + circle.radius > 20.0
      continue
    }

    expect true_distance(center, point).is_near(circle.radius, tolerance_of([center, point]))
  }
}

test "strokes in the half-plane pass through their points" (seed: u32) {
  var rng = random.new(seed)
  for _ in 0..rounds {
    (from, to) = any_distinct_pair(edit rng, 5.0)
    middle = from.midpoint(to).to_half_plane()
    stroke = Segment { from, to }.to_half_plane()
    expect joins(stroke, from.to_half_plane(), to.to_half_plane(), middle)
    match Line.through(from, to).to_half_plane() {
      :vertical(x) => expect x.is_near(middle.x, 1e-6 * middle.y)
      :semicircle(arc) => {
        expect joins(:arc(arc), arc.from, arc.to, middle)
        expect arc.center.y == 0.0 and pen_at(:arc(arc), 0.5).y > 0.0
      }
    }
  }
}

// Whether an arc passes through a point's place in the half-plane, to within a hyperbolic distance
// and the rounding of its own center and radius.
fn passes(arc: Arc, point: Point, margin: F64) -> Bool {
  place = point.to_half_plane()
  rounding = 2e-15 * (arc.radius + arc.center.length())
  (place - arc.center).length().is_near(arc.radius, margin * place.y + rounding)
}

test "a segment in the half-plane follows its points, out to the limit" (seed: u32) {
  var rng = random.new(seed)
  for _ in 0..rounds {
    (a, b) = any_pair(edit rng)
    (point, margin) = (a.toward(b, rng.float()), tolerance_of([a, b]))
    (start, end, via) = (a.to_half_plane(), b.to_half_plane(), point.to_half_plane())
    match Segment { from: a, to: b }.to_half_plane() {
      :straight(from, to) => {
        expect from == start and to == end
        way = (to - from).normalize_or_zero()
        expect (via - from).cross(way).abs() <= (1e-6 + margin) * via.y + 1e-15 * from.length()
      }
      :arc(arc) => {
        expect arc.from == start and arc.to == end
        expect [a, point, b].all(on => passes(arc, on, margin))
        expect (pen_at(:arc(arc), 1.0) - end).length() <= 4e-15 * (arc.radius + arc.center.length())
        expect pen_at(:arc(arc), 0.5).y > 0.0
      }
    }
  }
}

test "a line in the half-plane follows its points, out to the limit" (seed: u32) {
  var rng = random.new(seed)
  for _ in 0..rounds {
    (a, b) = any_distinct_pair(edit rng)
    (line, margin) = (Line.through(a, b), tolerance_of([a, b]))
    match line.to_half_plane() {
      :vertical(x) => for place in [a.to_half_plane(), b.to_half_plane()] {
        // It may stand for a semicircle that's a billion wide.
        expect x.is_near(place.x, (margin + 2e-9 * place.y) * place.y)
      }
      :semicircle(arc) => {
        expect [a, a.midpoint(b), b].all(on => passes(arc, on, margin))
        expect arc.from.x == line.start.to_half_plane() and arc.to.x == line.end.to_half_plane()
        expect arc.center.y == 0.0 and pen_at(:arc(arc), 0.5).y > 0.0
      }
    }
  }
}

test "a semicircle is drawn as vertical only if it's a billion wide" {
  foot = IdealPoint.from_half_plane(0.0)
  (narrower, wider) = (IdealPoint.from_half_plane(0.99e9), IdealPoint.from_half_plane(1.01e9))
  expect Line.between(foot, narrower).to_half_plane() is :semicircle(_)
  expect Line.between(narrower, foot).to_half_plane() is :semicircle(_)
  expect Line.between(foot, wider).to_half_plane() == :vertical(0.0)
  expect Line.between(wider, foot).to_half_plane() == :vertical(0.0)
}

test "a segment of a semicircle that draws as vertical is still an arc" {
  (from, to) = (Point.from_half_plane(0.0, 1.0), Point.from_half_plane(9e6, 1e8))
  expect Line.through(from, to).to_half_plane() is :vertical(x) and x.is_near(0.0, 1e-6)
  expect Segment { from, to }.to_half_plane() is :arc(arc)
    and arc.to.x.is_near(9e6, 1.0)
    and arc.radius > 5e8
}

test "a line that ends at the top of the disk is vertical in the half-plane" {
  line = Line.through(Point.from_half_plane(3.0, 1.0), Point.from_half_plane(3.0, 2.0))
  expect each(line, line.reversed()).to_half_plane() is :vertical(x) and x.is_near(3.0, 1e-13)
  expect IdealPoint.at(pi / 2.0).to_half_plane() is none
}

test "lines up the half-plane from just above its axis are vertical, and don't cross" {
  left = Line.through(Point.from_half_plane(3.0, 0.0001), Point.from_half_plane(3.0, 0.0002))
  right = Line.through(Point.from_half_plane(5.0, 0.0001), Point.from_half_plane(5.0, 0.0002))
  expect left.to_half_plane() is :vertical(x) and x.is_near(3.0, 1e-14)
  expect left.relation_to(right) == :meeting_at_infinity and left.intersection(right) is none
}

test "points with the same x in the half-plane give a vertical line" (seed: u32) {
  var rng = random.new(seed)
  for _ in 0..rounds {
    (x, low, high) = any_column(edit rng)
    (from, to) = (Point.from_half_plane(x, low), Point.from_half_plane(x, high))
    expect Segment { from, to }.to_half_plane() is :straight(_, _)
    foot = IdealPoint.from_half_plane(x)
    (up, down) = (Line.through(from, to), Line.toward(from, foot))
    expect up.distance_to(from) <= from.tolerance() and up.distance_to(to) <= to.tolerance()
    expect down.distance_to(from) <= from.tolerance() and down.end == foot

    for (line, other) in [(up, to.to_hyperboloid().xy()), (down.reversed(), foot.to_disk())] {
      if line.start.to_disk() == -line.end.to_disk() {
        // A line through the center comes first, but only if the points fit that too.
        expect angle_at_center(from.to_hyperboloid().xy(), other).sin().abs() < 1.5e-15
      } else {
        expect line.to_half_plane() is :vertical(found) and found.is_near(x, from.tolerance() * low)
        expect line.end.to_half_plane() is none
      }
    }
  }
}

test "points with the same x give a vertical line, even if they're very close" {
  (x, y) = (each(3.0, -0.7), each(0.1, 5.0))
  line = Line.through(Point.from_half_plane(x, y), Point.from_half_plane(x, y + 1e-9))
  expect line.to_half_plane() is :vertical(found) and found.is_near(x, 1e-14)
  expect line.end.to_half_plane() is none
}

test "a line down to the ideal point that's below its point is vertical" {
  x = -2.811884449579808
  line = Line.toward(Point.from_half_plane(x, 3.190980891038777e-6), IdealPoint.from_half_plane(x))
  expect line.to_half_plane() is :vertical(found) and found.is_near(x, 1e-15)
}

test "points whose x differs by more than rounding give a semicircle" {
  (from, to) = (Point.from_half_plane(3.0, 0.0001), Point.from_half_plane(3.0 + 1e-12, 0.0002))
  expect Line.through(from, to).to_half_plane() is :semicircle(arc)
    and arc.radius.is_near(15_000.0, 150.0)
  expect Line.toward(to, IdealPoint.from_half_plane(3.0)).to_half_plane() is :semicircle(arc)
    and arc.radius.is_near(20_000.0, 200.0)
}
