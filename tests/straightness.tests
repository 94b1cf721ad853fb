// When a line is made to go through the center, and when a line or a segment draws as straight.

import hyperbolic { IdealPoint, Line, Motion, Point, Segment, Stroke }
import math { pi }
import random
import vectors { vec2 }
import ./samples {
  angle_at_center, any_angle, any_length, between, rounds, tolerance_of, true_distance, x_axis,
}

test "lines and segments through the center are straight" (seed: u32) {
  var rng = random.new(seed)
  for _ in 0..rounds {
    (angle, length) = (any_angle(edit rng), 1e-9 + any_length(edit rng, 19.99))
    (point, opposite) =
      (Point.polar(length, angle), Point.polar(any_length(edit rng, 20.0), angle + pi))
    expect Line.through(Point.center(), point).to_disk() is :straight(_, _)
    expect Line.through(point, Point.center()).to_disk() is :straight(_, _)
    expect Segment { from: point, to: opposite }.to_disk() is :straight(_, _)
    expect Segment { from: point, to: Point.polar(20.0, angle) }.to_disk() is :straight(_, _)
    if not point.coincides_with(opposite) {
      expect Line.through(point, opposite).to_disk() is :straight(_, _)
    }

    // This one has been to the rim and back.
    away = Motion.step(length, any_angle(edit rng))
    expect x_axis().moved(away).moved(away.inverse()).to_disk() is :straight(_, _)
  }
}

test "two far points that are exactly in line with the center give a straight line" {
  (x, y) = each((1e6, 3e6), (1e7, 5e7))
  (inner, outer) = (Point.from_hyperboloid(x, y), Point.from_hyperboloid(2.0 * x, 2.0 * y))
  expect Line.through(inner, outer).to_disk() is :straight(from, to)
    and (to - vec2(x, y).normalize_or_zero()).length() < 1e-15
    and from == -to
}

test "a line through the center is straight, though it's made from one side" (seed: u32) {
  var rng = random.new(seed)
  for _ in 0..rounds {
    (angle, turn) = (any_angle(edit rng), Motion.rotation(any_angle(edit rng)))
    a = Point.polar(any_length(edit rng, 19.999), angle)
    b = Point.polar(any_length(edit rng, 19.999), angle)
    expect Line.toward(a, IdealPoint.at(angle)).to_disk() is :straight(_, _)
    if true_distance(a, b) <= 2.0 * tolerance_of([a, b]) { continue }
    expect Line.through(a, b).to_disk() is :straight(_, _)
    expect Line.through(a.moved(turn), b.moved(turn)).to_disk() is :straight(_, _)
  }
}

test "the bisector of two points that are equally far from the center is straight" (seed: u32) {
  var rng = random.new(seed)
  for _ in 0..rounds {
    (radius, angle) = (any_length(edit rng, 19.999), any_angle(edit rng))
    spread = (if rng.chance(0.5) { pi } else { -pi }) * 10.0.pow(-any_length(edit rng, 10.0))
    (a, b) = (Point.polar(radius, angle), Point.polar(radius, angle + spread))
    margin = tolerance_of([a, b])
    if true_distance(a, b) <= 2.0 * margin { continue }
    line = Line.bisector(a, b)
    expect line.to_disk() is :straight(_, _)
    expect line.signed_distance_to(a).is_near(true_distance(a, b) / 2.0, margin)
    expect line.signed_distance_to(b).is_near(-true_distance(a, b) / 2.0, margin)
  }
}

test "a perpendicular that runs through the center is straight" (seed: u32) {
  var rng = random.new(seed)
  for _ in 0..rounds {
    (angle, half_span) = (any_angle(edit rng), 3.0 * 10.0.pow(-any_length(edit rng, 8.5)))
    line = Line.between(IdealPoint.at(angle - half_span), IdealPoint.at(angle + half_span))
    point = Point.polar(any_length(edit rng, 19.999), angle)
    expect line.perpendicular_through(point).to_disk() is :straight(_, to)
      and (to + vec2(angle.cos(), angle.sin())).length() < 1e-14
    expect line.perpendicular_through(Point.center()).to_disk() is :straight(_, _)
  }
}

test "a line that misses the center by more than its points' rounding is an arc" {
  (radius, angle) = (each(12.0, 15.0, 18.0), each(0.0, 1.0))
  (inner, outer) = (Point.polar(radius, angle), Point.polar(radius + 1.0, angle + 1e-13))
  expect Line.through(inner, outer).to_disk() is :arc(_)
  expect Line.toward(inner, IdealPoint.at(angle + 1e-13)).to_disk() is :arc(_)
  beside = Point.polar(radius + 1e-4, angle + 1.0 / radius.sinh())
  expect Line.bisector(inner, beside).to_disk() is :arc(_)
  across = Line.toward(Point.center(), IdealPoint.at(angle)).perpendicular_through(inner)
  expect across.perpendicular_through(outer).to_disk() is :arc(_)
}

test "far points whose line really misses the center give an arc" {
  line = Line.through(
    Point.from_hyperboloid(3111529.3373633847, 3202685.0503155533),
    Point.from_hyperboloid(8458013.656472214, 8705800.574550286),
  )
  expect line.to_disk() is :arc(_) and 0.09 <= line.distance_to(Point.center()) <= 0.12
}

test "a line is made through the center just when its points are in line to 1e-15" (seed: u32) {
  var rng = random.new(seed)
  for _ in 0..rounds {
    (radius, angle) = (between(edit rng, 13.0, 18.9), any_angle(edit rng))
    inner = Point.polar(radius, angle)
    outer = Point.polar(radius + 1.0, angle + between(edit rng, -2e-15, 2e-15))
    end = IdealPoint.at(angle + between(edit rng, -2e-15, 2e-15))
    for (line, ahead) in [
      (Line.through(inner, outer), outer.to_hyperboloid().xy()),
      (Line.toward(inner, end), end.to_disk()),
    ] {
      // Measuring the angle rounds too.
      apart = angle_at_center(inner.to_hyperboloid().xy(), ahead).abs()
      if apart <= 0.85e-15 { expect line.start.to_disk() == -line.end.to_disk() }
      if apart >= 1.15e-15 { expect line.to_disk() is :arc(_) }
    }
  }
}

test "a perpendicular or a bisector is made through the center within its margin, and not beyond" {
  (radius, (share, is_straight)) = (each(13.0, 16.0, 19.0), each((0.99, true), (1.01, false)))
  across = Line.between(IdealPoint.at(-1.0), IdealPoint.at(1.0))
  inner = Point.polar(radius, 0.0)
  base = each(across, Line.between(IdealPoint.at(-1e-8), IdealPoint.at(1e-8)))
  beside = base.perpendicular_through(Point.polar(radius, share * 1e-15))
  expect (beside.start.to_disk() == -beside.end.to_disk()) == is_straight

  outer = Point.polar(radius + share * 1e-15 * radius.cosh(), 1.0)
  expect (Line.bisector(inner, outer).distance_to(Point.center()) <= 1e-15) == is_straight
}

test "a line is an arc once it misses the center by more than the tolerance" {
  expect x_axis().moved(Motion.step(0.9e-6, pi / 2.0)).to_disk() is :straight(_, _)
  expect x_axis().moved(Motion.step(1.1e-6, pi / 2.0)).to_disk() is :arc(_)
}

fn level_stroke(y: F64) -> Stroke {
  Segment { from: Point.from_disk(-0.5, y), to: Point.from_disk(0.5, y) }.to_disk()
}

test "a segment is an arc once it would turn by more than 2e-6 radians" {
  expect level_stroke(1.2e-6) is :straight(_, _)
  expect level_stroke(2e-6) is :arc(arc)
    and arc.radius.is_near(312_500.0, 1.0)
    and arc.sweep.is_near(3.2e-6, 1e-12)
}
