// How far a line that's made from two points can be trusted beyond them, as README.md gives it.

import hyperbolic { Line, Motion, Point }
import random
import ./samples {
  any_angle, any_line, any_point_on, between, rounds, tolerance_of, true_distance, width_of,
}

// Returns how far, in the disk, an end may be from that of the line which the points are on.
fn end_error(line: Line, a: Point, b: Point) -> F64 {
  heights = a.to_hyperboloid().z * b.to_hyperboloid().z
  1e-15 + 4e-15 * width_of(line).powi(2) * heights / true_distance(a, b).sinh()
}

fn class_margin(line: Line) -> F64 { 1e-9 * width_of(line) + 1e-14 }

fn has_ends_near(line: Line, expected: Line, margin: F64) -> Bool {
  (line.start.to_disk() - expected.start.to_disk()).length() <= margin
    and (line.end.to_disk() - expected.end.to_disk()).length() <= margin
}

test "a line made from two of its points has the same ends, to within the bound" (seed: u32) {
  var rng = random.new(seed), equal_count = 0
  for _ in 0..rounds {
    line = any_line(edit rng)
    (a, b) = (any_point_on(edit rng, line), any_point_on(edit rng, line))
    if true_distance(a, b) <= 2.0 * tolerance_of([a, b]) { continue }
    (remade, error) = (Line.through(a, b), end_error(line, a, b))
    if error > 0.01 * width_of(line) { continue }
    expect has_ends_near(remade, line, error) or has_ends_near(remade.reversed(), line, error)
    if error <= class_margin(line) {
      expect remade.relation_to(line) == :equal
      equal_count += 1
    }
  }

  expect equal_count > rounds / 4
}

test "a line made from a midpoint is equal to it wherever the bound says so" (seed: u32) {
  var rng = random.new(seed)
  for _ in 0..rounds {
    line = any_line(edit rng)
    (a, b) = (any_point_on(edit rng, line), any_point_on(edit rng, line))
    middle = a.midpoint(b)
    if end_error(line, a, b) + end_error(line, b, middle) > class_margin(line) { continue }
    expect Line.through(a, b).relation_to(Line.through(b, middle)) == :equal
  }
}

test "points a unit apart give the class within 6, and the picture within 9" (seed: u32) {
  var rng = random.new(seed)
  for _ in 0..rounds {
    // The hardest line heads out from near the center, but doesn't go through it.
    aside = Motion.step(10.0.pow(between(edit rng, -9.0, -2.0)), any_angle(edit rng))
    angle = any_angle(edit rng)
    line = Line.through(Point.center(), Point.polar(1.0, angle)).moved(aside)
    on_line = List.filled_by(10, i => Point.polar(F64(i), angle).moved(aside))
    expect Line.through(on_line[5], on_line[6]).relation_to(line) == :equal
    expect has_ends_near(Line.through(on_line[8], on_line[9]), line, 1e-6)
  }
}
