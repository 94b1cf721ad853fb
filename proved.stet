// Laws that compare several calls. This file is only here for its proofs.

import ./hyperbolic { IdealPoint, Line, Point, Segment }

pub proof fn relation_ignores_order(a: Line, b: Line) { claim a.relation_to(b) == b.relation_to(a) }

pub proof fn relation_ignores_direction(a: Line, b: Line) {
  claim a.reversed().relation_to(b) == a.relation_to(b)
}

pub proof fn line_is_equal_to_itself(line: Line) {
  claim line.relation_to(line) == :equal and line.relation_to(line.reversed()) == :equal
}

pub proof fn shared_end_is_found(a: Line, b: Line) {
  require identical(a.end, b.end)

  claim a.relation_to(b) is :equal | :meeting_at_infinity
}

spec fn are_close(a: IdealPoint, b: IdealPoint) -> Bool {
  (a.to_disk().x - b.to_disk().x).abs() <= 3e-9 and (a.to_disk().y - b.to_disk().y).abs() <= 3e-9
}

// Lines are never said to share an end that they don't.
pub proof fn shared_ends_are_close(a: Line, b: Line) {
  spec (starts, ends) = (are_close(a.start, b.start), are_close(a.end, b.end))
  spec (back, front) = (are_close(a.start, b.end), are_close(a.end, b.start))

  claim if a.relation_to(b) == :equal { (starts and ends) or (back and front) }
  claim if a.relation_to(b) == :meeting_at_infinity { starts or ends or back or front }
}

pub proof fn line_ignores_order(a: Point, b: Point) {
  require a != b

  claim if Line.through(a, b) returns line { identical(Line.through(b, a), line.reversed()) }
  claim if Line.bisector(a, b) returns line { identical(Line.bisector(b, a), line.reversed()) }

  spec (p, q) = (a.to_hyperboloid().xy(), b.to_hyperboloid().xy())
  prove p.length_squared() <= 1e18 and q.length_squared() <= 1e18
  prove if p.x == q.x { p.x * p.x == q.x * q.x }
  prove if p.y == q.y { p.y * p.y == q.y * q.y }
  prove p.x != q.x or p.y != q.y
}

pub proof fn ideal_point_is_on_rim(point: IdealPoint) {
  claim (point.to_disk().length_squared() - 1.0).abs() <= 3e-15
}

// A line goes through the center if its ends are opposite. This leaves room for their rounding.
pub proof fn diameter_is_straight(line: Line) {
  require (line.start.to_disk().x + line.end.to_disk().x).abs() <= 1e-7
  require (line.start.to_disk().y + line.end.to_disk().y).abs() <= 1e-7

  claim line.to_disk() is :straight(from, to)
    and identical(from, line.start.to_disk())
    and identical(to, line.end.to_disk())

  spec (start, end) = (line.start.to_disk(), line.end.to_disk())
  prove start.x.abs() <= 1.01 and start.y.abs() <= 1.01 and start.length_squared() >= 0.99
  prove end.cross(start).abs() <= 3e-7
  prove (end - start).length_squared() >= 3.0
}

// The center itself is in line with any point.
pub proof fn points_in_line_with_center_give_straight_line(a: Point, b: Point) {
  spec (p, q) = (a.to_hyperboloid(), b.to_hyperboloid())

  require p.x * q.y == p.y * q.x

  claim if Line.through(a, b) returns line { line.to_disk() is :straight(_, _) }

  if Line.through(a, b) returns line { diameter_is_straight(line) }
}

pub proof fn line_from_center_is_straight(end: IdealPoint) {
  claim Line.toward(Point.center(), end) returns line and line.to_disk() is :straight(_, _)

  if Line.toward(Point.center(), end) returns line { diameter_is_straight(line) }
}

pub proof fn radius_is_straight(point: Point) {
  claim Segment { from: Point.center(), to: point }.to_disk() is :straight(_, _)
  claim Segment { from: point, to: Point.center() }.to_disk() is :straight(_, _)
}
