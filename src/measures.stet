// What two or more points determine: the way between them, angles and areas.

part of hyperbolic

// Returns the point a fraction of the way to another. A fraction outside 0 to 1 goes past an end.
pub fn Point.toward(self, other: Point, fraction: F64) -> Point fails Refusal {
  check_finite(fraction)
  if (fraction < 0.0 or fraction > 1.0) and @coincides_with(other) { fail :same_point }
  point_along(facing_frame(self, other), fraction * @distance_to(other))
}

// The midpoint of two points is never farther out than both, so this is only refused if rounding
// carries it over the limit.
pub fn Point.midpoint(self, other: Point) -> Point fails Refusal { @toward(other, 0.5) }

// Returns the angle at this point from the way to one point to the way to another, from -pi to pi.
pub fn Point.signed_angle(self, from: Point, to: Point) -> F64 fails Refusal {
  if @coincides_with(from) or @coincides_with(to) { fail :same_point }
  (first, second) = (bearing(self, from), bearing(self, to))
  first.cross(second).atan2(first.dot(second))
}

// Returns the angle at this point between the ways to two others, from 0 to pi.
pub fn Point.angle_between(self, first: Point, second: Point) -> F64 fails Refusal {
  @signed_angle(first, second).abs()
}

// Returns the area of a polygon whose sides don't cross. It needn't be convex.
pub fn polygon_area(vertices: [Point]) -> F64 {
  claim if vertices.size < 3 { result == 0.0 }

  signed_polygon_area(vertices).abs()
}

// The area is positive if the vertices go counterclockwise. If sides cross, each region counts once
// for each time that the boundary winds around it.
pub fn signed_polygon_area(vertices: [Point]) -> F64 {
  claim if vertices.size < 3 { result == 0.0 }

  // The wedges of a way there and back only cancel to within rounding.
  if vertices.size < 3 { return 0.0 }

  var area = 0.0, previous = vertices[vertices.size - 1]
  for vertex in vertices {
    wedge = half_wedge(previous, vertex)
    area += 2.0 * wedge.y.atan2(wedge.x)
    previous = vertex
  }

  area
}

// Returns a vector whose angle is half the signed area of the triangle that two points make with
// the center. For their places a and b in the disk it's (1 - a·b, a×b), arranged not to cancel.
fn half_wedge(from: Point, to: Point) -> Vec2<F64> {
  claim is_within(result, 100.0)

  chord = to.to_disk() - from.to_disk()
  margins = 1.0 / (1.0 + from.t) + 1.0 / (1.0 + to.t)
  vec2(margins + chord.length_squared() / 2.0, from.to_disk().cross(chord))
}
