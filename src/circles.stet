// Circles, and where they meet lines and each other.

part of hyperbolic

// The center is always in range, but part of a large circle may not be.
pub type Circle { pub readonly center: Point, pub readonly radius: F64 }
  claim 0.0 <= @radius <= max_distance

// One place where a circle meets a line or another circle.
pub type Meeting = point(Point) | too_near_rim

// It's refused if the radius is so large that no point of any such circle would be in range.
pub fn Circle.new(center: Point, radius: F64) -> Circle fails Refusal {
  check_finite(radius)
  if radius < 0.0 { fail :negative_radius }
  if radius > max_distance { fail :too_near_rim }
  Circle { center, radius }
}

pub fn Circle.circumference(self) -> F64 { tau * @radius.sinh() }

pub fn Circle.area(self) -> F64 { 2.0 * tau * (@radius / 2.0).sinh().powi(2) }

// Whether a point is inside the circle, or on it to within rounding.
pub fn Circle.contains(self, point: Point) -> Bool {
  @center.distance_to(point) <= @radius + max(@center.tolerance(), point.tolerance())
}

// Returns the point of the circle whose radius sets out at an angle to the disk's x axis.
pub fn Circle.point_at(self, angle: F64) -> Point fails Refusal {
  outward = outward_frame(@center)
  point_along(outward, @radius, turned(unit_at(angle), flipped(outward.last_turn)))
}

pub fn Circle.moved(self, motion: Motion) -> Circle fails Refusal {
  Circle { center: @center.moved(motion), radius: @radius }
}

// Returns up to two meetings, in the order that the line reaches them. A line that touches the
// circle to within rounding gives one.
pub fn Circle.intersections_with_line(self, line: Line) -> List<Meeting> {
  claim result.size <= 2

  // No meeting is left out, wherever it is.
  claim if line.distance_to(@center) <= @radius { result.size >= 1 }
  claim if line.distance_to(@center) < @radius - tolerance { result.size == 2 }

  offset = line.distance_to(@center)
  margin = tolerance_at(max(@center.t, line.least_height()))
  prove 0.0 < line.least_height() <= 2.43e8
  prove 1e-12 <= margin <= 0.99e-6
  prove @radius + margin >= @radius and @radius - margin >= @radius - tolerance
  if offset > @radius + margin { return [] }

  (frame, middle) = (line.frame(), line.sinh_along(@center.to_hyperboloid()).asinh())
  if offset >= @radius - margin { return [meeting_along(frame, middle)] }

  // This is Pythagoras's theorem, cosh(radius) = cosh(offset) cosh(half_chord), in a form that
  // keeps its digits for a short chord.
  half_chord =
    (((@radius - offset).sinh() * (@radius + offset).sinh()).sqrt() / offset.cosh()).asinh()
  [meeting_along(frame, middle - half_chord), meeting_along(frame, middle + half_chord)]
}

// Returns up to two meetings, and first the one on the right of the way to the other's center.
// Circles that touch to within rounding give one. It's refused if the circles are the same.
pub fn Circle.intersections_with_circle(self, other: Circle) -> List<Meeting> fails Refusal {
  spec gap = @center.distance_to(other.center)

  // Only the same circle is refused, wherever two others meet.
  claim if fails {
    @center.coincides_with(other.center) and (@radius - other.radius).abs() <= tolerance
  } else {
    result.size <= 2
  }

  // No meeting is left out, wherever it is.
  claim if succeeds and @reaches(other, gap) { result.size >= 1 }
  claim if @cuts(other, gap) { succeeds and result.size == 2 }

  apart = @center.distance_to(other.center)
  margin = max(@center.tolerance(), other.center.tolerance())
  prove 1e-12 <= margin <= 0.99e-6
  if apart <= margin and (@radius - other.radius).abs() <= margin { fail :same_circle }
  found = @meetings_with(other, apart, margin)
  if found.is_empty() { return found }

  // That settles how many entries there are. But a large circle magnifies any disagreement between
  // the centers' distance and their bearing, so to place them, this takes both from one vector.
  span = seen_from(@center, other.center).length().asinh()
  crossings = @meetings_with(other, span, margin: 0.0)
  if crossings.size == found.size { return crossings }

  // Circles that touch to within rounding can stay that close for a long way, and then cross. The
  // touching point only stands for a crossing if it's on both circles about as well.
  if found is [touch] and innermost_of(crossings) is some(crossing) {
    :point(point) = touch else return [:point(crossing)]
    rounding = min(point.tolerance(), crossing.tolerance()) / 2.0
    if @meetings_with(other, span, rounding).size == 2 { return [:point(crossing)] }
  }

  found
}

// Returns the meeting point that's nearest to the center, if any is in range.
fn innermost_of(meetings: [Meeting]) -> Point? {
  points = meetings.filter_map(meeting => if meeting is :point(point) { point } else { none })
  try points.min_by(point => point.place().length_squared())
}

// Whether two circles have a point in common, if their centers are this far apart.
spec fn Circle.reaches(self, other: Circle, apart: F64) -> Bool {
  (@radius - other.radius).abs() <= apart <= @radius + other.radius
}

// Whether they also miss touching by more than the tolerance.
spec fn Circle.cuts(self, other: Circle, apart: F64) -> Bool {
  (@radius - other.radius).abs() + tolerance < apart < @radius + other.radius - tolerance
}

// Takes the distance between the centers, and how near the circles have to be to count as touching.
fn Circle.meetings_with(self, other: Circle, apart: F64, margin: F64) -> List<Meeting> {
  claim result.size <= 2
  claim if margin >= 1e-12 and @reaches(other, apart) { result.size >= 1 }
  claim if 0.0 <= margin <= 0.99e-6 and @cuts(other, apart) { result.size == 2 }

  // The centers and a common point make a triangle. These say how much shorter each of its sides is
  // than the other two together.
  apart_slack = @radius + other.radius - apart
  own_slack = apart + other.radius - @radius
  other_slack = apart + @radius - other.radius
  prove if @cuts(other, apart) { min(apart_slack, min(own_slack, other_slack)) > 0.99e-6 }
  if min(apart_slack, min(own_slack, other_slack)) < -margin { return [] }

  frame = facing_frame(@center, other.center)
  if min(apart_slack, own_slack) <= min(margin, other_slack) {
    return [meeting_along(frame, @radius)]
  }

  if other_slack <= margin { return [meeting_along(frame, -@radius)] }

  // This is the half-angle formula, for the triangle's angle at this circle's center.
  cos = (((apart + @radius + other.radius) / 2.0).sinh() * (other_slack / 2.0).sinh()).sqrt()
  sin = ((apart_slack / 2.0).sinh() * (own_slack / 2.0).sinh()).sqrt()
  half = direction_of(vec2(cos, sin))
  leftward = turned(half, half)
  [meeting_along(frame, @radius, flipped(leftward)), meeting_along(frame, @radius, leftward)]
}

fn meeting_along(frame: Motion, distance: F64, direction: Vec2<F64> = x_axis) -> Meeting {
  point = point_along(frame, distance, direction) catch _ { return :too_near_rim }
  :point(point)
}
