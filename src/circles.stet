// Circles, and where they meet lines and each other.

part of hyperbolic

// The widest margin for touching. It's tolerance_at(max_height), which is 0.9703e-6, rounded up.
// The proofs need it to be short of the tolerance by more than a sum of radii can round.
const max_touch_margin = 0.99e-6

// The height of the narrowest line. It's max_height, rounded up to allow for two divisions.
const max_line_height = 2.43e8

// The center is always in range, but part of a large circle may not be.
pub type Circle { pub readonly center: Point, pub readonly radius: F64 }
  claim 0.0 <= @radius <= max_distance

// One place where a circle meets a line or another circle.
pub type Meeting = point(Point) | too_near_rim

// It's refused if the radius is so large that no point of any such circle would be in range.
pub fn Circle.new(center: Point, radius: F64) -> Circle fails Refusal {
  check_finite(radius)
  if radius < 0.0 { fail :negative_radius }
  if radius > max_distance { fail :too_near_rim }
  Circle { center, radius }
}

pub fn Circle.circumference(self) -> F64 { tau * @radius.sinh() }

pub fn Circle.area(self) -> F64 { 2.0 * tau * (@radius / 2.0).sinh().powi(2) }

// Whether a point is inside the circle, or on it to within rounding.
pub fn Circle.contains(self, point: Point) -> Bool {
  @center.distance_to(point) <= @radius + max(@center.tolerance(), point.tolerance())
}

// Returns the point of the circle whose radius sets out at an angle to the disk's x axis.
pub fn Circle.point_at(self, angle: F64) -> Point fails Refusal {
  outward = outward_frame(@center)
  point_along(outward, @radius, turned(unit_at(angle), flipped(outward.last_turn)))
}

pub fn Circle.moved(self, motion: Motion) -> Circle fails Refusal {
  Circle { center: @center.moved(motion), radius: @radius }
}

// Returns up to two meetings, in the order that the line reaches them. A line that touches the
// circle to within rounding gives one.
pub fn Circle.intersections_with_line(self, line: Line) -> List<Meeting> {
  claim result.size <= 2

  // No meeting is left out, wherever it is.
  claim if line.distance_to(@center) <= @radius { result.size >= 1 }
  claim if line.distance_to(@center) < @radius - tolerance { result.size == 2 }

  offset = line.distance_to(@center)
  margin = tolerance_at(max(@center.t, line.least_height()))
  prove 0.0 < line.least_height() <= max_line_height
  prove 1e-12 <= margin <= max_touch_margin
  prove @radius + margin >= @radius and @radius - margin >= @radius - tolerance
  if offset > @radius + margin { return [] }

  (frame, middle) = (line.frame(), line.sinh_along(@center.to_hyperboloid()).asinh())
  if offset >= @radius - margin { return [meeting_along(frame, middle)] }

  // This is Pythagoras's theorem, cosh(radius) = cosh(offset) cosh(half_chord), in a form that
  // keeps its digits for a short chord.
  half_chord =
    (((@radius - offset).sinh() * (@radius + offset).sinh()).sqrt() / offset.cosh()).asinh()
  [meeting_along(frame, middle - half_chord), meeting_along(frame, middle + half_chord)]
}

// Returns up to two meetings, and first the one on the right of the way to the other's center.
// Circles that touch to within rounding give one. It's refused if the circles are the same.
pub fn Circle.intersections_with_circle(self, other: Circle) -> List<Meeting> fails Refusal {
  spec gap = @center.distance_to(other.center)

  // Only the same circle is refused, wherever two others meet.
  claim if fails {
    @center.coincides_with(other.center) and (@radius - other.radius).abs() <= tolerance
  } else {
    result.size <= 2
  }

  // No meeting is left out, wherever it is.
  claim if succeeds and @reaches(other, gap) { result.size >= 1 }
  claim if @cuts(other, gap) { succeeds and result.size == 2 }

  apart = @center.distance_to(other.center)
  margin = max(@center.tolerance(), other.center.tolerance())
  prove 1e-12 <= margin <= max_touch_margin
  if apart <= margin and (@radius - other.radius).abs() <= margin { fail :same_circle }

  // This alone settles how many entries there are. The calls below only place them.
  match @contact_with(other, apart, margin) {
    :missing => []
    :touching(along) => [@touch_with(other, along)]
    :crossing => @crossings_with(other, apart)
  }
}

// Whether two circles have a point in common, if their centers are this far apart.
spec fn Circle.reaches(self, other: Circle, apart: F64) -> Bool {
  (@radius - other.radius).abs() <= apart <= @radius + other.radius
}

// Whether they also miss touching by more than the tolerance.
spec fn Circle.cuts(self, other: Circle, apart: F64) -> Bool {
  (@radius - other.radius).abs() + tolerance < apart < @radius + other.radius - tolerance
}

// How two circles lie. A touch is this far from the first one's center, toward the other's.
type Contact = missing | touching(F64) | crossing

// Takes the distance between the centers, and how near the circles have to be to count as touching.
fn Circle.contact_with(self, other: Circle, apart: F64, margin: F64) -> Contact {
  claim if margin >= 1e-12 and @reaches(other, apart) { result is not :missing }
  claim if 0.0 <= margin <= max_touch_margin and @cuts(other, apart) { result is :crossing }

  slack = @slack_with(other, apart)
  least = min(slack.apart, min(slack.own, slack.other))
  prove if @cuts(other, apart) { least > max_touch_margin }
  if least < -margin { return :missing }
  if min(slack.apart, slack.own) <= min(margin, slack.other) { return :touching(@radius) }
  if slack.other <= margin { :touching(-@radius) } else { :crossing }
}

// Two circles' centers and a common point make a triangle. These say how much shorter each of its
// sides is than the other two together: the one between the centers, and each circle's radius.
type Slack { apart: F64, own: F64, other: F64 }

fn Circle.slack_with(self, other: Circle, apart: F64) -> Slack {
  Slack {
    apart: @radius + other.radius - apart,
    own: apart + other.radius - @radius,
    other: apart + @radius - other.radius,
  }
}

// Returns the distance between the centers that meetings are placed by. A large circle magnifies
// any disagreement between that and their bearing, so it's from the same vector as the bearing.
fn Circle.span_to(self, other: Circle) -> F64 { seen_from(@center, other.center).length().asinh() }

// Places the two entries of circles that cross when their centers are this far apart. The span does
// that better, unless they don't quite cross by it.
fn Circle.crossings_with(self, other: Circle, apart: F64) -> List<Meeting> {
  claim result.size == 2

  span = @span_to(other)
  crosses_by_span = @contact_with(other, span, margin: 0.0) is :crossing
  @crossings_at(other, if crosses_by_span { span } else { apart })
}

// Places the one entry of circles that touch to within rounding. They can stay that close for a
// long way and then cross, and the inner crossing may then replace the touch.
fn Circle.touch_with(self, other: Circle, along: F64) -> Meeting {
  (frame, span) = (facing_frame(@center, other.center), @span_to(other))
  match @contact_with(other, span, margin: 0.0) {
    :missing => meeting_along(frame, along)
    :touching(exactly) => meeting_along(frame, exactly)
    :crossing => @touch_or_crossing(other, span, meeting_along(frame, along))
  }
}

// A crossing that's in range replaces a touch that isn't, or that's not on both circles about as
// well as the crossing is.
fn Circle.touch_or_crossing(self, other: Circle, span: F64, touch: Meeting) -> Meeting {
  crossing = innermost_of(@crossings_at(other, span)) else return touch
  :point(point) = touch else return :point(crossing)
  rounding = min(point.tolerance(), crossing.tolerance()) / 2.0
  if @contact_with(other, span, rounding) is :crossing { :point(crossing) } else { touch }
}

// Takes a distance between the centers at which the circles cross, and returns the right crossing
// and then the left.
fn Circle.crossings_at(self, other: Circle, apart: F64) -> List<Meeting> {
  claim result.size == 2

  // This is the half-angle formula, for the triangle's angle at this circle's center.
  slack = @slack_with(other, apart)
  cos = (((apart + @radius + other.radius) / 2.0).sinh() * (slack.other / 2.0).sinh()).sqrt()
  sin = ((slack.apart / 2.0).sinh() * (slack.own / 2.0).sinh()).sqrt()
  half = direction_of(vec2(cos, sin))
  (frame, leftward) = (facing_frame(@center, other.center), turned(half, half))
  [meeting_along(frame, @radius, flipped(leftward)), meeting_along(frame, @radius, leftward)]
}

// Returns the meeting point that's nearest to the center, if any is in range.
fn innermost_of(meetings: [Meeting]) -> Point? {
  points = meetings.filter_map(meeting => if meeting is :point(point) { point } else { none })
  try points.min_by(point => point.place().length_squared())
}

fn meeting_along(frame: Motion, distance: F64, direction: Vec2<F64> = x_axis) -> Meeting {
  point = point_along(frame, distance, direction) catch _ { return :too_near_rim }
  :point(point)
}
