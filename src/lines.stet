// Lines, and the ways to make one. straightening.stet says when one is made straight or vertical.

part of hyperbolic

// A line that's narrower than this in the disk has no point in range.
const min_width = 2.0 / max_height

// A whole line, which runs from its start to its end. It's where the plane through their two rays
// cuts the hyperboloid.
//
// Storing the ends, and not the plane's normal, means that lines which share an end still share it
// exactly after any motion.
pub type Line { pub readonly start: IdealPoint, pub readonly end: IdealPoint }
  claim rim_gap(@start, @end) >= min_width

// Every line is made here.
pub fn Line.between(start: IdealPoint, end: IdealPoint) -> Line fails Refusal {
  if start == end { fail :same_point }
  if not (rim_gap(start, end) >= min_width) { fail :too_near_rim }
  Line { start, end }
}

// Returns the line that runs through one point and then another.
pub fn Line.through(from: Point, to: Point) -> Line fails Refusal {
  claim if succeeds and from.x * to.y == from.y * to.x { result.is_diameter() }

  if is_inner(from, to) { line_outward(from, to) } else { line_outward(to, from).reversed() }
}

// Whether a point is nearer to the center than another. Their coordinates settle a tie.
//
// Extending a line magnifies its rounding, so whatever makes one from two points starts from the
// inner one. Both orders then do the same arithmetic.
fn is_inner(point: Point, other: Point) -> Bool {
  (own, others) = (point.place().length_squared(), other.place().length_squared())
  if own != others { return own < others }
  if point.x != other.x { point.x < other.x } else { point.y < other.y }
}

fn line_outward(inner: Point, outer: Point) -> Line {
  claim if succeeds and inner.x * outer.y == inner.y * outer.x { result.is_diameter() }

  prove inner.place().dot(outer.place()).abs() >= 0.0
  prove if inner.x * outer.y == inner.y * outer.x {
    in_line_with_center(inner.place(), outer.place())
  }

  // Points that coincide can pass the tests for a straight line, so they're refused first.
  if inner.coincides_with(outer) { fail Refusal.same_point }
  if in_line_with_center(inner.place(), outer.place()) { return diameter(outer.place()) }
  if vertical_through(inner, outer) is some(line) { return line }

  frame = facing_frame(inner, outer)
  Line.between(ray_end(frame, vec3(-1.0, 0.0, 1.0)), ray_end(frame, vec3(1.0, 0.0, 1.0)))
}

// Returns the line that runs through a point and ends at an ideal point.
pub fn Line.toward(from: Point, end: IdealPoint) -> Line fails Refusal {
  if in_line_with_center(from.place(), end.direction) { return Line.between(end.opposite(), end) }
  if is_on_vertical(from, half_plane_x(end)) { return Line.between(top, end) }
  frame = outward_frame(from)
  ahead = ray_end(frame.inverse(), end.ray())
  Line.between(ray_end(frame, ahead.opposite().ray()), end)
}

// Returns the line of points that are equally far from two others. The first is on its left.
pub fn Line.bisector(left: Point, right: Point) -> Line fails Refusal {
  if is_inner(left, right) {
    bisector_from_left(left, right)
  } else {
    bisector_from_left(right, left).reversed()
  }
}

fn bisector_from_left(left: Point, right: Point) -> Line {
  // Points that coincide can pass as equally far out, so they're refused first.
  if left.coincides_with(right) { fail Refusal.same_point }
  if equally_far_out(left, right) {
    return diameter(-rightward_of(ideal_beyond(left.place()), ideal_beyond(right.place())))
  }

  crossing_line(facing_frame(left, right), left.sinh_halfway_to(right))
}

// Returns the line through a point that crosses this one at a right angle, from right to left.
pub fn Line.perpendicular_through(self, point: Point) -> Line fails Refusal {
  frame = @frame()
  if in_line_with_center(point.place(), frame.last_turn) { return diameter(-frame.last_turn) }
  crossing_line(frame, @sinh_along(point.to_hyperboloid()))
}

// Returns the line that crosses a frame's x axis at a right angle, at the distance with this sinh.
fn crossing_line(frame: Motion, sinh: F64) -> Line {
  proved require sinh.abs() <= 5e18, frame.magnification() <= max_frame_stretch

  cosh = (1.0 + sinh * sinh).sqrt()
  Line.between(ray_end(frame, vec3(sinh, -1.0, cosh)), ray_end(frame, vec3(sinh, 1.0, cosh)))
}

pub fn Line.reversed(self) -> Line { Line { start: @end, end: @start } }

// It's refused if the line ends up out of range. It's also refused if a motion that's longer than
// max_radius would bring the line's far part into view, since rounding has decided where that is.
pub fn Line.moved(self, motion: Motion) -> Line fails Refusal {
  new_center = motion.inverse().carry(Point.center().to_hyperboloid())
  if @least_height() * @sinh_along(new_center).abs() > max_height { fail :too_near_rim }

  // Ends that the motion has squeezed together weren't the same point.
  (start, end) = (ray_end(motion, @start.ray()), ray_end(motion, @end.ray()))
  Line.between(start, end) catch _ { fail :too_near_rim }
}
