// Lines, and the points at infinity where they end.

part of hyperbolic

// A line that's narrower than this in the disk has no point in range.
const min_width = 2.0 / max_height

// Rounding can shift a point by this much, times its height. Extending a line from far points back
// to the center multiplies that by their height again, enough to bend a diameter into an arc. So a
// line is made to pass through the center if its points are this close to ones whose line does.
// Failing that, it's made vertical in the half-plane on the same terms.
//
// A point that's been moved inward can be off by more. But it can't be told from one whose line
// really misses, so a wider margin would only straighten lines that shouldn't be.
const point_noise = 1e-15

// A point at infinity. It's a place on the rim of the disk, or a ray of the hyperboloid's cone.
pub type IdealPoint { direction: Vec2<F64> }
  claim is_unit(@direction)

IdealPoint is Equal

// The top of the disk, where the half-plane's vertical lines end.
const top = IdealPoint { direction: vec2(0.0, 1.0) }

// A whole line, which runs from its start to its end. It's where the plane through their two rays
// cuts the hyperboloid.
//
// Storing the ends, and not the plane's normal, means that lines which share an end still share it
// exactly after any motion.
pub type Line { pub readonly start: IdealPoint, pub readonly end: IdealPoint }
  claim rim_gap(@start, @end) >= min_width

pub fn IdealPoint.at(angle: F64) -> IdealPoint fails Refusal {
  IdealPoint { direction: unit_at(angle) }
}

// Returns the angle from the x axis, from -pi to pi.
pub fn IdealPoint.angle(self) -> F64 { @direction.y.atan2(@direction.x) }

pub fn IdealPoint.to_disk(self) -> Vec2<F64> { @direction }

// A motion that's longer than max_radius can magnify part of the rim so much that rounding would
// decide where a point of it went. Such a point is refused.
pub fn IdealPoint.moved(self, motion: Motion) -> IdealPoint fails Refusal {
  magnification = 1.0 / motion.carry(@ray(), norm: 0.0).z
  if magnification > 2.0 * max_height { fail :too_near_rim }
  ray_end(motion, @ray())
}

fn IdealPoint.ray(self) -> Vec3<F64> { Vec3.of(@direction, 1.0) }

fn IdealPoint.opposite(self) -> IdealPoint { IdealPoint { direction: -@direction } }

// Returns the ideal point that's straight on from the center, past a place.
fn ideal_beyond(place: Vec2<F64>) -> IdealPoint {
  proved require is_within(place, 1e29)

  IdealPoint { direction: direction_of(place) }
}

// Returns the ideal point that a motion takes a ray of the cone to.
fn ray_end(motion: Motion, ray: Vec3<F64>) -> IdealPoint {
  proved require is_in_cone(ray), ray.z <= 1.0 or motion.magnification() <= max_frame_stretch

  ideal_beyond(motion.carry(ray, norm: 0.0).xy())
}

// Returns how far apart two ideal points are in the disk. Taking the lesser coordinates from the
// greater lets the prover see that their order doesn't matter.
fn rim_gap(a: IdealPoint, b: IdealPoint) -> F64 {
  claim 0.0 <= result <= 2.9
  claim if identical(a, b) { result <= 1e-15 }
  claim if result <= 2.95e-9 { is_within(a.direction - b.direction, 3e-9) }

  (p, q) = (a.direction, b.direction)
  gap = vec2(max(p.x, q.x) - min(p.x, q.x), max(p.y, q.y) - min(p.y, q.y))
  prove 0.0 <= gap.x <= 2.03 and 0.0 <= gap.y <= 2.03
  prove if gap.length() <= 2.95e-9 { gap.x <= 2.96e-9 and gap.y <= 2.96e-9 }
  prove if gap.x <= 2.96e-9 { (p.x - q.x).abs() <= 3e-9 } by { cases p.x >= q.x }
  prove if gap.y <= 2.96e-9 { (p.y - q.y).abs() <= 3e-9 } by { cases p.y >= q.y }
  gap.length()
}

// Every line is made here.
pub fn Line.between(start: IdealPoint, end: IdealPoint) -> Line fails Refusal {
  if start == end { fail :same_point }
  if not (rim_gap(start, end) >= min_width) { fail :too_near_rim }
  Line { start, end }
}

// Returns the line that runs through one point and then another.
pub fn Line.through(from: Point, to: Point) -> Line fails Refusal {
  claim if succeeds and from.x * to.y == from.y * to.x { result.is_diameter() }

  if is_inner(from, to) { line_outward(from, to) } else { line_outward(to, from).reversed() }
}

// Whether a point is nearer to the center than another. Their coordinates settle a tie.
//
// Extending a line magnifies its rounding, so whatever makes one from two points starts from the
// inner one. Both orders then do the same arithmetic.
fn is_inner(point: Point, other: Point) -> Bool {
  (own, others) = (point.place().length_squared(), other.place().length_squared())
  if own != others { return own < others }
  if point.x != other.x { point.x < other.x } else { point.y < other.y }
}

fn line_outward(inner: Point, outer: Point) -> Line {
  claim if succeeds and inner.x * outer.y == inner.y * outer.x { result.is_diameter() }

  prove inner.place().dot(outer.place()).abs() >= 0.0
  prove if inner.x * outer.y == inner.y * outer.x {
    in_line_with_center(inner.place(), outer.place())
  }

  frame = Motion.placement(inner, facing: outer)
  if in_line_with_center(inner.place(), outer.place()) { return diameter(outer.place()) }

  // The lower point in the half-plane is the one whose x is known better.
  if inner.depth() > outer.depth() {
    if is_above(outer, inner.x / inner.depth()) { return Line.toward(inner, top) }
  } else if is_above(inner, outer.x / outer.depth()) {
    return Line.toward(outer, top).reversed()
  }

  Line.between(ray_end(frame, vec3(-1.0, 0.0, 1.0)), ray_end(frame, vec3(1.0, 0.0, 1.0)))
}

// Returns the line that runs through a point and ends at an ideal point.
pub fn Line.toward(from: Point, end: IdealPoint) -> Line fails Refusal {
  if in_line_with_center(from.place(), end.direction) { return Line.between(end.opposite(), end) }
  if is_above(from, half_plane_x(end)) { return Line.between(top, end) }
  frame = outward_frame(from)
  ahead = ray_end(frame.inverse(), end.ray())
  Line.between(ray_end(frame, ahead.opposite().ray()), end)
}

// Returns the line of points that are equally far from two others. The first is on its left.
pub fn Line.bisector(left: Point, right: Point) -> Line fails Refusal {
  if is_inner(left, right) {
    bisector_from_left(left, right)
  } else {
    bisector_from_left(right, left).reversed()
  }
}

fn bisector_from_left(left: Point, right: Point) -> Line {
  frame = Motion.placement(left, facing: right)
  if equally_far_out(left, right) {
    return diameter(-rightward_of(ideal_beyond(left.place()), ideal_beyond(right.place())))
  }

  crossing_line(frame, left.sinh_halfway_to(right))
}

// Returns the line through a point that crosses this one at a right angle, from right to left.
pub fn Line.perpendicular_through(self, point: Point) -> Line fails Refusal {
  frame = @frame()
  if in_line_with_center(point.place(), frame.last_turn) { return diameter(-frame.last_turn) }
  crossing_line(frame, @sinh_along(point.to_hyperboloid()))
}

fn in_line_with_center(a: Vec2<F64>, b: Vec2<F64>) -> Bool {
  a.cross(b).abs() <= point_noise * a.dot(b).abs()
}

// Whether a point is on the half-plane's vertical line at an x. The left side is the sinh of its
// distance from that line.
fn is_above(point: Point, x: F64) -> Bool {
  (point.x - x * point.depth()).abs() <= point_noise * point.t
}

fn equally_far_out(a: Point, b: Point) -> Bool {
  (sinh_a, sinh_b) = (a.place().length(), b.place().length())
  (sinh_a - sinh_b).abs() <= point_noise * sinh_a * a.t
}

// Returns the line that runs through the center and toward a place.
fn diameter(ahead: Vec2<F64>) -> Line {
  proved require is_within(ahead, 1e29)

  claim succeeds and result.is_diameter()

  end = ideal_beyond(ahead)
  Line.between(end.opposite(), end)
}

// Returns the line that crosses a frame's x axis at a right angle, at the distance with this sinh.
fn crossing_line(frame: Motion, sinh: F64) -> Line {
  proved require sinh.abs() <= 5e18, frame.magnification() <= max_frame_stretch

  cosh = (1.0 + sinh * sinh).sqrt()
  Line.between(ray_end(frame, vec3(sinh, -1.0, cosh)), ray_end(frame, vec3(sinh, 1.0, cosh)))
}

spec fn Line.is_diameter(self) -> Bool { is_within(@start.direction + @end.direction, 1e-15) }

pub fn Line.reversed(self) -> Line { Line { start: @end, end: @start } }

// It's refused if the line ends up out of range. It's also refused if a motion that's longer than
// max_radius would bring the line's far part into view, since rounding has decided where that is.
pub fn Line.moved(self, motion: Motion) -> Line fails Refusal {
  new_center = motion.inverse().carry(Point.center().to_hyperboloid())
  if @least_height() * @sinh_along(new_center).abs() > max_height { fail :too_near_rim }

  // Ends that the motion has squeezed together weren't the same point.
  (start, end) = (ray_end(motion, @start.ray()), ray_end(motion, @end.ray()))
  Line.between(start, end) catch _ { fail :too_near_rim }
}

// The distance is positive for a point on the line's left.
pub fn Line.signed_distance_to(self, point: Point) -> F64 {
  @local(point.to_hyperboloid()).y.asinh()
}

pub fn Line.distance_to(self, point: Point) -> F64 { @signed_distance_to(point).abs() }

pub fn Line.nearest_point(self, point: Point) -> Point fails Refusal {
  point_along(@frame(), @sinh_along(point.to_hyperboloid()).asinh())
}

pub fn Motion.reflection(line: Line) -> Motion { Motion.mirror().within(line.frame()) }

fn Line.width(self) -> F64 { rim_gap(@start, @end) }

// Returns the height on the hyperboloid of the line's nearest point to the center.
fn Line.least_height(self) -> F64 { 2.0 / @width() }

// Returns the sinh of how far along the line a point lies, from the origin of the line's frame.
fn Line.sinh_along(self, point: Vec3<F64>) -> F64 {
  claim if is_in_cone(point) and point.z <= max_height { result.abs() <= 5e18 }

  local = @local(point)
  local.x / (1.0 + local.y * local.y).sqrt()
}

// Returns a point's coordinates in the line's frame.
fn Line.local(self, point: Vec3<F64>) -> Vec3<F64> { @frame().inverse().carry(point) }

// Returns the motion that takes the x axis to this line, and the center to its nearest point on it.
fn Line.frame(self) -> Motion {
  claim result.magnification() <= max_frame_stretch

  (sin, cos) = half_span(@start, @end)
  stretch = if cos >= 0.0 { (1.0 + cos) / sin } else { sin / (1.0 - cos) }
  Motion { first_turn: vec2(0.0, 1.0), stretch, last_turn: rightward_of(@start, @end) }
}

// Returns the sine and cosine of half the angle from one ideal point counterclockwise to another.
fn half_span(start: IdealPoint, end: IdealPoint) -> (F64, F64) {
  claim 0.0 <= result.0 <= 1.5 and result.1.abs() <= 1.0 + 1e-9

  (from, to) = (start.direction, end.direction)
  middle = (from + to) / 2.0
  prove middle.length_squared() + ((from - to) / 2.0).length_squared() <= 1.0 + 1e-12
  prove 0.0 <= middle.length() <= 1.0 + 1e-10
  (rim_gap(start, end) / 2.0, middle.length().copysign(from.cross(to)))
}

// Returns the direction that's square to the way from one ideal point to another, on its right.
fn rightward_of(start: IdealPoint, end: IdealPoint) -> Vec2<F64> {
  claim is_unit(result)

  (from, to) = (start.direction, end.direction)
  (middle, half_chord) = ((from + to) / 2.0, (to - from) / 2.0)
  (sin, cos) = half_span(start, end)

  // Both terms point that way. The first is accurate for points that are close together, and the
  // second for ones that are opposite.
  direction_of(middle * cos + vec2(half_chord.y, -half_chord.x) * sin)
}
