// Motions, which move the whole plane without changing any distance.

part of hyperbolic

// No two points are farther apart than this, so a longer motion would leave none in range.
const max_distance = 2.0 * (max_radius + tolerance)

const max_stretch = max_distance.exp()

// The most stretch that it takes to reach a point or a line from the center, and that much after
// the rounding of a turn there.
const max_frame_stretch = 2.0 * max_height * (1.0 + 1e-8)
const max_turned_stretch = max_frame_stretch * (1.0 + 1e-7)

// The most stretch for half of a trip to a frame and back, and for half of the way out. They're a
// little over max_frame_stretch and its square root, to allow for rounding.
const max_half_round_trip = 485_165_640.0
const max_half_way_out = 22_026.4752

// A Lorentz transformation of the hyperboloid, kept as four steps: flip y if is_mirrored, turn
// about the center, slide along the x axis, and turn again.
//
// A matrix would lose twice as many digits on a far point, and would drift away from preserving
// distance as more were multiplied. These steps are a motion however their numbers were rounded.
pub type Motion {
  pub readonly is_mirrored: Bool = false,
  first_turn: Vec2<F64> = x_axis,
  stretch: F64 = 1.0,  // The slide's distance is the logarithm of this.
  last_turn: Vec2<F64> = x_axis,
}
  claim is_unit(@first_turn) and is_unit(@last_turn)
  claim 1.0 / max_stretch <= @stretch <= max_stretch

spec fn Motion.magnification(self) -> F64 { max(@stretch, 1.0 / @stretch) }

pub fn Motion.identity() -> Motion { Motion {} }

// Returns the motion that slides the center a distance, at an angle from the x axis.
pub fn Motion.step(distance: F64, angle: F64 = 0.0) -> Motion fails Refusal {
  check_finite(distance)
  (direction, stretch) = (unit_at(angle), distance.exp())
  if not (1.0 / max_stretch <= stretch <= max_stretch) { fail :too_near_rim }
  Motion { first_turn: flipped(direction), stretch, last_turn: direction }
}

pub fn Motion.rotation(angle: F64, around: Point = Point.center()) -> Motion fails Refusal {
  Motion { last_turn: unit_at(angle) }.in_frame(outward_frame(around))
}

// Returns the reflection in the x axis.
pub fn Motion.mirror() -> Motion { Motion { is_mirrored: true } }

pub fn Motion.reflection(line: Line) -> Motion { Motion.mirror().in_frame(line.frame()) }

// Returns the motion that slides one point to another, along the line through them.
pub fn Motion.translation(from: Point, to: Point) -> Motion {
  claim never panics

  (start, end) = (outward_frame(from), outward_frame(to))
  twist = outward_twist(start.last_turn, end.last_turn, direction_of(half_wedge(from, to)))
  start.inverse().then(Motion { ..end, first_turn: flipped(twist) }) catch _ {
    panic("two points are no farther apart than max_distance")
  }
}

// Along a path, the outward direction turns by the angle that the path spans at the center, plus
// the area that it sweeps. Unlike the bearings between its ends, that holds up as they meet.
fn outward_twist(start: Vec2<F64>, end: Vec2<F64>, half_area: Vec2<F64>) -> Vec2<F64> {
  proved require is_unit(start), is_unit(end), is_unit(half_area)

  claim is_unit(result)

  (span, area) = (turned(end, flipped(start)), turned(half_area, half_area))
  direction_of(turned(span, area))
}

// Returns the motion that takes the center to a point, with the x axis facing another.
pub fn Motion.placement(at: Point, facing: Point) -> Motion fails Refusal {
  if at.coincides_with(facing) { fail :same_point }
  facing_frame(at, facing)
}

// Returns the motion that does this one and then the next. It's as accurate as doing them in turn,
// for any point that stays in range in between. It's refused if it would leave no point in range.
pub fn Motion.then(self, next: Motion) -> Motion fails Refusal {
  // There's room to go out to any frame, turn or flip there, and come back.
  claim if @magnification() <= max_frame_stretch and next.stretch == 1.0 {
    succeeds and result.magnification() <= max_turned_stretch
  }

  claim if @magnification() <= max_turned_stretch and next.magnification() <= max_frame_stretch {
    succeeds
  }

  // If next is mirrored, its flip goes to the front, and reverses the two turns that it passes.
  middle_turn = turned(flipped_if(next.is_mirrored, @last_turn), next.first_turn)
  prove is_within(middle_turn, 3.0)
  sum = (@stretch * next.stretch).sqrt()
  difference = (@stretch / next.stretch).sqrt()
  prove 1e-18 <= sum <= 1e18 and 1e-18 <= difference <= 1e18
  (before, stretch, after) = as_one_slide(half_of_turn(middle_turn), sum, difference)
  if stretch > max_stretch { fail :too_near_rim }

  // The turns are scaled back to a length of 1, so that errors in their length can't build up.
  Motion {
    is_mirrored: @is_mirrored != next.is_mirrored,
    first_turn: direction_of(turned(flipped_if(next.is_mirrored, @first_turn), before)),
    stretch,
    last_turn: direction_of(turned(after, next.last_turn)),
  }
}

// Rewrites a slide, a turn and a slide as a turn, a stretch and a turn. It takes half of the turn,
// and the stretches for half the sum and half the difference of the slides' distances.
fn as_one_slide(half: Vec2<F64>, sum: F64, difference: F64) -> (Vec2<F64>, F64, Vec2<F64>) {
  proved require is_unit(half), 1e-18 <= sum <= 1e18, 1e-18 <= difference <= 1e18

  claim is_within(result.0, 3.0) and result.1 >= 0.99 and is_within(result.2, 3.0)

  claim if both_magnify_at_most(sum, difference, max_half_round_trip) { result.1 <= max_stretch }
  claim if both_magnify_at_most(sum, difference, max_half_way_out) {
    result.1 <= max_turned_stretch
  }

  // As a map of the disk they're z -> (a z + b) / (b* z + a*), for these complex a and b, whose
  // sizes and directions give the answer.
  a = vec2(half.x * (sum + 1.0 / sum), half.y * (difference + 1.0 / difference)) / 2.0
  b = vec2(half.x * (sum - 1.0 / sum), half.y * (difference - 1.0 / difference)) / 2.0
  prove is_within(a, 1e19) and is_within(b, 1e19)
  prove is_unit(direction_of(a)) and is_unit(direction_of(b))
  root_stretch = b.length() + (1.0 + b.length_squared()).sqrt()
  proof if both_magnify_at_most(sum, difference, max_half_round_trip) {
    turn_only_shortens(half, sum, difference, max_half_round_trip)
  }

  proof if both_magnify_at_most(sum, difference, max_half_way_out) {
    turn_only_shortens(half, sum, difference, max_half_way_out)
  }

  before = turned(direction_of(a), flipped(direction_of(b)))
  (before, root_stretch * root_stretch, turned(direction_of(a), direction_of(b)))
}

spec fn both_magnify_at_most(a: F64, b: F64, limit: F64) -> Bool {
  1.0 / limit <= a <= limit and 1.0 / limit <= b <= limit
}

pub fn Motion.inverse(self) -> Motion {
  // Sliding backward is sliding forward between two half turns, which are exact.
  Motion {
    is_mirrored: @is_mirrored,
    first_turn: -flipped_if(not @is_mirrored, @last_turn),
    stretch: @stretch,
    last_turn: -flipped_if(not @is_mirrored, @first_turn),
  }
}

// Returns how far the motion moves the center.
pub fn Motion.displacement(self) -> F64 { @stretch.ln().abs() }

pub fn Point.moved(self, motion: Motion) -> Point fails Refusal {
  lift(motion.carry(@to_hyperboloid()).xy())
}

// Moves a vector, which may be out of range before or after. The norm is its t² - x² - y², which is
// 1 on the hyperboloid and 0 on the cone.
fn Motion.carry(self, vector: Vec3<F64>, norm: F64 = 1.0) -> Vec3<F64> {
  // This loose limit is only to show that nothing overflows.
  spec is_tame = is_in_cone(vector) and 0.0 <= norm <= 1.0
  spec limit = vector.z * @magnification()

  claim if is_tame { is_within(result.xy(), 20.0 * limit) }

  place = turned(flipped_if(@is_mirrored, vector.xy()), @first_turn)

  // A slide multiplies t + x by the stretch, and divides t - x by it. The smaller of those would be
  // lost in a subtraction, so it comes from their product.
  larger = vector.z + place.x.abs()
  smaller = (norm + place.y * place.y) / larger
  ahead = (if place.x >= 0.0 { larger } else { smaller }) * @stretch
  behind = (if place.x >= 0.0 { smaller } else { larger }) / @stretch
  proof if is_tame {
    turn_stays_in_cone(flipped_if(@is_mirrored, vector.xy()), @first_turn, vector.z, norm)
    stretch_is_bounded(larger, vector.z, @stretch)
    stretch_is_bounded(smaller, vector.z, @stretch)
    stretch_is_bounded(place.y.abs(), vector.z, @stretch)
    slide_is_bounded(ahead, behind, place.y, @last_turn, limit)
  }

  Vec3.of(turned(vec2((ahead - behind) / 2.0, place.y), @last_turn), (ahead + behind) / 2.0)
}
