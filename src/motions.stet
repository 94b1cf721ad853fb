// Motions, which move the whole plane without changing any distance.

part of hyperbolic

// No two points are farther apart than this, so a longer motion would leave none in range.
const max_distance = 2.0 * (max_radius + tolerance)

const x_axis: Vec2<F64> = vec2(1.0, 0.0)

// A Lorentz transformation of the hyperboloid, kept as four steps: flip y if is_mirrored, turn
// about the center, slide along the x axis, and turn again.
//
// A matrix would lose twice as many digits on a far point, and would drift away from preserving
// distance as more were multiplied. These steps are a motion however their numbers were rounded.
pub type Motion {
  pub readonly is_mirrored: Bool = false,
  first_turn: Vec2<F64> = x_axis,  // A turn is the unit vector that it takes the x axis to.
  stretch: F64 = 1.0,              // The slide's distance is the logarithm of this.
  last_turn: Vec2<F64> = x_axis,
}

pub fn Motion.identity() -> Motion { Motion {} }

// Returns the motion that slides the center a distance, at an angle from the x axis.
pub fn Motion.step(distance: F64, angle: F64 = 0.0) -> Motion fails Refusal {
  check_finite(distance)
  direction = unit_at(angle)
  if distance.abs() > max_distance { fail :too_near_rim }
  Motion { first_turn: flipped(direction), stretch: distance.exp(), last_turn: direction }
}

pub fn Motion.rotation(angle: F64, around: Point = Point.center()) -> Motion fails Refusal {
  Motion { last_turn: unit_at(angle) }.within(outward_frame(around))
}

// Returns the reflection in the x axis.
pub fn Motion.mirror() -> Motion { Motion { is_mirrored: true } }

// Returns the motion that does this one and then the next. It's as accurate as doing them in turn,
// for any point that stays in range in between. It's refused if it would leave no point in range.
pub fn Motion.then(self, next: Motion) -> Motion fails Refusal {
  combined = @followed_by(next)
  if combined.displacement() > max_distance { fail :too_near_rim }
  combined
}

pub fn Motion.inverse(self) -> Motion {
  // Sliding backward is sliding forward between two half turns, which are exact.
  Motion {
    is_mirrored: @is_mirrored,
    first_turn: -flipped_if(not @is_mirrored, @last_turn),
    stretch: @stretch,
    last_turn: -flipped_if(not @is_mirrored, @first_turn),
  }
}

// Returns how far the motion moves the center.
pub fn Motion.displacement(self) -> F64 { @stretch.ln().abs() }

pub fn Point.moved(self, motion: Motion) -> Point fails Refusal {
  lift(motion.carry(@to_hyperboloid()).xy())
}

// Moves a vector, which may be out of range before or after. The norm is its t² - x² - y², which is
// 1 on the hyperboloid and 0 on the cone.
fn Motion.carry(self, vector: Vec3<F64>, norm: F64 = 1.0) -> Vec3<F64> {
  place = turned(flipped_if(@is_mirrored, vector.xy()), @first_turn)

  // A slide multiplies t + x by the stretch, and divides t - x by it. The smaller of those would be
  // lost in a subtraction, so it comes from their product.
  larger = vector.z + place.x.abs()
  smaller = (norm + place.y * place.y) / larger
  ahead = (if place.x >= 0.0 { larger } else { smaller }) * @stretch
  behind = (if place.x >= 0.0 { smaller } else { larger }) / @stretch
  Vec3.of(turned(vec2((ahead - behind) / 2.0, place.y), @last_turn), (ahead + behind) / 2.0)
}

fn Motion.followed_by(self, next: Motion) -> Motion {
  // If next is mirrored, its flip goes to the front, and reverses the two turns that it passes.
  middle_turn = turned(flipped_if(next.is_mirrored, @last_turn), next.first_turn)
  half = half_turn(middle_turn)

  // That leaves a slide, a turn and a slide. As a map of the disk they're z -> (a z + b) / (b* z +
  // a*), for these complex a and b, whose sizes and directions give a turn, a slide and a turn.
  sum = (@stretch * next.stretch).sqrt()
  difference = (@stretch / next.stretch).sqrt()
  a = vec2(half.x * (sum + 1.0 / sum), half.y * (difference + 1.0 / difference)) / 2.0
  b = vec2(half.x * (sum - 1.0 / sum), half.y * (difference - 1.0 / difference)) / 2.0
  root_stretch = b.length() + (1.0 + b.length_squared()).sqrt()
  before = turned(direction_of(a), flipped(direction_of(b)))
  after = turned(direction_of(a), direction_of(b))

  // The turns are scaled back to a length of 1, so that errors in their length can't build up.
  Motion {
    is_mirrored: @is_mirrored != next.is_mirrored,
    first_turn: direction_of(turned(flipped_if(next.is_mirrored, @first_turn), before)),
    stretch: root_stretch * root_stretch,
    last_turn: direction_of(turned(after, next.last_turn)),
  }
}

// Returns the motion that does, where a frame puts the center, what this one does at the center.
fn Motion.within(self, frame: Motion) -> Motion {
  frame.inverse().followed_by(self).followed_by(frame)
}

// Returns the motion that takes the center to a point, with the x axis leading away from the
// center.
fn outward_frame(point: Point) -> Motion {
  Motion { stretch: point.t + point.place().length(), last_turn: direction_of(point.place()) }
}

fn turned(place: Vec2<F64>, turn: Vec2<F64>) -> Vec2<F64> {
  vec2(place.x * turn.x - place.y * turn.y, place.x * turn.y + place.y * turn.x)
}

fn flipped(place: Vec2<F64>) -> Vec2<F64> { vec2(place.x, -place.y) }

fn flipped_if(is_flipped: Bool, place: Vec2<F64>) -> Vec2<F64> {
  if is_flipped { flipped(place) } else { place }
}

// Returns a turn that makes the given one when it's done twice.
fn half_turn(turn: Vec2<F64>) -> Vec2<F64> {
  direction_of(if turn.x >= 0.0 { vec2(1.0 + turn.x, turn.y) } else { vec2(turn.y, 1.0 - turn.x) })
}

// Scales a vector to a length of 1. For one so short that its square could underflow, any direction
// will do.
fn direction_of(vector: Vec2<F64>) -> Vec2<F64> {
  length = vector.length()
  if length < 1e-100 { x_axis } else { vector / length }
}
