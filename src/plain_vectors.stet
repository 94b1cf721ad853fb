// Plain Euclidean vectors. A turn is kept as the unit vector that it takes the x axis to.

part of hyperbolic

const x_axis: Vec2<F64> = vec2(1.0, 0.0)

// Whether a vector has a length of 1, to within rounding. Squaring the magnitudes lets the prover
// see that their signs don't matter.
spec fn is_unit(v: Vec2<F64>) -> Bool {
  is_within(v, 1.01) and (v.x.abs() * v.x.abs() + v.y.abs() * v.y.abs() - 1.0).abs() <= 2e-15
}

spec fn is_within(v: Vec2<F64>, limit: F64) -> Bool { v.x.abs() <= limit and v.y.abs() <= limit }

// Whether a vector points up within the cone, give or take rounding, and is far from overflowing.
spec fn is_in_cone(v: Vec3<F64>) -> Bool { 0.99 <= v.z <= 1e19 and is_within(v.xy(), 1.02 * v.z) }

fn unit_at(angle: F64) -> Vec2<F64> {
  claim if succeeds { is_unit(result) }

  check_finite(angle)
  unit = vec2(angle.cos_full_range(), angle.sin_full_range())

  // The prover can't follow sin and cos, so this checks them.
  (x, y) = (unit.x.abs(), unit.y.abs())
  if not (x <= 1.0 and y <= 1.0 and (x * x + y * y - 1.0).abs() <= 2e-15) {
    panic("a cosine and a sine make a unit vector")
  }

  unit
}

// Scales a vector to a length of 1. For one so short that it stands for no distance at all, any
// direction will do.
fn direction_of(vector: Vec2<F64>) -> Vec2<F64> {
  claim if is_within(vector, 1e29) { is_unit(result) }

  length = vector.length()
  if length < 1e-25 { x_axis } else { vector / length }
}

fn turned(place: Vec2<F64>, turn: Vec2<F64>) -> Vec2<F64> {
  vec2(place.x * turn.x - place.y * turn.y, place.x * turn.y + place.y * turn.x)
}

fn flipped(place: Vec2<F64>) -> Vec2<F64> { vec2(place.x, -place.y) }

fn flipped_if(is_flipped: Bool, place: Vec2<F64>) -> Vec2<F64> {
  if is_flipped { flipped(place) } else { place }
}

// Returns a turn that makes the given one when it's done twice.
fn half_of_turn(turn: Vec2<F64>) -> Vec2<F64> {
  claim if is_within(turn, 3.0) { is_unit(result) }

  direction_of(if turn.x >= 0.0 { vec2(1.0 + turn.x, turn.y) } else { vec2(turn.y, 1.0 - turn.x) })
}
