// The points at infinity, where lines end.

part of hyperbolic

// Rounding alone can put two places on the rim this far apart.
const rim_noise = 1e-14

// A point at infinity. It's a place on the rim of the disk, or a ray of the hyperboloid's cone.
pub type IdealPoint { direction: Vec2<F64> }
  claim is_unit(@direction)

IdealPoint is Equal

// The top of the disk, where the half-plane's vertical lines end.
const top = IdealPoint { direction: vec2(0.0, 1.0) }

pub fn IdealPoint.at(angle: F64) -> IdealPoint fails Refusal {
  IdealPoint { direction: unit_at(angle) }
}

// Returns the angle from the x axis, from -pi to pi.
pub fn IdealPoint.angle(self) -> F64 { @direction.y.atan2(@direction.x) }

// A motion that's longer than max_radius can magnify part of the rim so much that rounding would
// decide where a point of it went. Such a point is refused.
pub fn IdealPoint.moved(self, motion: Motion) -> IdealPoint fails Refusal {
  magnification = 1.0 / motion.carry(@ray(), norm: 0.0).z
  if magnification > 2.0 * max_height { fail :too_near_rim }
  ray_end(motion, @ray())
}

fn IdealPoint.ray(self) -> Vec3<F64> { Vec3.of(@direction, 1.0) }

fn IdealPoint.opposite(self) -> IdealPoint { IdealPoint { direction: -@direction } }

// Returns the ideal point that's straight on from the center, past a place.
fn ideal_beyond(place: Vec2<F64>) -> IdealPoint {
  proved require is_within(place, 1e29)

  IdealPoint { direction: direction_of(place) }
}

// Returns the ideal point that a motion takes a ray of the cone to.
fn ray_end(motion: Motion, ray: Vec3<F64>) -> IdealPoint {
  proved require is_in_cone(ray), ray.z <= 1.0 or motion.magnification() <= max_frame_stretch

  ideal_beyond(motion.carry(ray, norm: 0.0).xy())
}

// Returns how far apart two ideal points are in the disk. Taking the lesser coordinates from the
// greater lets the prover see that their order doesn't matter.
fn rim_gap(a: IdealPoint, b: IdealPoint) -> F64 {
  claim 0.0 <= result <= 2.9
  claim if identical(a, b) { result <= 1e-15 }
  claim if result <= 2.95e-9 { is_within(a.direction - b.direction, 3e-9) }

  (p, q) = (a.direction, b.direction)
  gap = vec2(max(p.x, q.x) - min(p.x, q.x), max(p.y, q.y) - min(p.y, q.y))
  prove 0.0 <= gap.x <= 2.03 and 0.0 <= gap.y <= 2.03
  prove if gap.length() <= 2.95e-9 { gap.x <= 2.96e-9 and gap.y <= 2.96e-9 }
  prove if gap.x <= 2.96e-9 { (p.x - q.x).abs() <= 3e-9 } by { cases p.x >= q.x }
  prove if gap.y <= 2.96e-9 { (p.y - q.y).abs() <= 3e-9 } by { cases p.y >= q.y }
  gap.length()
}

// Returns the sine and cosine of half the angle from one ideal point counterclockwise to another.
fn half_span(start: IdealPoint, end: IdealPoint) -> (F64, F64) {
  claim 0.0 <= result.0 <= 1.5 and result.1.abs() <= 1.0 + 1e-9

  (from, to) = (start.direction, end.direction)
  middle = (from + to) / 2.0
  prove middle.length_squared() + ((from - to) / 2.0).length_squared() <= 1.0 + 1e-12
  prove 0.0 <= middle.length() <= 1.0 + 1e-10
  (rim_gap(start, end) / 2.0, middle.length().copysign(from.cross(to)))
}

// Returns the direction that's square to the way from one ideal point to another, on its right.
fn rightward_of(start: IdealPoint, end: IdealPoint) -> Vec2<F64> {
  claim is_unit(result)

  (from, to) = (start.direction, end.direction)
  (middle, half_chord) = ((from + to) / 2.0, (to - from) / 2.0)
  (sin, cos) = half_span(start, end)

  // Both terms point that way. The first is accurate for points that are close together, and the
  // second for ones that are opposite.
  direction_of(middle * cos + vec2(half_chord.y, -half_chord.x) * sin)
}
