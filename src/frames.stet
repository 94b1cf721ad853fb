// A frame is a motion that stands for a place and a heading: where it takes the center and the x
// axis. Much is worked out at the center, where it's simple, and then carried out by a frame.

part of hyperbolic

// Returns the motion that takes the center to a point, with the x axis leading away from the
// center.
fn outward_frame(point: Point) -> Motion {
  claim result.magnification() <= max_frame_stretch

  Motion { stretch: point.t + point.place().length(), last_turn: direction_of(point.place()) }
}

// From near the rim, the ways to all distant points differ by less than a rounding error of an
// ordinary angle. Measured from the outward direction they keep their digits, so this stores the
// bearing as it is, and doesn't combine motions.
fn facing_frame(at: Point, facing: Point) -> Motion {
  Motion { ..outward_frame(at), first_turn: bearing(at, facing) }
}

// Returns the direction from one point to another, with the x axis leading away from the center.
fn bearing(from: Point, to: Point) -> Vec2<F64> {
  claim is_unit(result)

  direction_of(seen_from(from, to))
}

// Returns a point's place in another's outward frame. Its length is the sinh of their distance.
fn seen_from(origin: Point, point: Point) -> Vec2<F64> {
  outward_frame(origin).inverse().carry(point.to_hyperboloid()).xy()
}

// Returns the point at a distance along a frame's x axis, or in another of its directions.
fn point_along(frame: Motion, distance: F64, direction: Vec2<F64> = x_axis) -> Point {
  lift(frame.carry(Vec3.of(direction * distance.sinh(), distance.cosh())).xy())
}

// Returns the motion that does, where a frame puts the center, what this one does at the center.
fn Motion.in_frame(self, frame: Motion) -> Motion {
  proved require @stretch == 1.0, frame.magnification() <= max_frame_stretch

  claim never panics

  frame.inverse().then(self).then(frame) catch _ {
    panic("a trip to a frame and back is no longer than max_distance")
  }
}
