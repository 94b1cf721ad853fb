// Measuring from a line, in a frame that has the line as its x axis.

part of hyperbolic

// The distance is positive for a point on the line's left.
pub fn Line.signed_distance_to(self, point: Point) -> F64 {
  @local(point.to_hyperboloid()).y.asinh()
}

pub fn Line.distance_to(self, point: Point) -> F64 { @signed_distance_to(point).abs() }

pub fn Line.nearest_point(self, point: Point) -> Point fails Refusal {
  point_along(@frame(), @sinh_along(point.to_hyperboloid()).asinh())
}

fn Line.width(self) -> F64 { rim_gap(@start, @end) }

// Returns the height on the hyperboloid of the line's nearest point to the center.
fn Line.least_height(self) -> F64 { 2.0 / @width() }

// Returns the sinh of how far along the line a point lies, from the origin of the line's frame.
fn Line.sinh_along(self, point: Vec3<F64>) -> F64 {
  claim if is_in_cone(point) and point.z <= max_height { result.abs() <= 5e18 }

  local = @local(point)
  local.x / (1.0 + local.y * local.y).sqrt()
}

// Returns a point's coordinates in the line's frame.
fn Line.local(self, point: Vec3<F64>) -> Vec3<F64> { @frame().inverse().carry(point) }

// Returns the motion that takes the x axis to this line, and the center to its nearest point on it.
fn Line.frame(self) -> Motion {
  claim result.magnification() <= max_frame_stretch

  (sin, cos) = half_span(@start, @end)
  stretch = if cos >= 0.0 { (1.0 + cos) / sin } else { sin / (1.0 - cos) }
  Motion { first_turn: vec2(0.0, 1.0), stretch, last_turn: rightward_of(@start, @end) }
}
