// How two lines lie with respect to each other.

part of hyperbolic

// Two ends are taken as one if they're within this fraction of the narrower line's width. Much
// closer, and rounding would decide where the lines crossed.
const end_margin = 1e-9

pub type Relation =
  | equal                // They have the same points, though they may run opposite ways.
  | crossing             // They have one point in common.
  | meeting_at_infinity  // They have one end in common, and no point.
  | diverging            // They have neither a point nor an end in common.

pub fn Line.relation_to(self, other: Line) -> Relation {
  margin = margin_for(min(@width(), other.width()))
  (starts, ends) = (rim_gap(@start, other.start) <= margin, rim_gap(@end, other.end) <= margin)
  (back, front) = (rim_gap(@start, other.end) <= margin, rim_gap(@end, other.start) <= margin)
  if (starts and ends) or (back and front) { return :equal }
  if starts or ends or back or front { return :meeting_at_infinity }
  if ends_alternate(self, other) { :crossing } else { :diverging }
}

// Returns the point where two lines cross, or none if they don't. It's refused if they cross too
// near the rim.
pub fn Line.intersection(self, other: Line) -> Point? fails Refusal {
  claim (fails or result is not none) == (@relation_to(other) == :crossing)

  if @relation_to(other) != :crossing { return none }

  // The crossing is midway between the feet of the perpendiculars from the other line's ends.
  point_along(@frame(), (@position_of(other.start) + @position_of(other.end)) / 2.0)
}

// Returns the angle between the ways that two crossing lines run, from 0 to pi, or none if they
// don't cross.
pub fn Line.crossing_angle(self, other: Line) -> F64? {
  claim (result is not none) == (@relation_to(other) == :crossing)

  if @relation_to(other) != :crossing { return none }
  2.0 * end_gaps(self, other).sqrt().atan2(end_gaps(self, other.reversed()).sqrt())
}

// Returns the end that two lines meet at, or none unless they meet at infinity.
pub fn Line.shared_end(self, other: Line) -> IdealPoint? {
  claim (result is not none) == (@relation_to(other) == :meeting_at_infinity)

  if @relation_to(other) != :meeting_at_infinity { return none }
  from_start = min(rim_gap(@start, other.start), rim_gap(@start, other.end))
  from_end = min(rim_gap(@end, other.start), rim_gap(@end, other.end))
  if from_start < from_end { @start } else { @end }
}

// Returns how close two lines come, which is 0 unless they diverge.
pub fn Line.distance_to_line(self, other: Line) -> F64 {
  if @relation_to(other) != :diverging { return 0.0 }
  gaps = min(end_gaps(self, other), end_gaps(self, other.reversed()))
  2.0 * (gaps / (@width() * other.width())).sqrt().asinh()
}

fn margin_for(width: F64) -> F64 {
  claim if 0.0 <= width <= 2.9 { 1e-15 <= result <= 2.95e-9 }

  end_margin * width + rim_noise
}

// Whether the two lines' ends take turns, going around the rim.
fn ends_alternate(a: Line, b: Line) -> Bool {
  ((a_low, a_high), (b_low, b_high)) = (a.sorted_angles(), b.sorted_angles())
  a_low < b_low < a_high < b_high or b_low < a_low < b_high < a_high
}

fn Line.sorted_angles(self) -> (F64, F64) {
  (start, end) = (@start.angle(), @end.angle())
  (min(start, end), max(start, end))
}

// Returns how far along the line, in its frame, the perpendicular from an ideal point meets it.
fn Line.position_of(self, point: IdealPoint) -> F64 {
  (rim_gap(point, @start) / rim_gap(point, @end)).ln()
}

// Divided by the lines' widths, this is the cross ratio of their ends, which no motion changes.
// That is sin² of half the angle where they cross, or sinh² of half their distance if they run side
// by side.
fn end_gaps(a: Line, b: Line) -> F64 { rim_gap(a.start, b.start) * rim_gap(a.end, b.end) }
