// Ordinary arcs, segments and circles that picture the plane, in the disk or the half-plane.

part of hyperbolic

// The part of a line between two points.
pub data Segment { from: Point, to: Point }

// A piece of a picture.
pub type Stroke = straight(Vec2<F64>, Vec2<F64>) | arc(Arc)

// Part of a Euclidean circle, and never more than half. The sweep is the angle that it turns
// through about its center, which is positive if it goes counterclockwise.
pub data Arc { from: Vec2<F64>, to: Vec2<F64>, center: Vec2<F64>, radius: F64, sweep: F64 }

pub data EuclideanCircle { center: Vec2<F64>, radius: F64 }

// A vertical line goes up without end from an x on the axis, so it's left to the caller to clip.
pub type HalfPlaneLine = vertical(F64) | semicircle(Arc)

// A line that passes within the tolerance of the center is straight.
pub fn Line.to_disk(self) -> Stroke {
  (from, to) = (@start.direction, @end.direction)
  stroke(from, to, vec2((to - from).length_squared() / 2.0, to.cross(from)))
}

pub fn Segment.to_disk(self) -> Stroke {
  // The arc turns through the area of the triangle that it makes with the center, the other way.
  stroke(@from.to_disk(), @to.to_disk(), flipped(half_wedge(@from, @to)))
}

pub fn Circle.to_disk(self) -> EuclideanCircle {
  scale = @center.t + @radius.cosh()
  EuclideanCircle { center: vec2(@center.x, @center.y) / scale, radius: @radius.sinh() / scale }
}

pub fn Line.to_half_plane(self) -> HalfPlaneLine {
  if rim_gap(@end, top) <= margin_for(@width()) { return :vertical(half_plane_x(@start)) }
  if rim_gap(@start, top) <= margin_for(@width()) { return :vertical(half_plane_x(@end)) }
  (from, to) = (half_plane_x(@start), half_plane_x(@end))
  :semicircle(arc(vec2(from, 0.0), vec2(to, 0.0), vec2(0.0, from - to)))
}

pub fn Segment.to_half_plane(self) -> Stroke {
  (from, to) = (@from.to_half_plane(), @to.to_half_plane())
  stroke(from, to, vec2(from.y + to.y, from.x - to.x))
}

pub fn Circle.to_half_plane(self) -> EuclideanCircle {
  place = @center.to_half_plane()
  center = vec2(place.x, place.y * @radius.cosh())
  EuclideanCircle { center, radius: place.y * @radius.sinh() }
}

// Returns the angle of the arc's start, as seen from its center.
pub fn Arc.start_angle(self) -> F64 { (@from.y - @center.y).atan2(@from.x - @center.x) }

// Returns the data of an SVG path that draws the strokes. Those that follow on from each other are
// joined, so an outline can be filled. That never moves a stroke's start by more than a thousandth
// of its length. SVG's y points down, so draw it inside `transform="scale(1 -1)"`.
pub fn svg_path(strokes: [Stroke]) -> Text {
  var path = "", pen: Vec2<F64>? = none
  for piece in strokes {
    (from, to, command) = match piece {
      :straight(from, to) => (from, to, "L")
      :arc(Arc { from, to, radius, sweep, .. }) =>
        (from, to, "A{radius} {radius} 0 0 {if sweep > 0.0 { 1 } else { 0 }} ")
    }

    if not (pen is some(place) and follows_on(place, from, to)) { path.add("M{from.x} {from.y}") }
    path.add("{command}{to.x} {to.y}")
    pen = to
  }

  path
}

// Whether a stroke with these ends can start from the pen. The gap has to be one that rounding
// could leave, where the half-plane magnifies a distance by its y and the disk never magnifies one.
// Near the rim a whole stroke can be smaller than that, so it also has to be slight for the stroke.
fn follows_on(pen: Vec2<F64>, from: Vec2<F64>, to: Vec2<F64>) -> Bool {
  (gap, length) = (picture_distance(pen, from), picture_distance(from, to))
  pen == from or (gap <= tolerance * max(1.0, from.y) and gap <= length / 1000.0)
}

// A caller's own strokes can be of any size, and Vec2.length would round a tiny one to 0.
fn picture_distance(a: Vec2<F64>, b: Vec2<F64>) -> F64 { (a.x - b.x).hypot(a.y - b.y) }

// Joins two places, given a vector whose angle is half of the sweep. As the sweep goes to 0, an
// arc's center goes to infinity, so one that's straight to within the tolerance isn't an arc.
fn stroke(from: Vec2<F64>, to: Vec2<F64>, half_sweep: Vec2<F64>) -> Stroke {
  if half_sweep.y.abs() <= tolerance * half_sweep.x { return :straight(from, to) }
  :arc(arc(from, to, half_sweep))
}

fn arc(from: Vec2<F64>, to: Vec2<F64>, half_sweep: Vec2<F64>) -> Arc {
  half_chord = (to - from) / 2.0
  to_center = half_chord + vec2(-half_chord.y, half_chord.x) * (half_sweep.x / half_sweep.y)
  sweep = 2.0 * half_sweep.y.atan2(half_sweep.x)
  Arc { from, to, center: from + to_center, radius: to_center.length(), sweep }
}
