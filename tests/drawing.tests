// The strokes and circles that picture a figure, in the disk and the half-plane.

import hyperbolic { Arc, Circle, IdealPoint, Line, Point, Segment, Stroke }
import math { pi }
import random
import vectors { Vec2, vec2 }
import ./samples {
  any_angle, any_distinct_pair, any_pair, any_point, between, circle_through, rounds, tolerance_of,
  true_distance,
}

// Returns the place that a pen has reached, a fraction of the way through drawing a stroke.
fn pen_at(stroke: Stroke, fraction: F64) -> Vec2<F64> {
  match stroke {
    :straight(from, to) => from.mix(to, fraction)
    :arc(arc) => {
      angle = arc.start_angle() + fraction * arc.sweep
      arc.center + vec2(angle.cos(), angle.sin()) * arc.radius
    }
  }
}

// Whether a stroke goes from one place to another, and passes a third on the way.
fn joins(stroke: Stroke, from: Vec2<F64>, to: Vec2<F64>, via: Vec2<F64>) -> Bool {
  miss = match stroke {
    :straight(_, _) => (via - from).cross((to - from).normalize_or_zero()).abs()
    :arc(arc) => ((via - arc.center).length() - arc.radius).abs()
  }

  // The longer way round a circle would take the pen farther than this from the ends.
  is_shorter_way = (pen_at(stroke, 0.5) - from).length() <= (to - from).length() + 1e-15
  margin = 1e-6 * (to - from).length() + 1e-14 * (1.0 + from.length())
  is_shorter_way
    and max(miss, max((pen_at(stroke, 0.0) - from).length(), (pen_at(stroke, 1.0) - to).length()))
      <= margin
}

test "a segment's stroke joins its ends by way of its midpoint" (seed: u32) {
  var rng = random.new(seed)
  for _ in 0..rounds {
    (from, to) = any_pair(edit rng)
    stroke = Segment { from, to }.to_disk()
    expect joins(stroke, from.to_disk(), to.to_disk(), from.midpoint(to).to_disk())
  }
}

test "a line's arc passes through its points, and meets the rim at right angles" (seed: u32) {
  var rng = random.new(seed)
  for _ in 0..rounds {
    (a, b) = any_distinct_pair(edit rng)
    line = Line.through(a, b)
    expect joins(line.to_disk(), line.start.to_disk(), line.end.to_disk(), a.to_disk())
    if line.to_disk() is :arc(arc) {
      expect (arc.center.length_squared() / (1.0 + arc.radius * arc.radius)).is_near(1.0, 1e-14)
    }
  }
}

test "a quarter of the rim is joined by a quarter circle" {
  expect Line.between(IdealPoint.at(0.0), IdealPoint.at(pi / 2.0)).to_disk() is :arc(arc)
    and (arc.center - vec2(1.0, 1.0)).length() < 1e-15
    and arc.radius.is_near(1.0, 1e-15)
    and arc.sweep.is_near(-pi / 2.0, 1e-15)
}

test "a circle's points are on its pictures, to within their own tolerance" (seed: u32) {
  var rng = random.new(seed)
  for _ in 0..rounds {
    circle = Circle(any_point(edit rng, 10.0), between(edit rng, 0.0, 9.0))
    point = circle.point_at(any_angle(edit rng))
    (disk, half) = (circle.to_disk(), circle.to_half_plane())
    expect (point.to_disk() - disk.center).length().is_near(disk.radius, 1e-14)
    margin = point.tolerance() * half.center.length()
    expect (point.to_half_plane() - half.center).length().is_near(half.radius, margin)
  }
}

test "a circle through any point is drawn through it, and its own points are on it" (seed: u32) {
  var rng = random.new(seed)
  for _ in 0..rounds {
    (center, on_it) = any_pair(edit rng)
    circle = circle_through(on_it, center)
    (disk, half, margin) = (circle.to_disk(), circle.to_half_plane(), tolerance_of([center, on_it]))
    expect (on_it.to_disk() - disk.center).length().is_near(disk.radius, 1e-14)
    expect (on_it.to_half_plane() - half.center).length()
      .is_near(half.radius, margin * half.center.y + 1e-15 * half.center.length())

    point = circle.point_at(any_angle(edit rng)) catch :too_near_rim {
      expect true_distance(Point.center(), center) + circle.radius > 20.0
      continue
    }

    expect true_distance(center, point).is_near(circle.radius, tolerance_of([center, point]))
  }
}

// Whether an arc passes through a point's place in the half-plane, to within a hyperbolic distance
// and the rounding of its own center and radius.
fn passes(arc: Arc, point: Point, margin: F64) -> Bool {
  place = point.to_half_plane()
  rounding = 2e-15 * (arc.radius + arc.center.length())
  (place - arc.center).length().is_near(arc.radius, margin * place.y + rounding)
}

test "a segment in the half-plane follows its points" (seed: u32) {
  (radius, is_near) = each((5.0, true), (19.999, false))
  var rng = random.new(seed)
  for _ in 0..rounds {
    (a, b) = any_pair(edit rng, radius)
    (point, margin) = (a.toward(b, rng.float()), tolerance_of([a, b]))
    (start, end, via) = (a.to_half_plane(), b.to_half_plane(), point.to_half_plane())
    stroke = Segment { from: a, to: b }.to_half_plane()
    if is_near {
      expect joins(stroke, start, end, a.midpoint(b).to_half_plane())
    }

    match stroke {
      :straight(from, to) => {
        expect from == start and to == end
        way = (to - from).normalize_or_zero()
        expect (via - from).cross(way).abs() <= (1e-6 + margin) * via.y + 1e-15 * from.length()
      }
      :arc(arc) => {
        expect arc.from == start and arc.to == end
        expect [a, point, b].all(on => passes(arc, on, margin))
        expect (pen_at(:arc(arc), 1.0) - end).length() <= 4e-15 * (arc.radius + arc.center.length())
        expect pen_at(:arc(arc), 0.5).y > 0.0
      }
    }
  }
}

test "a line in the half-plane follows its points" (seed: u32) {
  (radius, is_near) = each((5.0, true), (19.999, false))
  var rng = random.new(seed)
  for _ in 0..rounds {
    (a, b) = any_distinct_pair(edit rng, radius)
    (line, margin) = (Line.through(a, b), tolerance_of([a, b]))
    middle = a.midpoint(b).to_half_plane()
    match line.to_half_plane() {
      :vertical(x) => {
        if is_near { expect x.is_near(middle.x, 1e-6 * middle.y) }
        for place in [a.to_half_plane(), b.to_half_plane()] {
          // It may stand for a semicircle that's a billion wide.
          expect x.is_near(place.x, (margin + 2e-9 * place.y) * place.y)
        }
      }
      :semicircle(arc) => {
        if is_near { expect joins(:arc(arc), arc.from, arc.to, middle) }
        expect [a, a.midpoint(b), b].all(on => passes(arc, on, margin))
        expect arc.from.x == line.start.to_half_plane() and arc.to.x == line.end.to_half_plane()
        expect arc.center.y == 0.0 and pen_at(:arc(arc), 0.5).y > 0.0
      }
    }
  }
}
