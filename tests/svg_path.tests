// Writing strokes as an SVG path, and when the pen lifts between them.

import hyperbolic { Arc, IdealPoint, Point, Segment, Stroke, svg_path }
import math { pi }
import random
import vectors { Vec2, vec2 }
import ./samples {
  any_angle, any_length, any_motion, any_motion_for, any_point, between, rounds, true_distance,
}

test "an SVG path moves once, and then follows each stroke" {
  (right, top) = (vec2(1.0, 0.0), vec2(0.0, 1.0))
  arc = Arc { from: right, to: top, center: vec2(1.0, 1.0), radius: 1.0, sweep: -pi / 2.0 }
  back = Arc { ..arc, from: top, to: right, sweep: pi / 2.0 }
  expect svg_path([:arc(arc), :straight(top, vec2(0.0, -0.5))]) == "M1 0A1 1 0 0 0 0 1L0 -0.5"
  expect svg_path([:arc(back)]) == "M0 1A1 1 0 0 1 1 0"
  expect svg_path([]) == ""
}

test "an SVG path of a tree's two branches draws each from the root" {
  (root, right, up) = (vec2(0.0, 0.0), vec2(0.5, 0.0), vec2(0.0, 0.5))
  expect svg_path([:straight(root, right), :straight(root, up)]) == "M0 0L0.5 0M0 0L0 0.5"
}

test "an SVG path lifts the pen between small strokes by the half-plane's axis" {
  strokes = [0.0, 5e-7].map(x => {
    Segment {
      from: Point.from_half_plane(x, 1e-7),
      to: Point.from_half_plane(x, 2e-7),
    }.to_half_plane()
  })

  expect svg_path(strokes) == "M0 1e-7L0 2e-7M5e-7 1e-7L5e-7 2e-7"
}

test "an SVG path lifts the pen between small strokes by the disk's rim" {
  strokes = [0.0, 5e-7].map(angle => {
    Segment { from: Point.polar(16.0, angle), to: Point.polar(17.0, angle) }.to_disk()
  })

  expect svg_path(strokes).count("M") == 2
}

test "a small triangle stays in one piece, and so do long strokes that nearly meet" {
  corners = [(0.0, 1e-7), (5e-7, 1e-7), (5e-7, 2e-7)].map(((x, y)) => Point.from_half_plane(x, y))
  sides = List.filled_by(3, i => Segment { from: corners[i], to: corners[(i + 1) % 3] })
  expect svg_path(sides.map(side => side.to_half_plane())).count("M") == 1

  out = Segment { from: Point.from_disk(0.0, 0.0), to: Point.from_disk(0.5, 0.0) }
  across = Segment { from: Point.from_disk(0.5000001, 0.0), to: Point.from_disk(0.0, 0.5) }
  expect svg_path([out.to_disk(), across.to_disk()]).count("M") == 1
}

// Follows a path as a pen would, and returns where each thing that it draws starts and ends.
fn drawn_by(path: Str) -> List<(Vec2<F64>, Vec2<F64>)> {
  var pen = vec2(F64.nan(), F64.nan()), drawn = List<(Vec2<F64>, Vec2<F64>)>()
  for command in path.replace("M", ";M ").replace("L", ";L ").replace("A", ";A ").split(';') {
    words = command.words().list()
    if words.is_empty() { continue }
    numbers = words[words.size - 2..].map(word => word.to_float() else panic("it's a number"))
    place = vec2(numbers[0], numbers[1])
    if words[0] != "M" { drawn.push((pen, place)) }
    pen = place
  }

  drawn
}

fn ends_of(stroke: Stroke) -> (Vec2<F64>, Vec2<F64>) {
  match stroke {
    :straight(from, to) => (from, to)
    :arc(arc) => (arc.from, arc.to)
  }
}

fn span(from: Vec2<F64>, to: Vec2<F64>) -> F64 { (to.x - from.x).hypot(to.y - from.y) }

fn expect_strokes_in_place(strokes: [Stroke]) {
  drawn = drawn_by(svg_path(strokes))
  expect drawn.size == strokes.size
  for i, stroke in strokes {
    (from, to) = ends_of(stroke)
    expect span(drawn[i].0, from) <= 1e-6 * max(1.0, from.y) and drawn[i].1 == to
    expect span(drawn[i].0, from) <= span(from, to) / 1000.0
  }
}

test "an SVG path draws every stroke between its own ends" (seed: u32) {
  var rng = random.new(seed)
  nodes = List.filled_by(6, _ => any_point(edit rng))
  edges =
    List.filled_by(rounds, _ => Segment { from: nodes[rng.below(6)], to: nodes[rng.below(6)] })
  strokes = each(edges.map(edge => edge.to_disk()), edges.map(edge => edge.to_half_plane()))
  expect_strokes_in_place(strokes)
}

test "an SVG path draws a cluster of small strokes in place, anywhere out to the rim" (seed: u32) {
  var rng = random.new(seed)
  (place, size) = (any_motion(edit rng, 18.0), 10.0.pow(-any_length(edit rng, 9.0)))
  edges = List.filled_by(rounds, _ => {
    Segment {
      from: any_point(edit rng, size).moved(place),
      to: any_point(edit rng, size).moved(place),
    }
  })

  expect_strokes_in_place(edges.map(edge => edge.to_disk()))
  expect_strokes_in_place(edges.map(edge => edge.to_half_plane()))
}

test "a stroke of any size is joined just when the gap is within both limits" (seed: u32) {
  var rng = random.new(seed)
  for _ in 0..rounds {
    length = 10.0.pow(between(edit rng, -1.0, 1.0) * if rng.chance(0.8) { 9.0 } else { 250.0 })
    from = vec2(0.0, length * between(edit rng, -2.0, 2.0))
    to = from + IdealPoint.at(any_angle(edit rng)).to_disk() * length

    // A semicircle is longer than the way straight from end to end, which is what counts.
    stroke: Stroke = if rng.chance(0.5) {
      :straight(from, to)
    } else {
      :arc(Arc { from, to, center: from.mix(to, 0.5), radius: length / 2.0, sweep: pi })
    }

    limit = min(1e-6 * max(1.0, from.y), length / 1000.0)
    for (share, pieces) in [(0.0, 1), (0.99, 1), (1.01, 2)] {
      pen = vec2(limit * share, from.y)
      expect svg_path([:straight(vec2(0.5, 0.5), pen), stroke]).count("M") == pieces
    }
  }
}

test "a stroke of no length is only joined to an identical end" {
  (start, end, beside) = (vec2(0.0, 0.0), vec2(0.5, 0.0), vec2(0.5, 1e-200))
  expect svg_path([:straight(start, end), :straight(end, end)]) == "M0 0L0.5 0L0.5 0"
  expect svg_path([:straight(start, end), :straight(beside, beside)]).count("M") == 2
}

// A break in an outline would spoil its fill. It only has one before a side that's under a thousand
// times as long as the rounding, as when a corner is repeated.
test "an outline stays in one piece, though its corners differ by rounding" (seed: u32) {
  var rng = random.new(seed)
  corners = List.filled_by(rounds, _ => any_point(edit rng))
  sides = List.filled_by(rounds, i => {
    motion = any_motion_for(edit rng, corners[i])
    Segment {
      from: corners[i].moved(motion).moved(motion.inverse()),
      to: corners[(i + 1) % rounds],
    }
  })

  for strokes in [sides.map(side => side.to_disk()), sides.map(side => side.to_half_plane())] {
    var short_sides = 0
    for i in 1..rounds {
      (from, to) = ends_of(strokes[i])
      if span(from, to) / 1000.0 < span(ends_of(strokes[i - 1]).1, from) {
        expect true_distance(sides[i].from, sides[i].to) < 0.01
        short_sides += 1
      }
    }

    expect svg_path(strokes).count("M") == 1 + short_sides
  }
}
