import hyperbolic { Line, Motion, Point, View }
import math { pi }
import random
import ./samples {
  any_angle, any_motion, any_neighbor, any_pair, any_point, between, is_same_point, pentagon,
  rounds, tolerance_of, true_distance,
}

fn expect_look(edit view: View, target: Point) {
  before = view.focus
  view.look_at(target)
  expect is_same_point(view.focus, target, [before])
  expect is_same_point(target.moved(view.motion), Point.center(), [before, target])
}

test "a look, and then a short drag in any direction, put their points in place" (seed: u32) {
  var rng = random.new(seed), view = View.new()
  for _ in 0..rounds {
    expect_look(edit view, any_point(edit rng, 13.0))

    (from, to) = (any_point(edit rng, 3.0), any_point(edit rng, 3.0))
    grabbed = from.moved(view.motion.inverse())
    view.drag(from, to)
    expect true_distance(grabbed.moved(view.motion), to) <= hyperbolic.tolerance
  }
}

test "a look anywhere, and then a drag toward the center, put their points in place" (seed: u32) {
  var rng = random.new(seed), view = View.new()
  for _ in 0..rounds {
    (target, grabbed) = any_pair(edit rng)
    expect_look(edit view, target)

    // Dragging toward the screen's center keeps the new focus between two points that are in range.
    if true_distance(target, grabbed) > 19.999 { continue }
    from = grabbed.moved(view.motion)
    to = from.toward(Point.center(), rng.float())
    view.drag(from, to)
    expect is_same_point(grabbed.moved(view.motion), to, [target, grabbed, from])
  }
}

test "a view that's never recentered stops at the limit, and stays usable" {
  var view = View.new()
  for _ in 0..20 { view.move(Motion.step(-1.0)) }
  expect view.move(Motion.step(-1.0)) fails :too_near_rim
  expect is_same_point(view.focus, Point.polar(20.0, 0.0))
  view.look_at(Point.polar(20.0, pi))
  expect is_same_point(view.focus, Point.polar(20.0, pi))
}

fn across_each_side(corners: [Point]) -> List<Motion> {
  List.filled_by(5, i => Motion.reflection(Line.through(corners[i], corners[(i + 1) % 5])))
}

test "after thousands of tiles, the picture is as accurate as at the start" {
  corners = pentagon()
  neighbors = across_each_side(corners)
  var rng = random.new(1), view = View.new(), tiles_crossed = 0
  for _ in 0..20_000 {
    stride = Motion.rotation(between(edit rng, -0.3, 0.3)).then(Motion.step(-0.5))
    var expected = corners.map(corner => corner.moved(view.motion).moved(stride))
    view.move(stride)
    while view.recenter(neighbors) is some(side) {
      // The corners of the side that was crossed are in both tiles, so they mustn't jump.
      shown = corners.map(corner => corner.moved(view.motion))
      for i in [side, (side + 1) % 5] { expect true_distance(shown[i], expected[i]) < 1e-13 }
      expected = shown
      tiles_crossed += 1
    }

    // The focus is in the anchor's tile, which still has its shape.
    expect true_distance(view.focus, Point.center()) < 0.85
    (first, second) = (corners[0].moved(view.motion), corners[1].moved(view.motion))
    expect true_distance(first, second).is_near(true_distance(corners[0], corners[1]), 1e-13)
  }

  expect tiles_crossed > 5000
}

test "a walk 5,000 nodes down a tree and back finds every node where it was" {
  branches = [-1.0, 1.0].map(angle => Motion.step(1.5).then(Motion.rotation(angle)))
  var rng = random.new(2), view = View.new(), path = List<Int>()
  for _ in 0..5000 {
    branch = rng.below(2)
    view.look_at(Point.center().moved(branches[branch]))
    expect view.recenter(branches) == branch
    path.push(branch)
  }

  for branch in reverse path {
    to_parent = branches[branch].inverse()
    view.look_at(Point.center().moved(to_parent))
    expect view.recenter([branches[0], branches[1], to_parent]) == 2
  }

  // It's back at the root, and facing the way that it first did.
  landmark = Point.polar(1.0, 0.5)
  expect true_distance(landmark.moved(view.motion), landmark) < 1e-10
}

test "a tie between two anchors doesn't swap them forever" {
  corners = pentagon()
  var view = View.new()
  view.look_at(each(corners[0], corners[0].midpoint(corners[1])))
  expect view.recenter(across_each_side(corners)) is none
  expect view.recenter([]) is none and view.recenter([Motion.step(39.0)]) is none
}

test "recentering chooses the anchor that's nearest to the focus" (seed: u32) {
  var rng = random.new(seed)
  for _ in 0..rounds {
    var view = View.new()
    view.move(any_motion(edit rng))
    (focus, landmark) = (view.focus, any_neighbor(edit rng, view.focus))
    neighbors = List.filled_by(rng.below(7), _ => {
      if rng.chance(0.5) {
        any_motion(edit rng)
      } else {
        Motion.translation(Point.center(), any_neighbor(edit rng, focus))
      }
    })

    distances = neighbors.map(placement => true_distance(Point.center().moved(placement), focus))
    (present, nearest) = (true_distance(Point.center(), focus), distances.min() else F64.infinity())
    (on_screen, margin) = (landmark.moved(view.motion), 2.0 * tolerance_of([focus, landmark]))
    if view.recenter(neighbors) is some(index) {
      expect distances[index] <= nearest + margin and distances[index] < present
      expect true_distance(Point.center(), view.focus).is_near(nearest, margin)
      if nearest < 3.0 {
        in_new_anchor = landmark.moved(neighbors[index].inverse())
        expect true_distance(in_new_anchor.moved(view.motion), on_screen) <= margin
      }
    } else {
      expect nearest >= present - 1e-6 - margin and view.focus == focus
    }
  }
}

test "recentering takes the first of the nearest, and skips a neighbor that's out of reach" {
  var view = View.new()
  view.look_at(Point.polar(5.0, 0.0))
  expect view.recenter([-39.0, 1.0, 4.0, 4.0, 7.0].map(along => Motion.step(along))) == 2
  expect view.recenter([Motion.step(0.9e-6)]) is none
  expect view.recenter([Motion.step(1.1e-6)]) == 0
}

test "a view refuses an anchor that's out of range" {
  var view = View.new()
  view.move(Motion.step(15.0))
  expect view.recenter_on(Motion.step(each(5.1, 39.0))) fails :too_near_rim
  expect view.drag(Point.center(), Point.polar(5.1, 0.0)) fails :too_near_rim
  expect is_same_point(view.focus, Point.polar(-15.0, 0.0))
}

test "changing the anchor doesn't move the picture" (seed: u32) {
  var rng = random.new(seed), view = View.new()
  view.move(any_motion(edit rng, 6.0))
  (placement, point) = (any_motion(edit rng, 6.0), any_point(edit rng, 6.0))
  before = point.moved(placement).moved(view.motion)
  view.recenter_on(placement)
  expect is_same_point(point.moved(view.motion), before, [point.moved(placement), point])
}

test "a scene without anchors can follow the view for any distance" {
  var rng = random.new(3), view = View.new(), companion = Point.polar(1.0, 0.0)
  for _ in 0..1000 {
    view.move(Motion.step(5.0, any_angle(edit rng)))
    on_screen = companion.moved(view.motion)
    companion = companion.moved(view.recenter_scene())
    expect is_same_point(companion.moved(view.motion), on_screen) and view.focus == Point.center()
    companion = Point.center().toward(companion, 0.2)
  }
}
