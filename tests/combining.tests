// How far a combined motion can be trusted, as README.md gives it.

import hyperbolic { Motion, Point }
import math { pi }
import random
import ./samples { any_angle, any_length, any_motion, any_point, between, rounds, true_distance }

// Returns how far a point may be misplaced by a combination of some motions, given the farthest
// that it would be from the center if they were done in turn.
fn combined_error(count: Int, farthest: F64) -> F64 {
  F64(count) * (1e-12 + 1e-15 * farthest.cosh())
}

// Returns how far from the center a motion would put a point, even if that's out of range.
fn distance_after(point: Point, motion: Motion) -> F64 {
  Motion.translation(Point.center(), point).then(motion).displacement()
}

// Combines the motions in order, but groups them at random.
fn combined(edit rng: random.Rng, motions: [Motion]) -> Motion {
  if motions is [only] { return only }
  cut = rng.between(1, motions.size - 1)
  combined(edit rng, motions[..cut]).then(combined(edit rng, motions[cut..]))
}

// Returns how far a step, and then a trip out and back, leave the center from where the step did.
fn error_after_trip(distance: F64) -> F64 {
  out = Motion.step(distance, 0.3)
  motion = Motion.step(1.0, 0.7).then(out).then(out.inverse())
  true_distance(Point.center().moved(motion), Point.polar(1.0, 0.7))
}

test "a trip that stays in range comes back to the right place" {
  expect error_after_trip(15.0) <= 1e-8
}

test "a trip that goes out of range comes back to within the bound" {
  distance = each(25.0, 30.0)
  expect error_after_trip(distance) <= combined_error(3, distance + 1.0)
}

test "a trip that goes out of range is refused in turn, but not when it's combined" {
  expect Point.polar(1.0, 0.7).moved(Motion.step(38.0, 0.3)) fails :too_near_rim
  expect error_after_trip(38.0) succeeds
}

test "any trip out and back is within the bound, however it's grouped" (seed: u32) {
  var rng = random.new(seed)
  for _ in 0..rounds {
    (start, first) = (any_point(edit rng, 3.0), any_motion(edit rng, 3.0))
    legs = rng.between(1, 6)
    var out = List<Motion>(), so_far = first
    var farthest = max(true_distance(Point.center(), start), distance_after(start, first))
    for _ in 0..legs {
      leg = any_motion(edit rng, 26.0 / F64(legs))
      out.push(leg)
      so_far = so_far.then(leg)
      farthest = max(farthest, distance_after(start, so_far))
    }

    motions = [first] + out + out.reversed().map(leg => leg.inverse())
    error = true_distance(start.moved(combined(edit rng, motions)), start.moved(first))
    expect error <= combined_error(motions.size, farthest)
  }
}

test "a far point's trip is within the bound, when it comes back by other steps" (seed: u32) {
  var rng = random.new(seed)
  for _ in 0..rounds {
    (start, angle) = (any_point(edit rng, 19.0), any_angle(edit rng))
    from_center = true_distance(Point.center(), start)
    distance = any_length(edit rng, 32.0 - from_center)
    (out, back) = (Motion.step(distance, angle), Motion.step(-distance / 2.0, angle))
    error = true_distance(start.moved(combined(edit rng, [out, back, back])), start)
    expect error <= combined_error(3, max(from_center, distance_after(start, out)))
  }
}

test "turning about a far point and back is within the bound" (seed: u32) {
  var rng = random.new(seed)
  for _ in 0..rounds {
    (pivot, angle) = (any_point(edit rng, 16.0), between(edit rng, -pi, pi))
    turn = Motion.rotation(angle, around: pivot)
    motion = turn.then(Motion.rotation(-angle, around: pivot))
    error = true_distance(Point.center().moved(motion), Point.center())
    expect error <= combined_error(2, turn.displacement())
  }
}
