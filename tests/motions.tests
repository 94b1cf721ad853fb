import hyperbolic { Circle, Motion, Point }
import math { pi }
import random
import ./samples {
  any_angle, any_length, any_motion, any_motion_for, any_pair, any_point, between, is_same_point,
  rounds, tolerance_of, true_distance,
}
import vectors { Vec3, vec3 }

test "motions preserve distance, however far they carry the points" (seed: u32) {
  var rng = random.new(seed)
  for _ in 0..rounds {
    (a, b) = any_pair(edit rng)
    motion = any_motion_for(edit rng, a)
    moved_a = a.moved(motion)
    moved_b = b.moved(motion) catch :too_near_rim {
      // Only the distance between them could have put it out of range.
      expect true_distance(Point.center(), moved_a) + true_distance(a, b) > 20.0
      continue
    }

    margin = tolerance_of([a, b, moved_a, moved_b])
    expect true_distance(moved_a, moved_b).is_near(true_distance(a, b), margin)
  }
}

test "a motion still preserves distance after 100,000 others were combined into it" {
  var rng = random.new(1), motion = Motion.identity()
  for _ in 0..100_000 {
    longer = motion.then(any_motion(edit rng, 1.0))
    if longer.displacement() < 15.0 { motion = longer }
  }

  for _ in 0..rounds {
    (a, b) = any_pair(edit rng, 3.0)
    (moved_a, moved_b) = (a.moved(motion), b.moved(motion))
    margin = tolerance_of([moved_a, moved_b])
    expect true_distance(moved_a, moved_b).is_near(true_distance(a, b), margin)
  }
}

test "combining motions is the same as doing them in turn" (seed: u32) {
  var rng = random.new(seed)
  for _ in 0..rounds {
    start = any_point(edit rng)
    first = any_motion_for(edit rng, start)
    middle = start.moved(first)
    second = any_motion_for(edit rng, middle)
    expect is_same_point(start.moved(first.then(second)), middle.moved(second), [start, middle])
  }
}

test "a motion's inverse undoes it" (seed: u32) {
  var rng = random.new(seed)
  for _ in 0..rounds {
    point = any_point(edit rng)
    motion = any_motion_for(edit rng, point)
    moved = point.moved(motion)
    expect is_same_point(moved.moved(motion.inverse()), point, [moved])
    expect motion.then(motion.inverse()).displacement() < 1e-12
  }
}

// The textbook matrices, which are accurate enough near the center.
fn plain_turn(v: Vec3<F64>, angle: F64) -> Vec3<F64> {
  vec3(v.x * angle.cos() - v.y * angle.sin(), v.x * angle.sin() + v.y * angle.cos(), v.z)
}

fn plain_slide(v: Vec3<F64>, length: F64) -> Vec3<F64> {
  vec3(v.x * length.cosh() + v.z * length.sinh(), v.y, v.x * length.sinh() + v.z * length.cosh())
}

test "a sequence of moves agrees with the textbook matrices" (seed: u32) {
  var rng = random.new(seed)
  start = any_point(edit rng, 2.0)
  var motion = Motion.identity(), plain = start.to_hyperboloid(), is_mirrored = false
  for _ in 0..12 {
    (length, angle) = (between(edit rng, -0.7, 0.7), any_angle(edit rng))
    match rng.below(3) {
      0 => {
        motion = motion.then(Motion.step(length, angle))
        plain = plain_turn(plain_slide(plain_turn(plain, -angle), length), angle)
      }
      1 => {
        motion = motion.then(Motion.rotation(angle))
        plain = plain_turn(plain, angle)
      }
      else => {
        motion = motion.then(Motion.mirror())
        plain.y = -plain.y
        is_mirrored = not is_mirrored
      }
    }

    expect true_distance(start.moved(motion), Point.from_hyperboloid(plain.x, plain.y)) < 1e-10
    expect motion.is_mirrored == is_mirrored
  }
}

test "a rotation leaves its own point where it is" (seed: u32) {
  var rng = random.new(seed)
  for _ in 0..rounds {
    pivot = any_point(edit rng)
    expect is_same_point(pivot.moved(Motion.rotation(any_angle(edit rng), pivot)), pivot)
  }
}

test "a half turn about a point takes the center twice as far" (seed: u32) {
  var rng = random.new(seed)
  (length, angle) = (any_length(edit rng, 9.0), any_angle(edit rng))
  half_turn = Motion.rotation(pi, around: Point.polar(length, angle))
  expect is_same_point(Point.center().moved(half_turn), Point.polar(2.0 * length, angle))
}

test "a slight rotation about a far point moves the center by the right amount" (seed: u32) {
  var rng = random.new(seed)
  (radius, angle) = (any_length(edit rng, 20.0), any_length(edit rng, 1e-9))
  rotation = Motion.rotation(angle, around: Point.polar(radius, any_angle(edit rng)))
  expect rotation.displacement().is_near(2.0 * (radius.sinh() * (angle / 2.0).sin()).asinh(), 1e-12)
}

test "a step backward has a positive displacement" {
  expect Motion.step(each(-2.0, 2.0), 1.0).displacement().is_near(2.0, 1e-15)
}

test "a move that ends too near the rim is refused" {
  expect Point.polar(19.0, 0.0).moved(Motion.step(1.1)) fails :too_near_rim
  expect Point.polar(-20.0, 0.0).moved(Motion.step(40.0)) succeeds
  expect Motion.step(each(40.1, -1e300)) fails :too_near_rim
  expect Motion.step(30.0).then(Motion.step(11.0)) fails :too_near_rim
}

test "the two farthest points that are accepted can be joined by a step or a circle" {
  (left, right) =
    (Point.from_hyperboloid(-242_582_800.0, 0.0), Point.from_hyperboloid(242_582_800.0, 0.0))
  apart = left.distance_to(right)
  expect Motion.step(apart) succeeds
  expect Motion.translation(left, right).then(Motion.identity()) succeeds
  expect Motion.rotation(pi, around: left).then(Motion.mirror()) succeeds
  expect Circle(left, apart).contains(right)
}

test "a motion needs finite numbers" {
  bad = each(F64.nan(), F64.infinity())
  expect Motion.step(bad) fails :not_finite
  expect Motion.step(1.0, bad) fails :not_finite
  expect Motion.rotation(bad) fails :not_finite
  expect Point.polar(1.0, 0.0).moved(Motion.rotation(1e300)) succeeds
}
