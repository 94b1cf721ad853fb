// Lemmas that bound the numbers in a motion's arithmetic.

part of hyperbolic

proof fn turn_stays_in_cone(place: Vec2<F64>, turn: Vec2<F64>, height: F64, norm: F64) {
  require is_unit(turn), 0.99 <= height <= 1e19, is_within(place, 1.02 * height), 0.0 <= norm <= 1.0

  spec after = turned(place, turn)
  spec larger = height + after.x.abs()

  claim is_within(after, 2.2 * height)
  claim 0.0 <= after.y.abs() <= 7.0 * height and 0.0 <= larger <= 7.0 * height
  claim 0.0 <= (norm + after.y * after.y) / larger <= 7.0 * height
}

proof fn stretch_is_bounded(number: F64, height: F64, stretch: F64) {
  require 0.99 <= height <= 1e19, 0.0 <= number <= 7.0 * height
  require 1.0 / max_stretch <= stretch <= max_stretch

  spec magnification = max(stretch, 1.0 / stretch)
  spec limit = height * magnification

  claim 0.9 <= limit <= 1e38 and number <= 8.0 * limit
  claim 0.0 <= number * stretch <= 7.1 * limit and 0.0 <= number / stretch <= 7.1 * limit

  prove 0.99 <= magnification <= 1e18
}

// The limit is a vector's height times a motion's magnification.
proof fn slide_is_bounded(ahead: F64, behind: F64, aside: F64, turn: Vec2<F64>, limit: F64) {
  require is_unit(turn), 0.9 <= limit <= 1e38, aside.abs() <= 8.0 * limit
  require 0.0 <= ahead <= 7.1 * limit, 0.0 <= behind <= 7.1 * limit

  claim is_within(turned(vec2((ahead - behind) / 2.0, aside), turn), 20.0 * limit)
}

// Two slides go no farther with a turn between them than they do in a straight line.
proof fn turn_only_shortens(half: Vec2<F64>, sum: F64, difference: F64, limit: F64) {
  require is_unit(half), 2e4 <= limit <= 1e9
  require 1.0 / limit <= sum <= limit, 1.0 / limit <= difference <= limit

  spec (along, across) = (sum - 1.0 / sum, difference - 1.0 / difference)
  spec b = vec2(half.x * along, half.y * across) / 2.0

  claim b.length() + (1.0 + b.length_squared()).sqrt() <= limit * (1.0 + 1e-8)

  prove 0.9e-9 <= sum <= 1e9 and 0.9e-9 <= difference <= 1e9
  prove along.abs() <= limit * (1.0 + 1e-12)
  prove across.abs() <= limit * (1.0 + 1e-12)
  square_is_bounded(half.x, along, limit)
  square_is_bounded(half.y, across, limit)
  prove 1.0 + b.length_squared() <= limit * limit * (0.25 + 4e-9)
  prove b.length() <= limit * (0.5 + 4.5e-9)
  prove (1.0 + b.length_squared()).sqrt() <= limit * (0.5 + 4.5e-9)
}

proof fn square_is_bounded(share: F64, whole: F64, limit: F64) {
  require share.abs() <= 1.01, 2e4 <= limit <= 1e9, whole.abs() <= limit * (1.0 + 1e-12)

  spec half = share * whole / 2.0

  claim half * half <= (share.abs() * share.abs()) * (limit * limit) * (0.25 + 1e-10) + 0.1
}
