// Geometry in the hyperbolic plane.
//
// The curvature is -1, angles are in radians, and counterclockwise is positive, with y pointing up.
// The center is the point in the middle of the disk.

pub module

must only panic explicitly

import math { pi, tau }
import vectors { Vec2, Vec3, vec2, vec3 }
import ./src/trail { Trail, same_items_are_equal }

part src/plain_vectors
part src/points
part src/models
part src/motions
part src/frames
part src/measures
part src/ideal_points
part src/lines
part src/straightening
part src/line_measures
part src/relations
part src/circles
part src/drawing
part src/view
part src/boards
part src/tiles
part src/rings
part src/steps
part src/board_view
part proofs/bounds
part proofs/ways
part proofs/crossings
part proofs/corners
part proofs/names

// No point is farther than this from the center. Coordinates grow exponentially with the distance,
// so beyond it their rounding errors would exceed the tolerance.
pub const max_radius = 20.0

// The most that one operation's rounding moves a point. It's far less near the center, as
// Point.tolerance says.
pub const tolerance = 1e-6

// Why a value couldn't be made.
pub type Refusal =
  | not_finite
  | outside_model
  | too_near_rim
  | same_point
  | negative_radius
  | same_circle
  | no_such_board
  | no_such_side
  | no_such_tile
  | other_board
  | negative_steps
  | too_many_tiles
  | radius_out_of_range

Refusal is Shown {
  fn text(self) -> Text {
    match self {
      :not_finite => "a number is infinite or NaN"
      :outside_model => "the coordinates aren't inside the model"
      :too_near_rim => "that's too near the rim to represent reliably"
      :same_point => "the points are too close together to give a direction"
      :negative_radius => "a circle's radius is negative"
      :same_circle => "the circles are the same, so they meet everywhere"
      :no_such_board => "p and q have to be from 3 to 12, with (p - 2)(q - 2) over 4"
      :no_such_side => "a tile's sides are numbered from 0 to p - 1"
      :no_such_tile => "that isn't the name of a tile of this board"
      :other_board => "the tile is from a board with another p or q"
      :negative_steps => "the number of steps is negative"
      :too_many_tiles => "there are over a million tiles within that many steps"
      :radius_out_of_range => "a view only lists the tiles within a radius from 0 to 10"
    }
  }
}

fn check_finite(number: F64) {
  if not number.is_finite() { fail Refusal.not_finite }
}
