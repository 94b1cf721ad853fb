// Boards of regular tiles, and the shape that every tile has in its own coordinates.

part of hyperbolic

// How many sides a tile has, or how many tiles a corner has.
type Degree = Int where 3 <= it <= 12

// What a board has in common with its tiles.
data Shape { p: Degree, q: Degree } where (p - 2) * (q - 2) > 4

// A point has to be this far past a side in the Klein disk to have left its tile, or rounding might
// pass one that's on the side back and forth forever. It's under 1e-9 as a distance.
const side_margin = 1e-11

// The plane, tiled by regular p-sided tiles with q at each corner. It never changes, and doesn't
// record which tiles have been visited.
pub type Board {
  pub readonly p: Degree,
  pub readonly q: Degree,
  corners: List<Point>,
  slides: List<Motion>,  // For each side, this slides the center to that of the neighbor there.
  side_in_klein: F64,    // This is how far each side is from the center, in the Klein disk.
}
  claim (@p - 2) * (@q - 2) > 4
  claim @corners.size == @p and @slides.size == @p

pub fn Board.new(p: Int, q: Int) -> Board fails Refusal {
  claim succeeds == (3 <= p <= 12 and 3 <= q <= 12 and (p - 2) * (q - 2) > 4)
  claim if succeeds { result.p == p and result.q == q }

  if not (3 <= p <= 12 and 3 <= q <= 12 and (p - 2) * (q - 2) > 4) { fail :no_such_board }

  // A tile's center, a corner and the middle of a side make a right triangle with these angles.
  (at_center, at_corner) = (pi / F64(p), pi / F64(q))
  to_corner = (1.0 / (at_center.tan() * at_corner.tan())).acosh()
  to_side = (at_corner.cos() / at_center.sin()).acosh()
  (Board {
    p,
    q,
    corners: List.filled_by(p, i => Point.polar(to_corner, F64(2 * i - 1) * at_center)),
    slides: List.filled_by(p, i => Motion.step(2.0 * to_side, F64(2 * i) * at_center)),
    side_in_klein: to_side.tanh(),
  }) catch _ {
    panic("the largest tile is far within the limit")
  }
}

fn Board.shape(self) -> Shape { Shape { p: @p, q: @q } }

// Returns the corners of any tile, in its own coordinates. Side i runs from corner i to the next.
pub fn Board.corners(self) -> List<Point> {
  claim result.size == @p

  @corners
}

// Returns the motion from a neighbor's coordinates to those of the tile that it's entered from.
fn Board.placement(self, left_by: Int, entered_by: Int) -> Motion {
  require 0 <= left_by < @p, 0 <= entered_by < @p

  // The first turn faces the side that's entered backward along the x axis.
  Motion { ..@slides[left_by], first_turn: -@slides[entered_by].first_turn }
}

// Takes a place in a tile's Klein disk, where the sides are straight. If that's outside the tile,
// this returns the side that it's farthest past, where the neighbor is nearer to it.
fn Board.side_passed_by(self, place: Vec2<F64>) -> Int? {
  claim if result is some(side) { 0 <= side < @p }

  side = try @slides.find_max_by(slide => place.dot(slide.last_turn))
  if place.dot(@slides[side].last_turn) > @side_in_klein + side_margin { side } else { none }
}
