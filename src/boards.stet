// Boards of regular tiles, and the shape that every tile has in its own coordinates.

part of hyperbolic

// How many sides a tile has, or how many tiles a corner has.
type Degree = Int where 3 <= it <= 12

// The plane, tiled by regular p-sided tiles with q at each corner. It never changes, and doesn't
// record which tiles have been visited.
pub type Board { pub readonly p: Degree, pub readonly q: Degree, corners: List<Point> }
  claim (@p - 2) * (@q - 2) > 4
  claim @corners.size == @p

pub fn Board.new(p: Int, q: Int) -> Board fails Refusal {
  claim succeeds == (3 <= p <= 12 and 3 <= q <= 12 and (p - 2) * (q - 2) > 4)
  claim if succeeds { result.p == p and result.q == q }

  if not (3 <= p <= 12 and 3 <= q <= 12 and (p - 2) * (q - 2) > 4) { fail :no_such_board }

  // A tile's center, a corner and the middle of a side make a right triangle with these angles.
  (at_center, at_corner) = (pi / F64(p), pi / F64(q))
  to_corner = (1.0 / (at_center.tan() * at_corner.tan())).acosh()
  corners = List.filled_by(p, i => Point.polar(to_corner, F64(2 * i - 1) * at_center)) catch _ {
    panic("the largest tile is far within the limit")
  }

  Board { p, q, corners }
}

// Returns the corners of any tile, in its own coordinates. Side i runs from corner i to the next.
pub fn Board.corners(self) -> List<Point> {
  claim result.size == @p

  @corners
}
