import hyperbolic { Board, Point, signed_polygon_area }
import math { pi, tau }
import ./samples { all_shapes, is_same_point, true_distance }

test "only hyperbolic boards from 3 to 12 are accepted" {
  (p, q) =
    each((4, 4), (6, 3), (3, 6), (3, 5), (2, 9), (13, 3), (3, 13), (-3, -3), (Int.max_value(), 9))
  expect Board(p, q) fails :no_such_board
  expect Board(3, 7) succeeds and Board(7, 3) succeeds and Board(12, 12) succeeds
}

test "a right-angled pentagon has the size that it should" {
  corners = Board(5, 4).corners()
  expect corners.all(corner => true_distance(corner, Point.center()).is_near(0.842482, 1e-6))
  expect signed_polygon_area(corners).is_near(pi / 2.0, 1e-12)
}

test "a tile is regular, with its sides in order from the x axis, and q fit at a corner" {
  for (p, q) in all_shapes() {
    corners = Board(p, q).corners()
    expect corners.size == p
    to_side = true_distance(corners[0].midpoint(corners[1]), Point.center())
    for side, corner in corners {
      (next, previous) = (corners[(side + 1) % p], corners[(side + p - 1) % p])
      expect is_same_point(corner.midpoint(next), Point.polar(to_side, tau * F64(side) / F64(p)))
      expect corner.signed_angle(next, previous).is_near(tau / F64(q), 1e-12)
    }
  }
}
