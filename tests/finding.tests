// Finding a tile on the screen, given only the tile.

import hyperbolic { Board, BoardView, Motion, Point, Tile }
import math { pi }
import random { Rng }
import ./samples { angle_at_center, any_point, between, tolerance_of, true_distance }
import ./walks {
  Bearing, along_axis, any_tile, any_view, carried, neighbor_distance, pentagon_view, point_on_side,
  views_on_every_board,
}

// The distances and angles that these two are given have been rounded to six places.
fn expect_at(view: BoardView, name: Str, point: Point, distance: F64, angle: F64) {
  shown = view.point_on_screen(view.board.tile_named(name), point)
  expect true_distance(shown, Point.center()).is_near(distance, 1e-6)
  expect (shown.to_disk() - Point.polar(distance, angle).to_disk()).length() <= 1e-6
}

fn expect_direction(view: BoardView, name: Str, angle: F64) {
  expect view.direction_to(view.board.tile_named(name)).is_near(angle, 1e-6)
}

test "a new view shows home at the center, and its neighbor on the x axis" {
  view = pentagon_view()
  expect_at(view, "5,4:0", Point.center(), 1.253739, 0.0)
  expect view.point_on_screen(view.tile, Point.center()) == Point.center()
  expect view.point_on_screen(Board(4, 5).home(), Point.center()) fails :other_board
}

test "each neighbor has a direction, and the tile at the center has none" {
  view = pentagon_view()
  expect_direction(view, "5,4:0", 0.0)
  expect_direction(view, "5,4:2", 2.513274)
  expect_direction(view, "5,4:3", -2.513274)
  expect view.direction_to(view.tile) fails :same_point
  expect view.direction_to(Board(4, 5).home()) fails :other_board
}

test "the view's own tile has a direction, unless rounding could be all that puts it off center" {
  var view = pentagon_view()
  offset = each(2e-12, 1e-7, 0.5)
  view.move(Motion.step(offset, -1.0))

  // The move's own rounding is magnified in the direction of so near a point.
  expect view.direction_to(view.tile).is_near(-1.0, 1e-15 / offset)
  view.look_at(Point.center().moved(view.board.cross(view.tile, 3).motion))
  expect view.direction_to(view.board.tile_named("5,4:3")) fails :same_point
}

test "a point appears whether or not it's inside its tile" {
  expect_at(pentagon_view(), "5,4:0", Point.polar(0.5, 0.0), 0.753739, 0.0)
  expect_at(pentagon_view(), "5,4:0", Point.polar(2.0, 0.0), 0.746261, pi)
}

test "the answers follow a move that changes the view's tile" {
  var view = pentagon_view()
  view.move(Motion.step(3.0, 2.0))
  expect view.tile.name() == "5,4:432"
  expect_at(view, "5,4:", Point.center(), 3.0, 2.0)
  expect_direction(view, "5,4:", 2.0)
  expect_direction(view, "5,4:1", 1.964779)

  (tile, point) = (view.board.tile_named("5,4:1"), Point.polar(0.4, 1.0))
  expect_at(view, "5,4:1", point, 3.887646, 1.952946)
  spot = view.tile_under(view.point_on_screen(tile, point))
  expect spot.tile == tile and true_distance(spot.point, point) <= 1e-12
}

test "the answers follow a mirroring and a turn" {
  var view = pentagon_view()
  view.move(Motion.mirror())
  view.move(Motion.rotation(0.5))
  expect_direction(view, "5,4:1", -0.756637)
  expect_at(view, "5,4:1", Point.polar(0.4, 1.0), 1.116606, -0.500356)
}

test "heptagons appear in the right places, from home and from another tile" {
  board = Board(7, 3)
  view = BoardView(board, board.home())
  expect_at(view, "7,3:0434343434", Point.center(), 10.667829, 0.113592)
  expect_at(view, "7,3:0434343434", Point.polar(0.3, 2.0), 10.852342, 0.113582)

  other = BoardView(board, board.tile_named("7,3:043"))
  expect_at(other, "7,3:343", Point.center(), 6.369395, 0.085833)
}

fn expect_corners_as_listed(view: BoardView, radius: F64) {
  for placed in view.tiles_within(radius) {
    for corner in view.board.corners() {
      shown = view.point_on_screen(placed.tile, corner)
      expect true_distance(shown, corner.moved(placed.motion)) <= 1e-9
    }
  }
}

test "10,000 steps from home, tiles appear where they're listed" {
  set_time_limit(120s)
  board = Board(4, 5)
  view = BoardView(board, board.tile_named(along_axis(10_000)))
  expect_at(view, along_axis(9997), Point.center(), 3.183825, 0.0)
  expect_direction(view, along_axis(10_000) + "1", pi / 2.0)
  expect_direction(view, "4,5:", 0.0)
  expect view.tiles_within(5.0).size == 373
  expect_corners_as_listed(view, 5.0)
}

test "tiles appear where they're listed on every board, near home and along its seams" {
  set_time_limit(120s)
  var rng = random.new(1)
  (steps, bearing) = each<(Int, Bearing)>((0, :random), (40, :left), (40, :right))
  for view in views_on_every_board(edit rng, steps, bearing) { expect_corners_as_listed(view, 4.0) }
}

// Returns a point that's inside a tile, by enough that a click at the limit can tell.
fn any_inner_point(edit rng: Rng, board: Board) -> Point {
  edge = point_on_side(board, rng.below(board.p), rng.float())
  Point.center().toward(edge, if rng.chance(0.5) { 0.999 } else { between(edit rng, 0.0, 0.999) })
}

// Returns the tolerance that README.md goes by for a point of the screen.
fn tolerance_on(view: BoardView, shown: Point) -> F64 {
  from_anchor = true_distance(shown, Point.center().moved(view.motion()))
  max(shown.tolerance(), 1e-12 + 4e-15 * from_anchor.cosh())
}

test "a click where a point inside a tile appears finds that tile and that point" (seed: u32) {
  var rng = random.new(seed)
  view = any_view(edit rng)
  width = 2.0 * true_distance(view.board.corners()[0], Point.center())
  for _ in 0..20 {
    tile = view.tile_under(any_point(edit rng, 20.0 - width)).tile
    point = any_inner_point(edit rng, view.board)
    shown = view.point_on_screen(tile, point)
    spot = view.tile_under(shown)
    expect spot.tile == tile and true_distance(spot.point, point) <= 2.0 * tolerance_on(view, shown)
  }
}

test "what's under a click appears there, even if its tile's center is out of range" (seed: u32) {
  var rng = random.new(seed)
  view = any_view(edit rng)
  for _ in 0..20 {
    click = any_point(edit rng)
    spot = view.tile_under(click)
    shown = view.point_on_screen(spot.tile, spot.point)
    expect true_distance(shown, click) <= 2.0 * tolerance_on(view, click)
  }
}

test "a place appears at the same point in any tile's coordinates" (seed: u32) {
  var rng = random.new(seed)
  view = any_view(edit rng)
  for _ in 0..20 {
    click = any_point(edit rng)
    spot = view.tile_under(click)
    other = BoardView(view.board, spot.tile).tile_under(any_point(edit rng, 13.0)).tile
    point = carried(view.board, spot.point, spot.tile, other)
    allowed = 2.0 * tolerance_on(view, click) + 4.0 * point.tolerance()
    expect true_distance(view.point_on_screen(other, point), click) <= allowed
  }
}

test "a point is refused by where it appears, and not by where its tile is" {
  board = Board(4, 5)
  var view = BoardView(board, board.home())
  view.move(Motion.rotation(0.7))
  for steps in 1..=50 {
    tile = board.tile_named(along_axis(steps))
    for back in -19..=19 {
      (point, distance) =
        (Point.polar(F64(back), 0.0), F64(steps) * neighbor_distance(board) - F64(back))
      if distance > 20.0 {
        expect view.point_on_screen(tile, point) fails :too_near_rim
      } else {
        shown = view.point_on_screen(tile, point)
        expect true_distance(shown, Point.polar(distance, 0.7)) <= tolerance_of([shown, point])
      }
    }
  }

  far = board.tile_named(along_axis(each(100, 700, 10_000)))
  expect view.point_on_screen(far, Point.polar(each(0.0, 20.0), 0.0)) fails :too_near_rim
}

test "a tile that's out of range has the direction of the line that it's on" {
  board = Board(4, 5)
  var view = BoardView(board, board.home())
  view.move(Motion.step(0.3, pi / 2.0))
  for steps in [1, 18, 19, 20, 38, 39, 58, 59, 60, 100, 335, 670, 10_000] {
    // The x axis is now 0.3 above the screen's center, and this solves the right triangle.
    along = F64(steps) * neighbor_distance(board)
    expected = 0.3.sinh().atan2(along.tanh())
    expect view.direction_to(board.tile_named(along_axis(steps))).is_near(expected, 1e-14)
  }
}

test "a tile's direction is that of the point where its center appears" (seed: u32) {
  var rng = random.new(seed)
  view = any_view(edit rng)
  for _ in 0..20 {
    tile = view.tile_under(any_point(edit rng, 16.0)).tile
    shown = view.point_on_screen(tile, Point.center())
    if shown.coincides_with(Point.center()) {
      expect view.direction_to(tile) fails :same_point
      continue
    }

    angle = view.direction_to(tile)
    expect -pi <= angle <= pi
    expect angle_at_center(Point.polar(1.0, angle).to_disk(), shown.to_disk()).abs() <= 1e-14
  }
}

// Follows the arrow until the tile is near, and then walks the rest of the way. The arrow mustn't
// swing, since walking along a line through the center doesn't turn the picture.
fn expect_straight_walk(take view: BoardView, tile: Tile) {
  stride = 4.0
  var angle = view.direction_to(tile)
  for _ in 0..=2 * view.board.steps_between(view.tile, tile) {
    left = true_distance(view.point_on_screen(tile, Point.center()), Point.center()) catch _ {
      F64.infinity()
    }

    if left < stride + 1.0 {
      view.move(Motion.step(-left, angle))
      break
    }

    view.move(Motion.step(-stride, angle))
    previous = replace(edit angle, view.direction_to(tile))
    expect (angle - previous).cos() > 0.0 and (angle - previous).sin().abs() <= 1e-11
  }

  expect view.tile == tile and true_distance(view.focus(), Point.center()) <= 1e-11
}

test "walking toward a tile heads straight for its center, on every board and from far away" {
  set_time_limit(120s)
  var rng = random.new(3)
  (from, to) = each<(Bearing, Bearing)>((:random, :random), (:left, :right), (:right, :left))
  for view in views_on_every_board(edit rng, 100, from) {
    expect_straight_walk(view, any_tile(edit rng, view.board, 100, to))
  }
}
