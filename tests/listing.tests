// The tiles that a view of a board lists.

import hyperbolic { Board, BoardView, PlacedTile, Point, Tile, tolerance }
import random { Rng }
import ./samples { all_shapes, any_motion, any_point, between, true_distance }
import ./walks {
  Bearing, along_axis, any_board, any_tile, any_view, neighbor_distance, pentagon_view,
  point_on_side, turn, views_on_every_board,
}

fn PlacedTile.center(self) -> Point { Point.center().moved(@motion) }

test "a view of pentagons lists 311 tiles at home, and 290 after a long look" {
  board = Board(5, 4)
  var view = BoardView(board, board.home())
  listed = view.tiles_within(5.0)
  expect listed.size == 311 and listed[0].tile == board.home()
  expect view.tiles_within(0.0).size == 1
  view.look_at(Point.polar(19.0, 1.0))
  expect view.tiles_within(5.0).size == 290

  // The nearest center is 0.28564 away.
  expect view.tiles_within(0.28).is_empty()
  expect view.tiles_within(0.29) is [only] and only.tile == view.tile
}

test "a radius has to be from 0 to 10" {
  view = BoardView(Board(12, 12), Board(12, 12).home())
  expect view.tiles_within(each(-1.0, 10.0000001, 10.5)) fails :radius_out_of_range
  expect view.tiles_within(each(F64.nan(), F64.infinity())) fails :not_finite
  expect view.tiles_within(10.0) succeeds
}

test "the distance between neighbors lists a heptagon and its seven neighbors" {
  board = Board(7, 3)
  view = BoardView(board, board.home())
  listed = view.tiles_within(1.0905496635070862).map(placed => placed.tile)
  expect listed.size == 8 and listed[0] == board.home()
  expect Set.of(listed) == Set.of(board.tiles_within(board.home(), 1))
  expect view.tiles_within(1.09054) is [only] and only.tile == board.home()
}

test "on every board, the distance between neighbors lists them all" {
  expect all_shapes().size == 92
  for (p, q) in all_shapes() {
    board = Board(p, q)
    expect BoardView(board, board.home()).tiles_within(neighbor_distance(board)).size == p + 1
  }
}

test "from a corner, the distance to a center lists the four pentagons that meet there" {
  var view = pentagon_view()
  view.look_at(view.board.corners()[2])
  names = view.tiles_within(0.8424820814620074).map(placed => placed.tile.name())
  expect names.sorted() == ["5,4:", "5,4:1", "5,4:2", "5,4:21"]
  expect view.tiles_within(0.84247).is_empty()
}

test "the distance between neighbors lists them 10,000 steps from home" {
  board = Board(4, 5)
  view = BoardView(board, board.tile_named(along_axis(10_000)))
  expect view.tiles_within(1.0612750619050357).size == 5
  expect view.tiles_within(1.06127).size == 1
}

test "a view follows a walk of 10,000 steps, sees there what it saw at home, and comes back" {
  set_time_limit(120s)
  board = Board(4, 5)
  var view = BoardView(board, board.home())
  expect view.tiles_within(5.0).size == 373

  var at = board.cross(board.home(), 0)
  view.look_at(Point.center().moved(at.motion))
  for _ in 0..9999 {
    at = turn(board, at, 2)
    view.look_at(Point.center().moved(at.motion))
  }

  expect view.tile == at.tile and board.steps_between(board.home(), view.tile) == 10_000
  listed = view.tiles_within(5.0)
  expect listed.size == 373
  for placed in listed {
    spot = view.tile_under(placed.center())
    expect spot.tile == placed.tile and true_distance(spot.point, Point.center()) <= 1e-9
  }

  for i in 0..10_000 {
    at = turn(board, at, if i == 0 { 0 } else { 2 })
    view.look_at(Point.center().moved(at.motion))
  }

  expect view.tile == board.home()
}

// Checks that the tiles are listed once each, in order, and that each side has either the right
// neighbor exactly against it, or one that's beyond the radius.
fn expect_tiles_to_fit(view: BoardView, radius: F64) {
  (board, listed) = (view.board, view.tiles_within(radius))
  corners = board.corners()
  motions = Map.of(listed, placed => (placed.tile, placed.motion))
  expect motions.size == listed.size and motions.has(view.tile)

  var previous = 0.0
  for placed in listed {
    distance = true_distance(placed.center(), Point.center())
    expect previous - 1e-9 <= distance <= radius + 1e-6
    previous = distance
    for side in 0..board.p {
      crossing = board.cross(placed.tile, side)
      motion = motions.get(crossing.tile) else {
        center = Point.center().moved(crossing.motion).moved(placed.motion)
        expect true_distance(center, Point.center()) > radius
        continue
      }

      (own, theirs) = (corners[side], corners[(crossing.entered_by + 1) % board.p])
      expect true_distance(own.moved(placed.motion), theirs.moved(motion)) <= 1e-8
    }

    // This is within a few times the tolerance of the sides.
    inside = Point.center().toward(corners[0], 1.0 - 10.0 * tolerance)
    spot = view.tile_under(inside.moved(placed.motion))
    expect spot.tile == placed.tile and true_distance(spot.point, inside) <= 1e-8
  }
}

test "listed tiles fit together and a click finds each, on every board, near and far" {
  set_time_limit(120s)
  var rng = random.new(1)
  (steps, bearing) = each<(Int, Bearing)>((0, :random), (1000, :random), (128, :left))
  for view in views_on_every_board(edit rng, steps, bearing) { expect_tiles_to_fit(view, 5.0) }
}

test "listed tiles fit together and a click finds each, out to the largest radius" {
  set_time_limit(120s)
  board = each(Board(3, 12), Board(12, 12))
  var rng = random.new(2), view = BoardView(board, any_tile(edit rng, board, 100))
  view.look_at(board.corners()[1])
  expect_tiles_to_fit(view, 10.0)
}

// This goes by the tile's route, and not by a listing.
fn distance_of(view: BoardView, tile: Tile) -> F64 {
  true_distance(view.point_on_screen(tile, Point.center()), Point.center())
}

// Lists with a radius that just reaches a tile, and one that's just over the tolerance short of it.
fn expect_radius_to_decide(view: BoardView, target: Tile) {
  reach = distance_of(view, target)
  listed = Set.of(view.tiles_within(reach).map(placed => placed.tile))
  expect listed.has(target)
  for tile in view.board.tiles_within(view.tile, 2) {
    // The distances of tiles that tie can differ by this much rounding.
    if distance_of(view, tile) <= reach + 1e-12 { expect listed.has(tile) }
  }

  short = reach - 1.0001e-6
  if short < 0.0 { return }
  for placed in view.tiles_within(short) {
    expect true_distance(placed.center(), Point.center()) <= short + 1e-6
  }
}

// Tiles tie when they're seen from a center, a corner or the middle of a side. The screen's center
// can also be just over a side, where the view's own tile isn't quite the nearest.
fn any_focus(edit rng: Rng, board: Board) -> Point {
  side = rng.below(board.p)
  edge = point_on_side(board, side, F64(rng.below(2)) / 2.0)
  match rng.below(5) {
    0 => Point.center().moved(board.cross(board.home(), side).motion)
    1 | 2 => edge
    3 => Point.center().toward(edge, 1.0 + 10.0.pow(between(edit rng, -13.0, -6.0)))
    else => any_point(edit rng, 5.0)
  }
}

test "a listing has every tile that its radius reaches, and none 1e-6 beyond" (seed: u32) {
  var rng = random.new(seed)
  board = any_board(edit rng)
  var view = BoardView(board, any_tile(edit rng, board, rng.below(100)))
  view.move(any_motion(edit rng, 0.0))
  view.look_at(any_focus(edit rng, board))
  for reach in [0.0, 1.0, 2.0, 4.0] {
    expect_radius_to_decide(view, view.tile_under(any_point(edit rng, reach)).tile)
  }
}

test "the radius decides whether even the farthest tile is listed" {
  set_time_limit(120s)
  board = each(Board(3, 12), Board(12, 12))
  var view = BoardView(board, board.home())
  view.look_at(board.corners()[1])
  farthest = view.tiles_within(10.0).last() else panic("there are tiles within 10")
  expect_radius_to_decide(view, farthest.tile)
}

test "whatever's under a click is listed, and is drawn there" (seed: u32) {
  var rng = random.new(seed)
  view = any_view(edit rng)
  reach = between(edit rng, 0.0, 3.0)
  listed =
    view.tiles_within(reach + true_distance(view.board.corners()[0], Point.center()) + tolerance)
  for _ in 0..20 {
    click = any_point(edit rng, reach)
    spot = view.tile_under(click)
    expect listed.first_where(placed => placed.tile == spot.tile) is some(placed)
      and true_distance(spot.point.moved(placed.motion), click) <= 1e-10
  }
}
