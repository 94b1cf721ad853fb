import hyperbolic { Board, Motion, Point, Tile }
import random
import ./atlas { Atlas }
import ./samples { all_shapes, is_same_point }
import ./walks { Bearing, any_tile, outward_sides, turn }

test "the neighbor across a pentagon's side 0 is along the x axis" {
  board = Board(5, 4)
  center = Point.center().moved(board.cross(board.home(), 0).motion)
  expect center.distance_to(Point.polar(1.253739, 0.0)) <= 1e-6
}

test "a side that doesn't exist is refused, and so is another board's tile" {
  board = Board(5, 4)
  expect board.cross(board.home(), each(-1, 5)) fails :no_such_side
  other = each(Board(4, 5), Board(5, 5), Board(6, 4))
  expect board.cross(other.home(), 0) fails :other_board
  expect other.home() != board.home() and Board(5, 4).home() == board.home()
}

test "another board's tile is refused as that, though the side or the steps are wrong too" {
  (board, stranger) = (Board(5, 4), Board(4, 5).home())
  expect board.cross(stranger, 9) fails :other_board
  expect board.tiles_within(stranger, -1) fails :other_board
}

test "a crossing puts the side that's entered on the one that was left, and can be undone" {
  var rng = random.new(1)
  for (p, q) in all_shapes() {
    board = Board(p, q)
    corners = board.corners()
    for steps in 0..15 {
      tile = any_tile(edit rng, board, steps)
      for side in 0..p {
        crossing = board.cross(tile, side)
        (motion, entered_by) = (crossing.motion, crossing.entered_by)
        expect not motion.is_mirrored
        expect is_same_point(corners[entered_by].moved(motion), corners[(side + 1) % p])
        expect is_same_point(corners[(entered_by + 1) % p].moved(motion), corners[side])
        back = board.cross(crossing.tile, entered_by)
        expect back.tile == tile and back.entered_by == side
      }
    }
  }
}

fn expect_corners_to_close(board: Board, tile: Tile) {
  for side in 0..board.p {
    var at = board.cross(tile, side), motion = at.motion
    for _ in 1..board.q {
      expect at.tile != tile
      at = turn(board, at, 1)
      motion = at.motion.then(motion)
    }

    expect at.tile == tile
    expect board.corners().all(corner => corner.moved(motion).distance_to(corner) <= 1e-10)
  }
}

test "turning 1 goes around a corner in q crossings, on every board, at home and far from it" {
  set_time_limit(120s)
  var rng = random.new(2)
  for (p, q) in all_shapes() {
    board = Board(p, q)
    expect_corners_to_close(board, board.home())
    expect_corners_to_close(board, any_tile(edit rng, board, 1000))
  }
}

// Crosses every side of the tiles around one, until it has seen this many.
fn explore(edit atlas: Atlas, sides: Int, start: Tile, count: Int) -> List<Tile> {
  var tiles = Set.of([start]), queue = Deque<Tile>()
  queue.push_back(start)
  while tiles.size < count and queue.pop_front() is some(tile) {
    for side in 0..sides {
      neighbor = atlas.cross(tile, side).tile
      if tiles.add(neighbor) { queue.push_back(neighbor) }
    }
  }

  tiles.keys()
}

test "around home, each place is one tile with one numbering, on every board" {
  set_time_limit(120s)
  for (p, q) in all_shapes() {
    board = Board(p, q)
    var atlas = Atlas(board)
    expect explore(edit atlas, p, board.home(), 2000).size >= 2000
  }
}

test "far from home, each place is one tile with one numbering, and the way back ends at home" {
  set_time_limit(120s)
  var rng = random.new(3)
  bearing = each(Bearing.all)
  for (p, q) in all_shapes() {
    board = Board(p, q)
    var atlas = Atlas(board), tile = board.home()
    for side in outward_sides(edit rng, board, bearing, 128) { tile = atlas.cross(tile, side).tile }
    for _ in 0..5 {
      tile = rng.choice(explore(edit atlas, p, tile, 100)) else panic("there are tiles")
    }

    while tile != board.home() { tile = atlas.cross(tile, 0).tile }
  }
}
