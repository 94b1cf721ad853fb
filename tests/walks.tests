// Walks over a board, and its tiles and views, for the tests.

import hyperbolic { Board, BoardView, Crossing, Point, Tile }
import math { pi }
import random { Rng }
import ./samples { all_shapes, any_motion }

pub fn any_board(edit rng: Rng) -> Board {
  (p, q) = rng.choice(all_shapes()) else panic("there are boards")
  Board(p, q)
}

// Returns the distance between two neighbors' centers, by the textbook formula.
pub fn neighbor_distance(board: Board) -> F64 {
  2.0 * ((pi / F64(board.q)).cos() / (pi / F64(board.p)).sin()).acosh()
}

// Returns the point that's a fraction of the way along a side of a tile.
pub fn point_on_side(board: Board, side: Int, fraction: F64) -> Point {
  corners = board.corners()
  corners[side].toward(corners[(side + 1) % board.p], fraction)
}

// Returns the name of a tile of {4, 5} that's this many steps along the x axis.
pub fn along_axis(steps: Int) -> Text { "4,5:0" + "2".repeat(steps - 1) }

// Leaves a tile by the side that's this far counterclockwise from the one that it was entered by.
pub fn turn(board: Board, at: Crossing, amount: Int) -> Crossing {
  board.cross(at.tile, (at.entered_by + amount) % board.p)
}

// A walk that always bears one way follows a seam, where neighbors' ways from home have nothing in
// common. Those are the hardest crossings, and a random walk almost never meets one.
pub type Bearing = left | right | random

// Returns the sides of a walk from home that gets a step farther with each one.
pub fn outward_sides(edit rng: Rng, board: Board, bearing: Bearing, steps: Int) -> List<Int> {
  var sides = List<Int>(), tile = board.home()
  while sides.size < steps {
    var choices = List.filled_by(board.p, side => side)
    match bearing {
      :left => choices.reverse()
      :right => {}
      :random => rng.shuffle(edit choices)
    }

    // Side 0 leads toward home, so a tile that's entered by it is farther out.
    side = choices.first_where(side => {
      (side > 0 or sides.is_empty()) and board.cross(tile, side).entered_by == 0
    }) else panic("every tile has a way outward")

    sides.push(side)
    tile = board.cross(tile, side).tile
  }

  sides
}

pub fn follow(board: Board, from: Tile, sides: [Int]) -> Tile {
  var tile = from
  for side in sides { tile = board.cross(tile, side).tile }
  tile
}

// Takes a point from one tile's coordinates to another's, a crossing at a time.
pub fn carried(board: Board, point: Point, from: Tile, to: Tile) -> Point {
  var tile = from, moved = point
  for side in board.route(from, to) {
    crossing = board.cross(tile, side)
    (tile, moved) = (crossing.tile, moved.moved(crossing.motion.inverse()))
  }

  moved
}

// Returns a tile that's this many steps from home.
pub fn any_tile(edit rng: Rng, board: Board, steps: Int, bearing: Bearing = :random) -> Tile {
  follow(board, board.home(), outward_sides(edit rng, board, bearing, steps))
}

// Searches breadth first, a whole ring at a time, until it has at least this many tiles. It returns
// how many steps away each one is.
pub fn search_from(board: Board, start: Tile, count: Int) -> Map<Tile, Int> {
  var found = Map.of_pairs([(start, 0)]), steps = 0
  while found.size < count {
    for tile in found.filter_map((tile, own) => if own == steps { tile } else { none }) {
      for side in 0..board.p {
        _ = found.get_or_insert(board.cross(tile, side).tile, steps + 1)
      }
    }

    steps += 1
  }

  found
}

pub fn pentagon_view() -> BoardView { BoardView(Board(5, 4), Board(5, 4).home()) }

// Returns a view of a tile, once it's been moved by up to a distance.
fn moved_view(edit rng: Rng, board: Board, tile: Tile, distance: F64) -> BoardView {
  var view = BoardView(board, tile)
  view.move(any_motion(edit rng, distance))
  view
}

pub fn any_view(edit rng: Rng) -> BoardView {
  board = any_board(edit rng)
  tile = any_tile(edit rng, board, rng.below(100))
  moved_view(edit rng, board, tile, 5.0)
}

// Each view starts this many steps from home, and is then moved a little.
pub fn views_on_every_board(edit rng: Rng, steps: Int, bearing: Bearing) -> List<BoardView> {
  all_shapes().map(((p, q)) => {
    board = Board(p, q)
    tile = any_tile(edit rng, board, steps, bearing)
    moved_view(edit rng, board, tile, 3.0)
  })
}
