// Runs the largest listings, and times the one that dragging needs, 10,000 steps from home. It also
// finds tiles from a view that's a million steps away.

import hyperbolic { Board, BoardView, Point, Tile }

// These tiles are on a seam, where their neighbors' ways from home have nothing in common.
fn far_tile(board: Board, digits: Str) -> Tile {
  board.tile_named("{board.home()}0" + digits.repeat(10_000.ceil_div(digits.size)))
}

fn time_listing(board: Board, digits: Str, radius: F64) {
  view = BoardView(board, far_tile(board, digits))

  // The best of a few tries isn't spoiled by a busy machine.
  var best = 1h
  for _ in 0..5 {
    start = Clock.monotonic()
    if view.tiles_within(radius).size < 400 { panic("the radius takes in 400 tiles") }
    best = min(best, Clock.monotonic() - start)
  }

  if best >= 100ms { panic("listing 400 tiles takes under a tenth of a second") }
}

fn find_from_afar() {
  board = Board(4, 5)
  name = "4,5:0" + "2".repeat(999_999)
  view = BoardView(board, board.tile_named(name))
  if not view.direction_to(board.home()).is_near(0.0, 1e-12) {
    panic("home is straight back along the x axis")
  }

  neighbor = view.point_on_screen(board.tile_named(name + "2"), Point.center())
  if not (neighbor.distance_to(Point.polar(-1.061275, 0.0)) <= 1e-6) {
    panic("a neighbor appears where it would at home")
  }
}

fn main() {
  time_listing(Board(4, 5), "322", 5.3)
  time_listing(Board(5, 4), "3", 5.4)
  time_listing(Board(7, 3), "4", 5.1)
  time_listing(Board(12, 3), "9", 6.9)
  find_from_afar()

  (triangles, octagons) = (Board(3, 7), Board(8, 6))
  view = BoardView(triangles, far_tile(triangles, "22121"))
  if view.tiles_within(10.0).size
      != BoardView(triangles, triangles.home()).tiles_within(10.0).size {
    panic("a view lists as many tiles far from home as at home")
  }

  if octagons.tiles_within(far_tile(octagons, "76"), 7).size != 992_265 {
    panic("as many tiles are within 7 steps far from home as at home")
  }
}
