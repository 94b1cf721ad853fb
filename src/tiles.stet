// The tiles of a board, and crossing from one to the next.

part of hyperbolic

// One tile of any board with this p and q. It holds no coordinates, only the steps that lead to it
// from home by the one way that rings.stet allows. So it can be compared exactly, and be a key.
pub type Tile { p: Degree, q: Degree, trail: Trail }

Tile is Equal

// What's across a side of a tile.
pub data Crossing {
  tile: Tile,
  entered_by: Int,  // This is the neighbor's own number for the side.
  motion: Motion,   // This takes the neighbor's coordinates to those of the tile that was left.
}

// Returns the tile that's centered on the center.
pub fn Board.home(self) -> Tile { Tile { p: @p, q: @q, trail: Trail() } }

pub fn Board.cross(self, tile: Tile, side: Int) -> Crossing fails Refusal {
  claim succeeds == (@has(tile) and 0 <= side < @p)
  claim if succeeds { @has(result.tile) and 0 <= result.entered_by < @p }

  @check_has(tile)
  if not (0 <= side < @p) { fail :no_such_side }
  var neighbor = tile
  entered_by = neighbor.go_across(side)
  Crossing { tile: neighbor, entered_by, motion: @placement(side, entered_by) }
}

fn Board.has(self, tile: Tile) -> Bool { tile.p == @p and tile.q == @q }

fn Board.check_has(self, tile: Tile) {
  if not @has(tile) { fail Refusal.other_board }
}
