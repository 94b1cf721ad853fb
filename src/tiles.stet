// The tiles of a board, and crossing from one to the next.

part of hyperbolic

// One tile of any board with this p and q. It holds no coordinates, only the steps that lead to it
// from home by the one way that rings.stet allows. So it can be compared exactly, and be a key.
pub type Tile { shape: Shape, trail: Trail }
  claim @shape.is_way(@trail.listed())

Tile is Equal

Tile is Shown {
  fn text(self) -> Text { @name() }
}

const side_digits = "0123456789ab"

// What's across a side of a tile.
pub data Crossing {
  tile: Tile,
  entered_by: Int,  // This is the neighbor's own number for the side.
  motion: Motion,   // This takes the neighbor's coordinates to those of the tile that was left.
}

// Returns the tile that's centered on the center.
pub fn Board.home(self) -> Tile { Tile { shape: @shape(), trail: Trail() } }

// Returns a name such as "7,3:043". After p and q, it has a hex digit for each side that's crossed
// on the way from home.
pub fn Tile.name(self) -> Text {
  var name = @shape.name_prefix()
  for step in @steps() { name.add(step.side.hex(1)) }
  name
}

// Only the very text that Tile.name gives is accepted, so that names can be compared as tiles are.
pub fn Board.tile_named(self, name: Str) -> Tile fails Refusal {
  claim if succeeds { @has(result) }

  digits = name.strip_prefix(@shape().name_prefix()) else fail :no_such_tile
  var tile = @home()
  for digit in digits.bytes {
    side = side_digits.find(digit) else fail :no_such_tile
    if not tile.fan().has_child(side) { fail :no_such_tile }
    tile.go_to_child(side)
  }

  tile
}

fn Shape.name_prefix(self) -> Text { "{@p},{@q}:" }

pub fn Board.cross(self, tile: Tile, side: Int) -> Crossing fails Refusal {
  claim succeeds == (@has(tile) and 0 <= side < @p)
  claim if succeeds { @has(result.tile) and 0 <= result.entered_by < @p }
  claim if succeeds {
    result.tile.edge(result.entered_by) == @shape().across(tile.edge(side))
  }

  @check_has(tile)
  if not (0 <= side < @p) { fail :no_such_side }
  var neighbor = copy tile
  entered_by = neighbor.go_across(side)
  Crossing { tile: neighbor, entered_by, motion: @placement(side, entered_by) }
}

fn Board.has(self, tile: Tile) -> Bool { tile.shape == @shape() }

fn Board.check_has(self, tile: Tile) {
  if not @has(tile) { fail Refusal.other_board }
}
