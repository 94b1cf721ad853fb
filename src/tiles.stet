// The tiles of a board, and crossing from one to the next.

part of hyperbolic

// One tile of any board with this p and q. It holds no coordinates, only the steps that lead to it
// from home by the one way that rings.stet allows. So it can be compared exactly, and be a key.
pub type Tile { shape: Shape, trail: Trail }
  claim @shape.is_way(@trail.listed())

Tile is Equal

Tile is Shown {
  fn text(self) -> Text { @name() }
}

// What's across a side of a tile.
pub data Crossing {
  tile: Tile,
  entered_by: Int,  // This is the neighbor's own number for the side.
  motion: Motion,   // This takes the neighbor's coordinates to those of the tile that was left.
}

// Returns the tile that's centered on the center.
pub fn Board.home(self) -> Tile { Tile { shape: @shape(), trail: Trail() } }

// Returns a name such as "7,3:043". After p and q, it has a hex digit for each side that's crossed
// on the way from home.
pub fn Tile.name(self) -> Text {
  claim result.bytes == @shape.name_prefix().bytes + digits_of(@way())

  var name = @shape.name_prefix()
  for at, step in @steps() {
    invariant name.bytes == @shape.name_prefix().bytes + digits_of(@way()[..at])

    name.push(digit_for(step.side))
  }

  name
}

// Only the very text that Tile.name gives is accepted, so that names can be compared as tiles are.
pub fn Board.tile_named(self, name: Str) -> Tile fails Refusal {
  spec prefix = @shape().name_prefix()

  claim succeeds
    == (name.starts_with(prefix) and @shape().way_for(name.bytes[prefix.size..]) is not none)
  claim if succeeds {
    @has(result) and @shape().way_for(name.bytes[prefix.size..]) == result.way()
  }

  claim if succeeds { name.bytes == prefix.bytes + digits_of(result.way()) }

  digits = name.strip_prefix(@shape().name_prefix()) else fail :no_such_tile
  var tile = @home()
  for at, digit in digits.bytes {
    invariant @has(tile) and @shape().way_for(digits.bytes[..at]) == tile.way()
    invariant digits.bytes[..at] == digits_of(tile.way())

    proof @shape().bad_start_names_nothing(digits.bytes, at + 1)
    side = side_for(digit) else fail :no_such_tile
    if not tile.fan().has_child(side) { fail :no_such_tile }
    tile.go_to_child(side)
  }

  tile
}

fn Shape.name_prefix(self) -> Text { "{@p},{@q}:" }

fn digit_for(side: Nibble) -> Ascii {
  if side < 10 { '0' + u8(side) } else { 'a' + u8(side - 10) }
}

fn side_for(digit: u8) -> Nibble? {
  match digit {
    '0'..='9' => digit - '0'
    'a'..='f' => digit - 'a' + 10
    else => none
  }
}

pub fn Board.cross(self, tile: Tile, side: Int) -> Crossing fails Refusal {
  claim succeeds == (@has(tile) and 0 <= side < @p)
  claim if succeeds { @has(result.tile) and 0 <= result.entered_by < @p }
  claim if succeeds {
    result.tile.edge(result.entered_by) == @shape().across(tile.edge(side))
  }

  @check_has(tile)
  if not (0 <= side < @p) { fail :no_such_side }
  var neighbor = copy tile
  entered_by = neighbor.go_across(side)
  Crossing { tile: neighbor, entered_by, motion: @placement(side, entered_by) }
}

fn Board.has(self, tile: Tile) -> Bool { tile.shape == @shape() }

fn Board.check_has(self, tile: Tile) {
  if not @has(tile) { fail Refusal.other_board }
}
