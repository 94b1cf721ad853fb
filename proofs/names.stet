// That tiles and names match one to one.

part of hyperbolic

spec fn digits_of(way: [u16]) -> [u8] {
  if way.is_empty() { [] } else { digits_of(parent(way)) + [digit_for(arrival(way).side)] }
}

spec fn Shape.way_for(self, digits: [u8]) -> [u16]? {
  last = digits.last() else return some([])
  inner = @way_for(digits[..digits.size - 1]) else return none
  side = side_for(last) else return none
  if @fan_at(inner).has_child(side) { some(@child(inner, side)) } else { none }
}

proof fn Shape.bad_start_names_nothing(self, digits: [u8], size: Int) {
  require 0 <= size <= digits.size

  claim if @way_for(digits[..size]) is none { @way_for(digits) is none }

  if size < digits.size { @bad_start_names_nothing(digits[..digits.size - 1], size) }
}

proof fn Shape.digits_read_back(self, way: [u16]) {
  require @is_way(way)

  claim @way_for(digits_of(way)) == way

  if not way.is_empty() { @digits_read_back(parent(way)) }
}

// So no two tiles of a board share a name.
pub proof fn name_reads_back(board: Board, tile: Tile, name: Str) {
  require board.has(tile), tile.name() == name

  claim not (board.tile_named(name) fails)
  claim if board.tile_named(name) returns named { named == tile }

  board.shape().digits_read_back(tile.way())
}

pub proof fn only_names_are_read(board: Board, text: Str) {
  claim if board.tile_named(text) returns tile { tile.name() == text }
}
