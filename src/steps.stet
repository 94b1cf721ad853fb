// How many steps apart tiles are, and routes between them.
//
// The board looks the same from every tile. So these treat the tile that they start from as home,
// where a tile's own steps are a shortest route to it.

part of hyperbolic

// The most tiles that Board.tiles_within lists.
pub const max_listed_tiles = 1_000_000

// What a tile would be if another one were home. Its sides would be numbered differently too, so
// the twist is what to add to that numbering to get the real one.
type Relative { tile: Tile, twist: Int where -16 < it < 16 = 0 }

// Takes the real number of a side, and returns the relative one by which the neighbor is entered.
fn Relative.leave_by(edit self, side: Nibble) -> Nibble {
  @tile.go_across((side - @twist).floor_mod(@tile.shape.p))
}

// Follows a real crossing.
fn Relative.follow(edit self, left_by: Nibble, entered_by: Nibble) {
  @twist = entered_by - @leave_by(left_by)
}

// Returns the fewest crossings that lead from one tile to another.
pub fn Board.steps_between(self, from: Tile, to: Tile) -> Int fails Refusal {
  claim succeeds == (@has(from) and @has(to))

  @relative_to(from, to).trail.size
}

// Returns the sides to cross in turn, on a route that's as short as any.
pub fn Board.route(self, from: Tile, to: Tile) -> List<Int> fails Refusal {
  claim succeeds == (@has(from) and @has(to))
  claim if succeeds { result.size == @steps_between(from, to) }
  claim if succeeds { result.all(side => 0 <= side < @p) }
  claim if fails { fails :other_board }
  claim if succeeds and from == to { result.is_empty() }

  var sides = List<Int>(), tile = from, twist = 0
  for at, step in @relative_to(from, to).steps() {
    invariant sides.size == at and @has(tile) and 0 <= twist < @p

    side = (step.side + twist) % @p
    sides.push(side)

    // A child is entered by what's its side 0, in the relative numbering.
    twist = tile.go_across(side)
  }

  sides
}

// A tile whose children are still to be listed. Its fan and twist are relative to the list's first.
type Branch { tile: Tile, fan: Fan, twist: Nibble }

// Returns each tile that's at most this many steps from one, with the fewest steps first.
pub fn Board.tiles_within(self, start: Tile, steps: Int) -> List<Tile> fails Refusal {
  claim if steps < 0 or not @has(start) { fails }
  claim if succeeds { 1 <= result.size <= max_listed_tiles and result[0] == start }

  @check_has(start)
  if steps < 0 { fail :negative_steps }

  // Going down the relative tree reaches each tile once, so there's nothing to look up.
  var tiles: List<Tile> = [start]
  var ring: List<Branch> = [Branch { tile: start, fan: @home().fan(), twist: 0 }]
  for steps_left in reverse 0..steps {
    invariant ring.all(branch => @has(branch.tile))

    for branch in replace(edit ring, []) {
      for side in branch.fan.first..=branch.fan.last_child {
        if tiles.size >= max_listed_tiles { fail :too_many_tiles }
        var tile = branch.tile
        twist = tile.go_across((side + branch.twist) % @p)
        tiles.push(tile)
        if steps_left == 0 { continue }
        ring.push(Branch { tile, fan: @shape().fan_after(branch.fan.step(side)), twist })
      }
    }
  }

  tiles
}

// Returns what a tile would be if the origin were home. It's found by walking from one to the
// other, by way of the last tile that their ways from home share.
fn Board.relative_to(self, origin: Tile, tile: Tile) -> Tile {
  claim if succeeds and origin == tile { result.trail.size == 0 }

  @check_has(origin)
  @check_has(tile)
  (inward, outward) = (origin.steps(), tile.steps())
  var shared = 0
  while shared < min(inward.size, outward.size) and inward[shared] == outward[shared] {
    shared += 1
  }

  var relative = Relative { tile: @home() }
  for step in reverse inward[shared..] { relative.follow(0, step.side) }
  for step in outward[shared..] { relative.follow(step.side, 0) }
  relative.tile
}
