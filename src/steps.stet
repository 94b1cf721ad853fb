// How many steps apart tiles are, and routes between them.
//
// The board looks the same from every tile. So these treat the tile that they start from as home,
// where a tile's own steps are a shortest route to it. What a real tile would then be is called its
// relative tile.

part of hyperbolic

// The most tiles that Board.tiles_within lists.
pub const max_listed_tiles = 1_000_000

// A tile that copies the crossings of another, its leader. A real tile can follow its relative one,
// or the other way around. The two number their sides from different starts, so the twist is what
// to add to the leader's number for a side to get the follower's own.
type Follower { tile: Tile, twist: Int where -16 < it < 16 = 0 }

fn Follower.own_side(self, leaders_side: Nibble) -> Nibble {
  (leaders_side + @twist).floor_mod(@tile.shape.p)
}

fn Follower.leaders_side(self, own_side: Nibble) -> Nibble {
  (own_side - @twist).floor_mod(@tile.shape.p)
}

// Takes the sides by which the leader left one tile and entered the next. A child is always entered
// by its side 0.
fn Follower.follow(edit self, left_by: Nibble, entered_by: Nibble) {
  claim @tile.shape == (old @tile.shape)

  _ = @go_across(@own_side(left_by), leaders_entry: entered_by)
}

// Follows a crossing by the follower's own number for the side, and returns the one that it enters.
fn Follower.go_across(edit self, own_side: Nibble, leaders_entry: Nibble) -> Nibble {
  require own_side < @tile.shape.p

  claim @tile.shape == (old @tile.shape) and result < @tile.shape.p

  own_entry = @tile.go_across(own_side)
  @twist = own_entry - leaders_entry
  own_entry
}

// Returns the fewest crossings that lead from one tile to another.
pub fn Board.steps_between(self, from: Tile, to: Tile) -> Int fails Refusal {
  claim succeeds == (@has(from) and @has(to))

  @relative_to(from, to).trail.size
}

// Returns the sides to cross in turn, on a route that's as short as any.
pub fn Board.route(self, from: Tile, to: Tile) -> List<Int> fails Refusal {
  claim succeeds == (@has(from) and @has(to))
  claim if succeeds { result.size == @steps_between(from, to) }
  claim if succeeds { result.all(side => 0 <= side < @p) }
  claim if fails { fails :other_board }
  claim if succeeds and from == to { result.is_empty() }

  var sides = List<Int>(), real = Follower { tile: from }
  for at, step in @relative_to(from, to).steps() {
    invariant sides.size == at and @has(real.tile)

    side = real.own_side(step.side)
    sides.push(side)
    _ = real.go_across(side, leaders_entry: 0)
  }

  sides
}

// A tile whose children are still to be listed, and the fan of the relative tile that it follows.
type Branch { real: Follower, fan: Fan }

// Returns each tile that's at most this many steps from one, with the fewest steps first.
pub fn Board.tiles_within(self, start: Tile, steps: Int) -> List<Tile> fails Refusal {
  claim if steps < 0 or not @has(start) { fails }
  claim if succeeds { 1 <= result.size <= max_listed_tiles and result[0] == start }

  @check_has(start)
  if steps < 0 { fail :negative_steps }

  // Going down the relative tree reaches each tile once, so there's nothing to look up.
  var tiles: List<Tile> = [start]
  var ring: List<Branch> = [Branch { real: Follower { tile: start }, fan: @home().fan() }]
  for steps_left in reverse 0..steps {
    for branch in replace(edit ring, []) {
      for side in branch.fan.first..=branch.fan.last_child {
        if tiles.size >= max_listed_tiles { fail :too_many_tiles }
        var real = branch.real
        real.follow(side, 0)
        tiles.push(real.tile)
        if steps_left == 0 { continue }
        ring.push(Branch { real, fan: @shape().fan_after(branch.fan.step(side)) })
      }
    }
  }

  tiles
}

// Returns what a tile would be if the origin were home. It's found by walking from one to the
// other, by way of the last tile that their ways from home share.
fn Board.relative_to(self, origin: Tile, tile: Tile) -> Tile {
  claim if succeeds and origin == tile { result.trail.size == 0 }

  @check_has(origin)
  @check_has(tile)
  (inward, outward) = (origin.steps(), tile.steps())
  var shared = 0
  while shared < min(inward.size, outward.size) and inward[shared] == outward[shared] {
    shared += 1
  }

  var relative = Follower { tile: @home() }
  for step in reverse inward[shared..] { relative.follow(0, step.side) }
  for step in outward[shared..] { relative.follow(step.side, 0) }
  relative.tile
}

// A tile that a search has reached. A search knows where it's been by relative tiles, since those
// are quick to look up, and far ones aren't.
type Visit { relative: Tile, real: Follower }
  claim @relative.shape == @real.tile.shape

// Crosses a side of the real tile, and returns the neighbor and the side by which that's entered.
// If the search has been there, it returns none and saves the real crossing, which can be slow.
fn Visit.new_neighbor(self, side: Nibble, edit seen: Set<Tile>) -> (Visit, Nibble)? {
  require side < @real.tile.shape.p

  claim if result is some((next, entered_by)) {
    next.real.tile.shape == @real.tile.shape and entered_by < @real.tile.shape.p
  }

  var relative = @relative
  leaders_entry = relative.go_across(@real.leaders_side(side))
  if not seen.add(relative) { return none }

  var real = @real
  entered_by = real.go_across(side, leaders_entry)
  (Visit { relative, real }, entered_by)
}
