// A view that travels over a board, and finds the tiles on the screen.

part of hyperbolic

// The largest radius that BoardView.tiles_within takes.
pub const max_listed_radius = 10.0

// A listing reaches this far past its radius, so that rounding can't leave out a tile that's
// exactly at it. The other half of the tolerance is room for the rounding of one that's beyond.
const listing_margin = tolerance / 2.0

// A place that's higher than this on the hyperboloid is over 60 away, so it only has a direction.
const remote_height = 1e27

// A View whose anchor is always the tile under the screen's center. All of its numbers are relative
// to that tile, so they're the same however far it is from home. If a call is refused, the view
// stays as it was.
pub type BoardView { pub readonly board: Board, pub readonly tile: Tile, view: View }
  claim @board.has(@tile)

  // The screen's center is in the tile that it stands on.
  claim @board.side_passed_by(@view.focus.to_klein()) is none

// A point of a board, in the coordinates of the tile that it's in.
pub data Spot { tile: Tile, point: Point }

// A tile on the screen. The motion takes its coordinates to the screen's.
pub data PlacedTile { tile: Tile, motion: Motion }

// Returns a view that's centered on a tile, with the middle of its side 0 on the positive x axis.
pub fn BoardView.new(board: Board, tile: Tile) -> BoardView fails Refusal {
  claim succeeds == board.has(tile)

  board.check_has(tile)
  settled_view(board, tile, View.new())
}

// Returns the motion that takes the coordinates of the tile that it stands on to the screen.
pub fn BoardView.motion(self) -> Motion { @view.motion }

// Returns the point that's at the screen's center, in the coordinates of the tile that it stands
// on.
pub fn BoardView.focus(self) -> Point { @view.focus }

// Moves the picture by a motion of the screen. It's refused if the tile that it stood on would go
// out of range.
pub fn BoardView.move(edit self, motion: Motion) fails Refusal {
  claim if fails { identical(self, old self) }
  claim succeeds
    == ((old self).motion().then(motion) returns moved
      and Point.center().moved(moved.inverse()) succeeds)

  var view = @view
  view.move(motion)
  self = settled_view(@board, @tile, view)
}

// Slides the picture, so that what was at one point of the screen is at another.
pub fn BoardView.drag(edit self, from: Point, to: Point) fails Refusal {
  claim if fails { identical(self, old self) }

  @move(Motion.translation(from, to))
}

// Slides the picture, so that a point is at the screen's center. The point is in the coordinates of
// the tile that it stands on.
pub fn BoardView.look_at(edit self, target: Point) fails Refusal {
  claim if fails { identical(self, old self) }

  var view = @view
  view.look_at(target)
  self = settled_view(@board, @tile, view)
}

// Takes a view that's anchored to a tile, and walks to the one under the screen's center.
//
// View.recenter would stop at a tile that's within the tolerance of being the nearest, and by a
// sharp corner that can be several times the tolerance away.
fn settled_view(take board: Board, take start: Tile, take start_view: View) -> BoardView {
  proved require board.has(start)

  var tile = start, view = start_view
  while board.side_passed_by(view.focus.to_klein()) is some(side) {
    entered_by = tile.go_across(side)
    view.recenter_on(board.placement(side, entered_by)) catch _ {
      panic("a tile that's nearer than the last one is in range")
    }
  }

  BoardView { board, tile, view }
}

// Returns what's under a point of the screen.
pub fn BoardView.tile_under(self, point: Point) -> Spot {
  claim @board.has(result.tile)

  // The point can be out of range in the coordinates of the first few tiles on the way.
  var tile = @tile, place = @view.motion.inverse().carry(point.to_hyperboloid())
  while @board.side_passed_by(place.xy() / place.z) is some(side) {
    entered_by = tile.go_across(side)
    place = @board.placement(side, entered_by).inverse().carry(place)
  }

  Spot { tile, point: lift(place.xy()) catch _ { panic("a point in a tile is in range") } }
}

// Takes a point in a tile's coordinates, which needn't be inside it, and returns where it appears.
// It's refused if that's out of range, wherever the tile is.
pub fn BoardView.point_on_screen(self, tile: Tile, point: Point) -> Point fails Refusal {
  claim if @board.has(tile) { succeeds or fails :too_near_rim } else { fails :other_board }
  claim if tile == @tile {
    if point.moved(@motion()) returns shown { succeeds and result == shown } else { fails }
  }

  lift(@place_on_screen(tile, point))
}

// Returns the angle from the screen's x axis to the way from its center to a tile's, from -pi to
// pi. The tile can be any distance away.
pub fn BoardView.direction_to(self, tile: Tile) -> F64 fails Refusal {
  spec is_at_center =
    @point_on_screen(tile, Point.center()) returns shown and shown.coincides_with(Point.center())

  // No tile is too far away to point at.
  claim if not @board.has(tile) { fails :other_board }
  claim if @board.has(tile) {
    if is_at_center { fails :same_point } else { succeeds }
  }

  place = @place_on_screen(tile, Point.center())
  is_centered = lift(place).coincides_with(Point.center()) catch _ { false }
  if is_centered { fail :same_point }
  place.y.atan2(place.x)
}

// The place may be out of range, and if it's remote then only its direction is right. The point is
// carried a crossing at a time, since a far tile's combined motion could misplace it.
fn BoardView.place_on_screen(self, start: Tile, point: Point) -> Vec2<F64> {
  claim if @board.has(start) { succeeds } else { fails :other_board }
  claim if succeeds and start == @tile {
    identical(result, @motion().carry(point.to_hyperboloid()).xy())
  }

  var tile = start, place = point.to_hyperboloid()
  for side in @board.route(start, @tile) {
    entered_by = tile.go_across(side)
    place = @board.placement(side, entered_by).inverse().carry(place)

    // A shortest route never heads back toward a remote place. So drawing that in along its ray, to
    // keep it from overflowing, leaves it out of range and in the same direction.
    if place.z > remote_height { place = place * (remote_height / place.z) }
  }

  @view.motion.carry(place).xy()
}

// Returns each tile whose center is within a radius of the screen's center, or exactly at it,
// nearest first. It may also return one that's up to the tolerance beyond.
pub fn BoardView.tiles_within(self, radius: F64) -> List<PlacedTile> fails Refusal {
  claim succeeds == (0.0 <= radius <= max_listed_radius)
  claim if succeeds {
    result.all(placed => placed.motion.displacement() <= radius + tolerance)
  }

  claim if succeeds {
    result.map(placed => placed.motion.displacement()).is_sorted()
  }

  check_finite(radius)
  if not (0.0 <= radius <= max_listed_radius) { fail :radius_out_of_range }

  // Every tile but the nearest has a nearer neighbor, so the search needn't leave the circle.
  start = Visit { relative: @board.home(), real: Follower { tile: @tile } }
  var found = List<PlacedTile>(), seen = Set.of([start.relative])
  var waiting = Deque<(Visit, Motion)>()
  waiting.push_back((start, @view.motion))
  while waiting.pop_front() is some((visit, motion)) {
    invariant waiting.all(((each, _)) => @board.has(each.real.tile))

    if not (motion.displacement() <= radius + listing_margin) { continue }
    for side in 0..@board.p {
      (next, entered_by) = visit.new_neighbor(side, edit seen) else continue
      waiting.push_back((next, neighbor_on_screen(@board.placement(side, entered_by), motion)))
    }

    found.push(PlacedTile { tile: visit.real.tile, motion })
  }

  found.sorted_by(placed => placed.motion.displacement())
}

// Takes a neighbor's placement beside a listed tile, and the motion from that tile to the screen.
fn neighbor_on_screen(placement: Motion, listed: Motion) -> Motion {
  placement.then(listed) catch _ {
    panic("the neighbor of a tile within the radius is in range")
  }
}
