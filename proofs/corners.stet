// That going around a corner comes back to the same tile, with the same numbering.
//
// Any two routes to a place differ only by turning back and by going around corners. So with
// crossings.stet, this shows that a tile doesn't depend on the route that reaches it.

part of hyperbolic

// Crosses a side, and turns to the next one counterclockwise, which has a corner in common with it.
spec fn Shape.onward(self, edge: Edge) -> Edge {
  Edge { way: @across(edge).way, side: @next_side(@across(edge).side) }
}

spec fn Shape.next_side(self, side: Int) -> Int {
  if side + 1 == @p { 0 } else { side + 1 }
}

spec fn Shape.around(self, edge: Edge, count: Int) -> Edge {
  if count <= 0 { edge } else { @onward(@around(edge, count - 1)) }
}

spec fn Shape.closes(self, edge: Edge) -> Bool { @around(edge, @q) == edge }

proof fn Shape.around_adds(self, edge: Edge, first: Int, second: Int) {
  require first >= 0, second >= 0

  claim @around(@around(edge, first), second) == @around(edge, first + second)

  if second > 0 { @around_adds(edge, first, second - 1) }
}

// Going around can be undone, so two edges that lead to the same one are the same.
proof fn Shape.around_is_undone(self, a: Edge, b: Edge, count: Int) {
  require @is_edge(a), @is_edge(b)

  claim @is_edge(@around(a, count)) and @is_edge(@around(b, count))
  claim if @around(a, count) == @around(b, count) { a == b }

  if count > 0 {
    @around_is_undone(a, b, count - 1)
    @crossing_is_undone(@around(a, count - 1))
    @crossing_is_undone(@around(b, count - 1))
  }
}

// So if a corner closes from one of its edges, it does from any that leads there.
proof fn Shape.closes_from_before(self, edge: Edge, count: Int) {
  require @is_edge(edge), count >= 0, @closes(@around(edge, count))

  claim @closes(edge)

  @around_adds(edge, count, @q)
  @around_is_undone(edge, edge, @q)
  @around_is_undone(@around(edge, @q), edge, count)
}

// Returns the first of a tile's sides that doesn't lead to the inner ring.
spec fn Shape.past_inner(self, way: [u16]) -> Edge {
  Edge { way, side: if arrival(way).right_arc >= @q { 2 } else { 1 } }
}

// An arc is what rings.stet says: the crossings that it takes to reach this ring again.
proof fn Shape.arc_reaches_ring(self, way: [u16]) {
  require @is_way(way), not way.is_empty()
  decreases (way.size, 0)

  claim @around(Edge { way, side: 0 }, arrival(way).left_arc) == @past_inner(@beside(way, :left))

  spec (inner, side, start) = (parent(way), arrival(way).side, Edge { way, side: 0 })
  spec (fan, left) = (@fan_at(inner), @beside(way, :left))
  @fan_is_sound(way)
  @fan_is_sound(inner)
  @child_is_way(inner, side)
  prove @around(start, 1) == Edge { way: inner, side: @next_side(side) }
  if side < fan.last_child or inner.is_empty() {
    @child_is_way(inner, @next_side(side))
    prove @onward(@around(start, 1)) == @past_inner(left)
  } else {
    spec next = @beside(inner, :left)
    @has_tile_on_left(inner)
    @cousins_are_beside(inner, next)
    @fan_is_sound(next)
    @child_is_way(next, @fan_at(next).first)
    prove left == @nearest_child(next, :left)
    if side < fan.last {
      prove @onward(@around(start, 1)) == @past_inner(left)
    } else {
      @fan_arc_reaches_ring(inner)
      @around_adds(start, 1, fan.left_arc)
      prove @onward(@around(start, 1 + fan.left_arc)) == @past_inner(left)
    }
  }
}

// The same goes for the corner between two tiles' fans.
proof fn Shape.fan_arc_reaches_ring(self, way: [u16]) {
  require @is_way(way), not way.is_empty()
  decreases (way.size, 1)

  spec (fan, left) = (@fan_at(way), @beside(way, :left))

  claim @around(Edge { way, side: @next_side(fan.last) }, fan.left_arc)
    == Edge { way: left, side: @fan_at(left).first }

  @has_tile_on_left(way)
  if arrival(way).left_arc < @q - 1 { @arc_reaches_ring(way) }
}

// A corner closes at its farthest tile from home, if it has just one.
proof fn Shape.second_inner_side_closes(self, way: [u16]) {
  require @is_way(way), not way.is_empty(), arrival(way).right_arc >= @q

  claim @closes(Edge { way, side: 1 })

  spec (start, inner, other) = (Edge { way, side: 1 }, parent(way), @beside(parent(way), :right))
  @has_tile_on_right(inner)
  @fan_arc_reaches_ring(other)
  @around_adds(start, 1, @q - 2)
  prove @around(start, 1) == Edge { way: other, side: @next_side(@fan_at(other).last) }
}

// Otherwise it closes at the side between its two farthest.
proof fn Shape.ring_side_closes(self, way: [u16]) {
  require @is_way(way), not way.is_empty(), @arc_on_right(way) >= @q - 1

  claim @closes(@past_inner(way))

  spec (start, right) = (@past_inner(way), @beside(way, :right))
  @has_tile_on_right(way)
  @arc_reaches_ring(right)
  @around_adds(start, 1, @q - 1)
}

// Any other side leads outward to one of those, since its arc grows.
proof fn Shape.side_one_closes(self, way: [u16]) {
  require @is_way(way), not way.is_empty()
  decreases 16 - arrival(way).right_arc

  claim @closes(Edge { way, side: 1 })

  if arrival(way).right_arc >= @q {
    @second_inner_side_closes(way)
  } else if arrival(way).right_arc == @q - 1 {
    @ring_side_closes(way)
  } else {
    @side_one_closes(@child(way, 1))
    @closes_from_before(Edge { way, side: 1 }, 1)
  }
}

proof fn Shape.right_side_closes(self, edge: Edge) {
  require @is_edge(edge),
    edge.side <= @fan_at(edge.way).last_child,
    edge.side > 0 or edge.way.is_empty()

  claim @closes(edge)

  if edge.side >= @fan_at(edge.way).first {
    @side_one_closes(@child(edge.way, edge.side))
    @closes_from_before(edge, 1)
  } else if edge.side == 1 {
    @side_one_closes(edge.way)  // This side leads inward, or along the ring.
  } else {
    @ring_side_closes(edge.way)
  }
}

proof fn Shape.corner_closes(self, edge: Edge) {
  require @is_edge(edge)

  claim @closes(edge)

  spec (way, fan, left) = (edge.way, @fan_at(edge.way), @beside(edge.way, :left))
  if way.is_empty() or 0 < edge.side <= fan.last_child {
    @right_side_closes(edge)  // Home has only sides like these.
  } else {
    // The other sides lead to one of those, on the tile to the left or its first child.
    @fan_is_sound(way)
    @has_tile_on_left(way)
    @fan_is_sound(left)
    if edge.side == 0 {
      @arc_reaches_ring(way)
      @right_side_closes(@past_inner(left))
      @closes_from_before(edge, arrival(way).left_arc)
    } else {
      @right_side_closes(@onward(edge))
      @closes_from_before(edge, 1)
    }
  }
}

// Leaves a tile by a side, and keeps turning 1, for q crossings in all. It returns the last.
fn Board.walk_around_corner(self, tile: Tile, side: Int) -> Crossing {
  spec shape = @shape()
  spec start = tile.edge(side)

  claim succeeds == (@has(tile) and 0 <= side < @p)
  claim if succeeds {
    @has(result.tile)
      and result.tile.edge(shape.next_side(result.entered_by)) == shape.around(start, @q)
  }

  var at = @cross(tile, side)
  for count in 1..@q {
    invariant @has(at.tile) and 0 <= at.entered_by < @p
    invariant at.tile.edge(shape.next_side(at.entered_by)) == shape.around(start, count)

    at = @cross(at.tile, (at.entered_by + 1) % @p)
  }

  at
}

// That walk ends on the tile where it began, about to leave by the same side.
pub proof fn turning_one_comes_back(board: Board, tile: Tile, side: Int) {
  claim if board.walk_around_corner(tile, side) returns last {
    last.tile == tile and board.shape().next_side(last.entered_by) == side
  }

  if board.has(tile) and 0 <= side < board.p { board.shape().corner_closes(tile.edge(side)) }

  // That shows that the ways are the same, which is all that == sees.
  if board.walk_around_corner(tile, side) returns last {
    same_items_are_equal(last.tile.trail, tile.trail)
  }
}
