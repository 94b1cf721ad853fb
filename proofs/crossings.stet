// That crossing a side and crossing back returns to the same tile.

part of hyperbolic

// Returns the arc of the corner between a tile and the one on its right.
spec fn Shape.arc_on_right(self, way: [u16]) -> Int {
  if arrival(way).right_arc >= @q { 2 } else { arrival(way).right_arc }
}

// Whether two tiles are next to each other in a ring, and agree about the corner between them.
spec fn Shape.are_beside(self, right: [u16], left: [u16]) -> Bool {
  @is_way(right)
    and @is_way(left)
    and not right.is_empty()
    and not left.is_empty()
    and @beside(right, :left) == left
    and @beside(left, :right) == right
    and arrival(right).left_arc == @arc_on_right(left)
}

proof fn Shape.siblings_are_beside(self, way: [u16], side: Nibble, next: Nibble) {
  require @is_way(way), @fan_at(way).has_child(side), @fan_at(way).has_child(next)
  require next == side + 1 or (way.is_empty() and side == @p - 1 and next == 0)

  claim @are_beside(@child(way, side), @child(way, next))
}

proof fn Shape.cousins_are_beside(self, right: [u16], left: [u16]) {
  require @are_beside(right, left)

  claim @fan_at(right).left_arc == @fan_at(left).right_arc
  claim @are_beside(@nearest_child(right, :right), @nearest_child(left, :left))

  @fan_is_sound(left)
  @child_is_way(right, @fan_at(right).last_child)
  @child_is_way(left, @fan_at(left).first)
}

proof fn Shape.has_tile_on_left(self, way: [u16]) {
  require @is_way(way), not way.is_empty()

  claim @are_beside(way, @beside(way, :left))

  spec (inner, side) = (parent(way), arrival(way).side)
  if side < @fan_at(inner).last_child {
    @siblings_are_beside(inner, side, side + 1)  // It's the parent's next child.
  } else if inner.is_empty() {
    @siblings_are_beside(inner, side, 0)  // The first ring wraps around.
  } else {
    @has_tile_on_left(inner)
    @cousins_are_beside(inner, @beside(inner, :left))
  }
}

proof fn Shape.has_tile_on_right(self, way: [u16]) {
  require @is_way(way), not way.is_empty()

  claim @are_beside(@beside(way, :right), way)

  spec (inner, side) = (parent(way), arrival(way).side)
  if side > @fan_at(inner).first {
    @siblings_are_beside(inner, side - 1, side)  // It's the parent's previous child.
  } else if inner.is_empty() {
    @siblings_are_beside(inner, @p - 1, side)  // The first ring wraps around.
  } else {
    @has_tile_on_right(inner)
    @cousins_are_beside(@beside(inner, :right), inner)
  }
}

spec fn Shape.is_edge(self, edge: Edge) -> Bool { @is_way(edge.way) and 0 <= edge.side < @p }

proof fn Shape.crossing_is_undone(self, edge: Edge) {
  require @is_edge(edge)

  claim @is_edge(@across(edge)) and @across(@across(edge)) == edge

  spec (way, side, fan) = (edge.way, edge.side, @fan_at(edge.way))
  @fan_is_sound(way)
  if fan.has_child(side) or side == 0 {
    // A step down the tree and one up it plainly undo each other.
  } else if side == 1 and arrival(way).right_arc >= @q {
    @child_is_way(parent(way), arrival(way).side)
    @has_tile_on_right(parent(way))

    // The second inner neighbor's last child is on this tile's right.
    @cousins_are_beside(@beside(parent(way), :right), parent(way))
    @fan_is_sound(@beside(parent(way), :right))
  } else if side < fan.first {
    @has_tile_on_right(way)
  } else {
    spec left = @beside(way, :left)
    @has_tile_on_left(way)
    @fan_is_sound(left)
    @child_is_way(left, @fan_at(left).first)
  }
}

// Going back by the side that was entered reaches the same tile, by the side that it was left by.
pub proof fn crossing_back_returns(board: Board, tile: Tile, side: Int) {
  claim if board.cross(tile, side) returns there {
    if board.cross(there.tile, there.entered_by) returns back {
      back.tile == tile and back.entered_by == side
    }
  }

  if board.has(tile) and 0 <= side < board.p { board.shape().crossing_is_undone(tile.edge(side)) }
}
