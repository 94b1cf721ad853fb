// The tree of rings.stet, in terms of a plain list of the steps from home, which is called a way.

part of hyperbolic

spec fn Tile.way(self) -> [u16] { @trail.listed() }

spec fn parent(way: [u16]) -> [u16] { way[..max(way.size - 1, 0)] }

spec fn arrival(way: [u16]) -> Step { Step.unpack(way.last() else 0) }

spec fn Shape.fan_at(self, way: [u16]) -> Fan {
  @fan_after(if way.is_empty() { none } else { arrival(way) })
}

spec fn Shape.child(self, way: [u16], side: Nibble) -> [u16] {
  way + [@fan_at(way).step(side).packed()]
}

// Whether each step leads to a child.
spec fn Shape.is_way(self, way: [u16]) -> Bool {
  way.is_empty()
    or (@is_way(parent(way))
      and @fan_at(parent(way)).has_child(arrival(way).side)
      and way == @child(parent(way), arrival(way).side))
}

proof fn Shape.child_is_way(self, way: [u16], side: Nibble) {
  require @is_way(way), @fan_at(way).has_child(side)

  claim @is_way(@child(way, side)) and parent(@child(way, side)) == way
  claim arrival(@child(way, side)) == @fan_at(way).step(side)
}

// The arcs that a tile can have. A triangle has so few sides that it can't have two long ones.
spec fn Shape.has_arcs(self, step: Step) -> Bool {
  2 <= step.right_arc <= @q
    and 2 <= step.left_arc < @q
    and (@p > 3
      or step.left_arc <= 3
      or step.right_arc == 2
      or (step.right_arc <= 4 and step.left_arc <= 5))
}

// Every tile has a child.
proof fn Shape.fan_is_sound(self, way: [u16]) {
  require @is_way(way)

  claim @fan_at(way).first <= @fan_at(way).last_child < @p
  claim if not way.is_empty() { @has_arcs(arrival(way)) }

  if not way.is_empty() { @fan_is_sound(parent(way)) }
}

// Returns the child that's reached first by going along the next ring in a direction.
spec fn Shape.nearest_child(self, way: [u16], hand: Hand) -> [u16] {
  @child(way, if hand == :left { @fan_at(way).first } else { @fan_at(way).last_child })
}

spec fn change_for(hand: Hand) -> Int {
  if hand == :left { 1 } else { -1 }
}

// Returns the next tile of the ring.
spec fn Shape.beside(self, way: [u16], hand: Hand) -> [u16] {
  claim result.size == way.size

  if way.is_empty() { return [] }
  @child_or_next(parent(way), arrival(way).side + change_for(hand), hand)
}

// Returns a tile's child, or if the side is past the last one, the next tile of that ring.
spec fn Shape.child_or_next(self, way: [u16], side: Int, hand: Hand) -> [u16] {
  claim result.size == way.size + 1

  if way.is_empty() { return @child(way, side.floor_mod(@p)) }
  if @fan_at(way).first <= side <= @fan_at(way).last_child { return @child(way, side) }
  @nearest_child(@child_or_next(parent(way), arrival(way).side + change_for(hand), hand), hand)
}

// Takes the nearest child this many times.
spec fn Shape.descend(self, way: [u16], hand: Hand, count: Int) -> [u16] {
  if count <= 0 { way } else { @descend(@nearest_child(way, hand), hand, count - 1) }
}

// A tile, and one of its sides.
spec data Edge { way: [u16], side: Int }

spec fn Tile.edge(self, side: Int) -> Edge { Edge { way: @way(), side } }

// Returns the same side, as it's known from the neighbor there.
spec fn Shape.across(self, edge: Edge) -> Edge {
  (way, side, fan) = (edge.way, edge.side, @fan_at(edge.way))
  (left, right) = (@beside(way, :left), @beside(way, :right))
  if fan.first <= side <= fan.last_child {
    Edge { way: @child(way, side), side: 0 }
  } else if side == 0 {
    Edge { way: parent(way), side: arrival(way).side }
  } else if side == 1 and arrival(way).right_arc >= @q {
    inner = @beside(parent(way), :right)
    Edge { way: inner, side: @fan_at(inner).last }
  } else if side < fan.first {
    Edge { way: right, side: @p - 1 }
  } else if side == fan.last {
    Edge { way: @nearest_child(left, :left), side: 1 }
  } else {
    Edge { way: left, side: @fan_at(left).first - 1 }
  }
}
