// The tree of rings.stet, in terms of a plain list of the steps from home, which is called a way.

part of hyperbolic

spec fn Tile.way(self) -> [u16] { @trail.listed() }

spec fn parent(way: [u16]) -> [u16] { way[..max(way.size - 1, 0)] }

spec fn arrival(way: [u16]) -> Step { Step.unpack(way.last() else 0) }

spec fn Shape.fan_at(self, way: [u16]) -> Fan {
  @fan_after(if way.is_empty() { none } else { arrival(way) })
}

spec fn Shape.child(self, way: [u16], side: Nibble) -> [u16] {
  way + [@fan_at(way).step(side).packed()]
}

// Whether each step leads to a child.
spec fn Shape.is_way(self, way: [u16]) -> Bool {
  way.is_empty()
    or (@is_way(parent(way))
      and @fan_at(parent(way)).has_child(arrival(way).side)
      and way == @child(parent(way), arrival(way).side))
}

proof fn Shape.child_is_way(self, way: [u16], side: Nibble) {
  require @is_way(way), @fan_at(way).has_child(side)

  claim @is_way(@child(way, side)) and parent(@child(way, side)) == way
  claim arrival(@child(way, side)) == @fan_at(way).step(side)
}

// The arcs that a tile can have. A triangle has so few sides that it can't have two long ones.
spec fn Shape.has_arcs(self, step: Step) -> Bool {
  2 <= step.right_arc <= @q
    and 2 <= step.left_arc < @q
    and (@p > 3
      or step.left_arc <= 3
      or step.right_arc == 2
      or (step.right_arc <= 4 and step.left_arc <= 5))
}

// Every tile has a child.
proof fn Shape.fan_is_sound(self, way: [u16]) {
  require @is_way(way)

  claim @fan_at(way).first <= @fan_at(way).last_child < @p
  claim if not way.is_empty() { @has_arcs(arrival(way)) }

  if not way.is_empty() {
    @fan_is_sound(parent(way))
    @child_is_way(parent(way), arrival(way).side)
  }
}
