// How a board's tiles fit together, worked out exactly and without any geometry.
//
// The tiles that are the same number of steps from home make a ring. Each tile but home has one or
// two neighbors in the ring inside its own. Looking outward, the one on the left is its parent, and
// is across side 0. So the tiles make a tree, and a tile is known by the way down to it from home.
// Counterclockwise from side 0, which is from right to left, a tile's neighbors are:
//
//   1. Its parent.
//   2. Perhaps a second inner neighbor, which is the tile on its parent's right.
//   3. Perhaps the tile on its own right.
//   4. One or more children.
//   5. Perhaps the first child of the tile on its left.
//   6. Perhaps the tile on its left.
//
// Which of these it has depends on the corners at the ends of side 0. A corner's arc is how many
// crossings it takes to go around it from this tile, by way of inner rings, to reach this ring
// again. An arc of q has come all the way around, through a second inner neighbor. An arc of q - 1
// has reached a neighbor in this ring. A shorter one goes on to the next ring, and is 2 longer
// there.

part of hyperbolic

// The way from a tile to its child: the side that it crosses, and the child's two arcs.
type Step { side: Nibble, right_arc: Nibble, left_arc: Nibble }

type Nibble = Int where 0 <= it < 16

// A step is stored as one number, since a list of those is much faster to hash.
fn Step.packed(self) -> u16 { u16(@side + 16 * @right_arc + 256 * @left_arc) }

fn Step.unpack(packed: u16) -> Step {
  Step { side: packed % 16, right_arc: packed / 16 % 16, left_arc: packed / 256 % 16 }
}

// The sides of a tile that lead to the next ring, and the arcs of the corners at either end of
// them. No inner tile touches the corners in between, so their arcs are 0.
type Fan {
  first: Nibble,
  last_child: Nibble,
  last: Nibble,
  right_arc: Int where 0 <= it <= 10,
  left_arc: Int where 0 <= it <= 10,
}

// Takes the step that led to the tile, or none for home.
fn Shape.fan_after(self, arrival: Step?) -> Fan {
  (p, q) = (@p, @q)
  step = arrival
    else return Fan { first: 0, last_child: p - 1, last: p - 1, right_arc: 0, left_arc: 0 }

  // The corner beyond a second inner neighbor is touched by just that tile and its next child.
  (side, arc) = if step.right_arc >= q { (2, 2) } else { (1, step.right_arc) }

  // The corner beyond a neighbor in this ring is touched by no inner tile.
  (first, right_arc) = if arc >= q - 1 { (side + 1, 1) } else { (side, arc) }
  (last, left_arc) = if step.left_arc >= q - 1 { (p - 2, 1) } else { (p - 1, step.left_arc) }

  // A tile that completes the left corner is the child of the tile on the left.
  last_child = if left_arc + 2 == q { last - 1 } else { last }
  Fan { first, last_child, last, right_arc, left_arc }
}

fn Fan.has_child(self, side: Int) -> Bool { @first <= side <= @last_child }

fn Fan.step(self, side: Nibble) -> Step {
  Step {
    side,
    right_arc: 2 + if side == @first { @right_arc } else { 0 },
    left_arc: 2 + if side == @last { @left_arc } else { 0 },
  }
}

fn Tile.steps(self) -> List<Step> { @trail.items().map(packed => Step.unpack(packed)) }

fn Tile.arrival(self) -> Step? { Step.unpack(try @trail.last()) }

fn Tile.fan(self) -> Fan {
  claim result == @shape.fan_at(@way())

  @shape.fan_after(@arrival())
}

fn Tile.go_to_child(edit self, side: Nibble) {
  proved require @fan().has_child(side)

  claim @shape == (old @shape) and @way() == @shape.child((old self).way(), side)

  @trail.push(@fan().step(side).packed())
}

// Returns the side by which the parent is entered.
fn Tile.go_to_parent(edit self) -> Nibble {
  proved require @trail.size > 0

  claim @shape == (old @shape) and @way() == parent((old self).way())
  claim result == arrival((old self).way()).side and @shape.fan_at(@way()).has_child(result)

  Step.unpack(@trail.pop() else never).side
}

type Hand = left | right

// Moves to the next tile of the ring. That's like adding or subtracting 1 in a number whose digits
// are the sides, so it's usually quick, but can carry all the way to home.
fn Tile.go_along_ring(edit self, hand: Hand) {
  proved require @trail.size > 0

  claim @shape == (old @shape) and @way() == @shape.beside((old self).way(), hand)

  spec goal = @shape.beside(@way(), hand)
  (ring, change) = (@trail.size, if hand == :left { 1 } else { -1 })
  var side = @go_to_parent() + change
  while @trail.size > 0 and not @fan().has_child(side) {
    invariant @shape == (old @shape) and @trail.size < ring
    invariant goal
      == @shape.descend(@shape.child_or_next(@way(), side, hand), hand, ring - @trail.size - 1)

    side = @go_to_parent() + change
  }

  // Home's children go all the way around.
  proof @shape.fan_is_sound(@way())
  @go_to_child(side.floor_mod(@shape.p))
  while @trail.size < ring {
    invariant @shape == (old @shape) and @trail.size <= ring
    invariant goal == @shape.descend(@way(), hand, ring - @trail.size)

    proof @shape.fan_is_sound(@way())
    @go_to_child(if hand == :left { @fan().first } else { @fan().last_child })
  }
}

// Moves to the neighbor across a side, and returns the side by which that's entered.
fn Tile.go_across(edit self, side: Int) -> Nibble {
  require 0 <= side < @shape.p

  claim @shape == (old @shape) and result < @shape.p
  claim @edge(result) == @shape.across((old self).edge(side))

  fan = @fan()
  if fan.has_child(side) {
    @go_to_child(side)
    0
  } else if side == 0 {
    @go_to_parent()
  } else if side == 1 and @arrival() is some(step) and step.right_arc >= @shape.q {
    _ = @go_to_parent()
    @go_along_ring(:right)
    @fan().last
  } else if side < fan.first {
    @go_along_ring(:right)
    @shape.p - 1
  } else if side == fan.last {
    @go_along_ring(:left)
    proof @shape.fan_is_sound(@way())
    @go_to_child(@fan().first)
    1
  } else {
    @go_along_ring(:left)
    @fan().first - 1
  }
}
