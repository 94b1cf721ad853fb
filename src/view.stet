// A view that can travel without limit, by moving the scene's origin along with it.

part of hyperbolic

// Where a scene appears on the screen, which is a disk with its own center.
//
// The scene's coordinates are relative to an anchor, such as one tile or one node of a tree. Errors
// grow exponentially with the distance from the anchor, so recenter on a nearer one as you move.
// If a call is refused, the view stays as it was.
pub type View {
  pub readonly motion: Motion,  // This takes the scene to the screen.
  pub readonly focus: Point,    // This is the point of the scene that's at the screen's center.
}
  // The focus is never out of date.
  claim Point.center().moved(@motion.inverse()) returns point and @focus == point

pub fn View.new() -> View { View { motion: Motion.identity(), focus: Point.center() } }

// Moves the picture by a motion of the screen. It's refused if the anchor would go out of range.
pub fn View.move(edit self, motion: Motion) fails Refusal {
  claim if fails {
    identical(self, old self)
  } else {
    identical(@motion, (old @motion).then(motion))
  }

  claim succeeds
    == ((old @motion).then(motion) returns moved and Point.center().moved(moved.inverse()) succeeds)

  self = view_of(@motion.then(motion))
}

// Slides the picture, so that what was at one point of the screen is at another.
pub fn View.drag(edit self, from: Point, to: Point) fails Refusal {
  claim if fails { identical(self, old self) }

  @move(Motion.translation(from, to))
}

// Slides the picture, so that a point of the scene is at the screen's center.
pub fn View.look_at(edit self, target: Point) fails Refusal {
  claim if fails { identical(self, old self) }

  // This slide is in the scene, where the target is in range even if it's not on the screen.
  self = view_of(Motion.translation(target, @focus).then(@motion))
}

// Changes to a new anchor, without moving the picture. Its placement is the motion that takes its
// coordinates to the present anchor's.
pub fn View.recenter_on(edit self, placement: Motion) fails Refusal {
  claim if fails {
    identical(self, old self)
  } else {
    identical(@motion, placement.then(old @motion))
  }

  self = view_of(placement.then(@motion))
}

// Takes the placements of the anchor's neighbors. If any is nearer to the focus than the anchor is,
// this changes to the nearest and returns its index. After a long move, repeat it with each new
// anchor's neighbors until it returns none.
pub fn View.recenter(edit self, neighbors: [Motion]) -> Int? {
  spec before = old @motion

  // It changes only to a nearer anchor, and by just the motion that leaves the picture in place.
  claim if result is some(index) {
    0 <= index < neighbors.size
      and neighbors[index].then(before) returns motion
      and identical(@motion, motion)
      and @motion.displacement() < before.displacement() - tolerance
  } else {
    identical(self, old self)
  }

  // No neighbor is nearer than the one that it chose. If it chose none, none was worth changing to.
  claim every neighbor in neighbors {
    if neighbor.then(before) returns motion {
      if result is none {
        not (motion.displacement() < before.displacement() - tolerance)
      } else {
        not (motion.displacement() < @motion.displacement())
      }
    }
  }

  index = try neighbors.find_min_by(placement => @distance_to_anchor(placement))

  // A neighbor has to win by more than rounding could, or two that tie might swap forever.
  if not (@distance_to_anchor(neighbors[index]) < @motion.displacement() - tolerance) {
    return none
  }

  @recenter_on(neighbors[index]) catch _ {
    panic("an anchor that's nearer than the last one is in range")
  }

  index
}

// Returns how far an anchor is from the focus. One that's too far to reach counts as infinitely
// far.
fn View.distance_to_anchor(self, placement: Motion) -> F64 {
  placement.then(@motion).displacement() catch _ { F64.infinity() }
}

// For a scene that has no anchors, this makes the screen's coordinates the scene's. It returns the
// motion that you then have to apply to everything in the scene, so that the picture stays put.
pub fn View.recenter_scene(edit self) -> Motion {
  claim identical(result, old @motion) and identical(self, View.new())

  replace(edit self, View.new()).motion
}

fn view_of(motion: Motion) -> View {
  View { motion, focus: Point.center().moved(motion.inverse()) }
}
