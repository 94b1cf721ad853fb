import hyperbolic { Board, BoardView, Line, Motion, Point, View, tolerance }
import math { pi }
import random
import ./samples {
  all_shapes, any_angle, any_motion, any_point, between, tolerance_of, true_distance,
}
import ./walks { any_view, carried, pentagon_view, turn }

test "a click finds home, its neighbor, or a tile that's 20 steps away" {
  view = pentagon_view()
  (board, home) = (view.board, view.tile)
  expect view.tile_under(Point.polar(0.62, 0.0)).tile == home

  near = view.tile_under(Point.polar(0.63, 0.0))
  expect near.tile == board.cross(home, 0).tile
  expect true_distance(near.point, Point.center()).is_near(0.623739, 1e-6)

  far = view.tile_under(Point.polar(19.0, 1.0))
  expect board.steps_between(home, far.tile) == 20
  expect true_distance(far.point, Point.center()).is_near(0.28564, 1e-5)
}

test "after a long look, a view stands on the tile that a click there found" {
  var view = pentagon_view()
  far = view.tile_under(Point.polar(19.0, 1.0))
  view.look_at(Point.polar(19.0, 1.0))
  expect view.tile == far.tile and true_distance(view.focus(), far.point) <= tolerance
}

// Returns how far a point is outside a tile's sides, or a negative number if it's inside.
fn overshoot(board: Board, point: Point) -> F64 {
  corners = board.corners()
  sides = List.filled_by(board.p, i => Line.through(corners[i], corners[(i + 1) % board.p]))
  sides.map(side => -side.signed_distance_to(point)).max() else panic("a tile has sides")
}

test "a click finds the tile that it's in, and where it is in that" (seed: u32) {
  var rng = random.new(seed)
  view = any_view(edit rng)
  for _ in 0..20 {
    click = any_point(edit rng, 16.0)
    spot = view.tile_under(click)
    expect overshoot(view.board, spot.point) <= 1e-9

    from_anchor = click.moved(view.motion().inverse())
    expected = carried(view.board, from_anchor, view.tile, spot.tile)

    // Each crossing rounds again, though by less than the one before.
    expect true_distance(spot.point, expected) <= 2.0 * tolerance_of([click, from_anchor])
  }
}

test "a click at the limit finds a tile, even when the view stands at a corner of its own" {
  for (p, q) in all_shapes() {
    board = Board(p, q)
    var view = BoardView(board, board.home())
    view.look_at(board.corners()[0])
    for i in 0..12 {
      expect overshoot(board, view.tile_under(Point.polar(20.0, F64(i) * pi / 6.0)).point) <= 1e-9
    }
  }
}

test "a view moves as a plain one does, and then stands under the screen's center" (seed: u32) {
  var rng = random.new(seed), view = any_view(edit rng)
  for _ in 0..20 {
    var plain = View.new()
    plain.move(view.motion())
    start = view.tile
    match rng.below(3) {
      0 => {
        motion = any_motion(edit rng, 16.0)
        view.move(motion)
        plain.move(motion)
      }
      1 => {
        (from, to) = (any_point(edit rng, 8.0), any_point(edit rng, 8.0))
        view.drag(from, to)
        plain.drag(from, to)
      }
      else => {
        target = any_point(edit rng, 19.0)
        view.look_at(target)
        plain.look_at(target)
      }
    }

    expect overshoot(view.board, view.focus()) <= 1e-9
    expect view.tile_under(Point.center()).tile == view.tile

    // Recentering doesn't move the picture.
    landmark = any_point(edit rng, 0.5)
    from_start = landmark.moved(plain.motion.inverse())
    shown = carried(view.board, from_start, start, view.tile).moved(view.motion())
    expect true_distance(shown, landmark) <= 2.0 * from_start.tolerance() + 1e-11
  }
}

test "on a side or a corner a view stays on its tile, and just past one it doesn't" {
  for (p, q) in all_shapes() {
    board = Board(p, q)
    corners = board.corners()
    for edge in [corners[0], corners[0].midpoint(corners[1])] {
      var view = BoardView(board, board.home())
      view.look_at(edge)
      expect view.tile == board.home()
      view.look_at(Point.center().toward(edge, 1.0 + 1e-7))
      expect view.tile != board.home() and overshoot(board, view.focus()) <= 1e-9
    }
  }
}

test "a refused call leaves a view as it was" {
  var view = pentagon_view()
  view.look_at(Point.polar(3.0, 1.0))
  before = view
  expect view.move(Motion.step(each(21.0, 40.0))) fails :too_near_rim
  expect view.drag(Point.polar(-11.0, 0.0), Point.polar(11.0, 0.0)) fails :too_near_rim
  expect view.tile == before.tile and view.focus() == before.focus()
  expect Point.center().moved(view.motion()) == Point.center().moved(before.motion())
  expect BoardView(Board(5, 4), Board(4, 5).home()) fails :other_board
}

test "README.md's click finds its piece, and does again after a walk around a corner" {
  var view = pentagon_view()
  (board, click) = (view.board, Point.from_disk(0.1, 0.05))
  pieces = Map.of_pairs([(board.cross(board.home(), 0).tile, "rook")])
  view.move(Motion.step(-1.0))
  expect pieces.get(view.tile_under(click).tile) == "rook"

  var at = board.cross(view.tile, 2)
  for _ in 0..4 {
    view.look_at(Point.center().moved(at.motion))
    expect pieces.has(view.tile_under(click).tile) == (at.tile.name() == "5,4:0")
    at = turn(board, at, 1)
  }

  expect pieces.get(view.tile_under(click).tile) == "rook"
}

test "README.md's undo is exact, however long the walk" {
  var view = pentagon_view(), history = List<BoardView>()
  for _ in 0..each(40, 1000) {
    history.push(view)
    view.move(Motion.step(-1.0, 0.3))
  }

  while history.pop() is some(earlier) { view = earlier }
  home = view.board.home()
  expect view.tile == home and view.focus() == Point.center()
  expect view.point_on_screen(home, Point.center()) == Point.center()
}

test "undoing 40 steps by their opposites ends nine tiles away, as README.md warns" {
  var view = pentagon_view()
  for _ in 0..40 { view.move(Motion.step(-1.0, 0.3)) }
  for _ in 0..40 { view.move(Motion.step(1.0, 0.3)) }
  expect view.board.steps_between(view.board.home(), view.tile) == 9
}

test "a walk of 15 that's undone by its opposite moves comes back to within 1e-6" (seed: u32) {
  var rng = random.new(seed), view = any_view(edit rng)
  (start, count) = (view, rng.choice([1, 3, 15, 100, 1000]) else panic("there are counts"))

  // A straight walk gets farthest, and one that goes out at once does the most rounding out there.
  (angle, sway) = (any_angle(edit rng), if rng.chance(0.5) { 0.0 } else { rng.float() })
  leap = if rng.chance(0.5) { 15.0 / F64(count) } else { 14.9 }
  moves = List.filled_by(count, i => {
    length = if i == 0 { leap } else { (15.0 - leap) / F64(count - 1) }
    Motion.step(length, angle).then(Motion.rotation(sway * between(edit rng, -1.0, 1.0)))
  })

  for motion in moves { view.move(motion) }
  for motion in reverse moves { view.move(motion.inverse()) }
  back = view.point_on_screen(start.tile, start.focus())
  expect true_distance(back, Point.center()) <= 1e-6
}
