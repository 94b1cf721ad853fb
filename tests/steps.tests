import hyperbolic { Board, Tile }
import random
import ./samples { all_shapes }
import ./walks { Bearing, any_board, any_tile, follow, search_from, turn }

test "a long zigzag has a route of half its length" {
  set_time_limit(120s)
  board = Board(7, 3)
  var at = board.cross(board.home(), 0)
  for _ in 0..5000 { at = turn(board, turn(board, at, 2), 3) }

  expect board.steps_between(board.home(), at.tile) == 5002
  expect board.steps_between(at.tile, board.home()) == 5002
  route = board.route(board.home(), at.tile)
  expect route.size == 5002 and follow(board, board.home(), route).name() == at.tile.name()
  expect follow(board, at.tile, board.route(at.tile, board.home())) == board.home()
  expect Board(7, 3).tile_named(at.tile.name()) == at.tile
}

test "the route back needn't pass the same tiles as the route there" {
  board = Board(5, 4)
  (a, b) = (board.tile_named("5,4:0"), board.tile_named("5,4:1"))
  expect board.route(a, b) == [0, 1] and follow(board, a, [0]) == board.home()
  expect board.route(b, a) == [1, 1] and follow(board, b, [1]).name() == "5,4:11"
}

test "steps and routes are as short as a plain search finds, on every board" {
  set_time_limit(120s)
  var rng = random.new(1)
  (steps, bearing) =
    each<(Int, Bearing)>((0, :random), (3, :random), (40, :left), (40, :right), (64, :random))
  for (p, q) in all_shapes() {
    board = Board(p, q)
    start = any_tile(edit rng, board, steps, bearing)
    for tile, fewest in search_from(board, start, 200) {
      expect board.steps_between(start, tile) == fewest
        and board.steps_between(tile, start) == fewest
      route = board.route(start, tile)
      expect route.size == fewest and follow(board, start, route) == tile
    }
  }
}

// Only the true distance is 0 at the goal, and elsewhere is 1 more than at the nearest neighbor.
test "between far tiles, no neighbor is a shortcut, and the route leads there" (seed: u32) {
  var rng = random.new(seed)
  board = any_board(edit rng)
  (p, q) = (board.p, board.q)
  [from, to] = List.filled_by(
    2,
    _ => any_tile(edit rng, board, 1 + rng.below(80), Bearing.all[rng.below(3)]),
  ) else never
  steps = board.steps_between(from, to)
  route = board.route(from, to)
  expect route.size == steps and follow(board, from, route) == to
  expect board.steps_between(to, from) == steps and Board(p, q).route(from, to) == route

  onward = List.filled_by(p, side => board.steps_between(board.cross(from, side).tile, to))
  expect onward.min() == if from == to { 1 } else { steps - 1 }
}

test "steps and routes refuse another board's tile" {
  (board, stranger) = (Board(5, 4), Board(5, 5).home())
  (from, to) = each((board.home(), stranger), (stranger, board.home()), (stranger, stranger))
  expect board.steps_between(from, to) fails :other_board
  expect board.route(from, to) fails :other_board
}

test "a tile's neighbors are listed after it, in the order of its sides" {
  board = Board(5, 4)
  expect board.tiles_within(board.tile_named("5,4:11"), 1).map(tile => tile.name())
    == ["5,4:11", "5,4:1", "5,4:0", "5,4:112", "5,4:113", "5,4:121"]
}

test "the rings around a tile are the same size at home and 1,000 steps from it" {
  (p, q, sizes) = each(
    (7, 3, [1, 7, 21, 56, 147, 385]),
    (4, 5, [1, 4, 12, 28, 64, 148]),
    (3, 7, [1, 3, 6, 12, 18, 30]),
  )
  (steps, bearing) = each<(Int, Bearing)>((0, :random), (1000, :random), (1000, :left))
  var rng = random.new(2)
  board = Board(p, q)
  start = any_tile(edit rng, board, steps, bearing)
  expect board.steps_between(board.home(), start) == steps

  tiles = board.tiles_within(start, 5)
  expect Set.of(tiles).size == tiles.size
  expect tiles.map(tile => board.steps_between(start, tile))
    == List.filled_by(6, ring => List.filled(sizes[ring], ring)).flat_map(ring => ring)
  for ring in 0..5 {
    expect board.tiles_within(start, ring).size == sizes[..ring + 1].sum()
  }
}

test "the tiles within some steps are those that a plain search finds, on every board" {
  set_time_limit(120s)
  var rng = random.new(3)
  (steps, bearing) = each<(Int, Bearing)>((0, :random), (2, :random), (63, :left), (63, :random))
  for (p, q) in all_shapes() {
    board = Board(p, q)
    start = any_tile(edit rng, board, steps, bearing)
    expected = search_from(board, start, 500)
    tiles = board.tiles_within(start, expected.values().max() else 0)
    expect tiles.size == expected.size and Set.of(tiles) == Set.of(expected.keys())
    expect tiles.filter_map(tile => expected.get(tile)).is_sorted()
  }
}

test "what listing the tiles within some steps refuses" {
  set_time_limit(120s)
  board = Board(12, 12)
  expect board.tiles_within(board.home(), -1) fails :negative_steps
  expect board.tiles_within(board.home(), each(7, Int.max_value())) fails :too_many_tiles
  expect board.tiles_within(Board(12, 11).home(), 0) fails :other_board
}

// No board comes nearer to the limit than these two, which would list 992,265 and 1,022,053.
test "just under a million tiles are listed, and just over are refused" {
  set_time_limit(120s)
  expect Board(8, 6).tiles_within(Board(8, 6).home(), 7).size == 992_265
  expect Board(4, 11).tiles_within(Board(4, 11).home(), 12) fails :too_many_tiles
}
