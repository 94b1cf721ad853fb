import hyperbolic { Board }
import random
import ./walks { any_board, any_tile, follow }

// Games save these, so they must never change.
test "names stay the same from one release to the next" {
  (p, q, sides, name) = each<(Int, Int, List<Int>, Str)>(
    (7, 3, [], "7,3:"),
    (7, 3, [0, 4, 3], "7,3:043"),
    (7, 3, [0, 5], "7,3:12"),
    (7, 3, [0, 1], "7,3:6"),
    (5, 4, [0, 4], "5,4:11"),
    (4, 5, [3, 3, 3], "4,5:01"),
    (3, 7, [2, 2, 2, 2], "3,7:011"),
    (12, 12, [11, 10], "12,12:ba"),
  )
  board = Board(p, q)
  tile = follow(board, board.home(), sides)
  expect tile.name() == name and "{tile}" == name and board.tile_named(name) == tile
}

test "a new board reads a name back as the same tile" (seed: u32) {
  var rng = random.new(seed)
  board = any_board(edit rng)
  (p, q) = (board.p, board.q)
  start = any_tile(edit rng, board, rng.below(200))
  tile = follow(board, start, List.filled_by(30, _ => rng.below(p)))
  expect Board(p, q).tile_named(tile.name()) == tile
}

test "text that names no tile of the board is refused" {
  name =
    each("", "7,3", "043", "3,7:0", "7,4:", "07,3:", " 7,3:", "7,3:0 ", "7,3:7", "7,3:-1", "7,3:é")
  expect Board(7, 3).tile_named(name) fails :no_such_tile
  expect Board(12, 12).tile_named(each("12,12:A", "12,12:c")) fails :no_such_tile
}

test "of all the ways from home to a tile, just one is a name" {
  (p, q) = each((3, 7), (3, 8), (4, 5), (5, 4), (7, 3))
  board = Board(p, q)
  var ways: List<List<Int>> = [[]]
  for _ in 0..(if p == 3 { 8 } else { 4 }) {
    ways = ways.flat_map(way => List.filled_by(p, side => way + [side]))
    for way in ways {
      (text, tile) =
        ("{p},{q}:" + way.map(side => "{side}").join(""), follow(board, board.home(), way))
      expect (board.tile_named(text) succeeds) == (tile.name() == text)
      expect board.tile_named(tile.name()) == tile
    }
  }
}
