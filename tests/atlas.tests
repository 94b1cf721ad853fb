// An exact reference for which tile a walk reaches, however long it is.
//
// A board's symmetries are made of a turn about a tile's center and a half turn about the middle of
// a side. These are their textbook 2 by 2 matrices, but modulo a prime, so nothing is rounded. Two
// walks to the same tile must give the same matrix, and others do so about once in 1e18.

import hyperbolic { Board, Crossing, Tile }

const prime = 2_147_412_961

// This has an order of 55,440, which 2 p and 2 q always divide.
const root_of_unity = 869_204_552
const root_order = 55_440

type Matrix { a: Int, b: Int, c: Int, d: Int }

fn power(base: Int, exponent: Int) -> Int {
  if exponent == 0 { return 1 }
  half = power(base * base % prime, exponent / 2)
  if exponent % 2 == 1 { half * base % prime } else { half }
}

// Returns what stands for e^(i pi k / n).
fn phase(k: Int, n: Int) -> Int {
  power(root_of_unity, (k * root_order / (2 * n)).floor_mod(root_order))
}

fn Matrix.times(self, other: Matrix) -> Matrix {
  Matrix {
    a: (@a * other.a + @b * other.c) % prime,
    b: (@a * other.b + @b * other.d) % prime,
    c: (@c * other.a + @d * other.c) % prime,
    d: (@c * other.b + @d * other.d) % prime,
  }
}

// A matrix and its negative are the same motion.
fn Matrix.is_same_motion(self, other: Matrix) -> Bool {
  self == other or self == other.times(Matrix { a: prime - 1, b: 0, c: 0, d: prime - 1 })
}

// Returns numbers that are the same however the tile's sides are numbered.
fn Matrix.center(self) -> (Int, Int, Int) { (@a * @d % prime, @a * @b % prime, @c * @d % prime) }

// Records where each tile that it visits really is, and checks that against each later visit.
pub type Atlas {
  board: Board,
  turns: List<Matrix>,
  half_turn: Matrix,
  frames: Map<Tile, Matrix>,
  tiles: Map<(Int, Int, Int), Tile>,
}

pub fn Atlas.new(board: Board) -> Atlas {
  (p, q) = (board.p, board.q)
  turns = List.filled_by(p, k => Matrix { a: phase(k, p), b: 0, c: 0, d: phase(-k, p) })

  // This makes a turn and a half turn into a turn about a corner, whose trace is 2 cos(pi / q).
  x = (phase(1, q) + phase(-1, q)) * power((phase(1, p) - phase(-1, p)).floor_mod(prime), prime - 2)
    % prime
  half_turn = Matrix { a: x, b: 1, c: (-1 - x * x).floor_mod(prime), d: prime - x }
  Atlas {
    board,
    turns,
    half_turn,
    frames: Map.of_pairs([(board.home(), turns[0])]),
    tiles: Map.of_pairs([(turns[0].center(), board.home())]),
  }
}

// Crosses a side of a tile that it has visited.
pub fn Atlas.cross(edit self, tile: Tile, side: Int) -> Crossing {
  crossing = @board.cross(tile, side)
  before = @frames.get(tile) else panic("the tile hasn't been visited")
  back = (@board.p - crossing.entered_by) % @board.p
  frame = before.times(@turns[side]).times(@half_turn).times(@turns[back])

  // A tile is always the same place, with the same numbering, and a place is always the same tile.
  expect @frames.get_or_insert(crossing.tile, frame).is_same_motion(frame)
  expect @tiles.get_or_insert(frame.center(), crossing.tile) == crossing.tile
  crossing
}
