// Walks a long way over a board of right-angled pentagons, and prints an SVG of what's around the
// walker, with a tree of the shortest routes to each tile.
import hyperbolic { Board, BoardView, Circle, Motion, PlacedTile, Point, Segment, svg_path }

const strides = 10_000

// Tiles that are farther away than this would be smaller than a pixel or two.
const horizon = 6.5

fn walk(board: Board) -> BoardView {
  var view = BoardView(board, board.home())
  stride = Motion.rotation(0.05).then(Motion.step(-0.4))
  for _ in 0..strides { view.move(stride) }
  view
}

// With four tiles at a corner, neighbors are always an odd and an even number of steps from home.
fn print_tile(board: Board, placed: PlacedTile) {
  corners = board.corners().map(corner => corner.moved(placed.motion))
  outline = List.filled_by(
    board.p,
    i => Segment { from: corners[i], to: corners[(i + 1) % board.p] }.to_disk(),
  )
  is_dark = board.steps_between(board.home(), placed.tile) % 2 == 1
  Console.print(
    "<path fill='{if is_dark { "#27496d" } else { "#f3ead8" }}' d='{svg_path(outline)}'/>"
  )
}

// Draws a dot on a tile, and the first step of its route to the walker.
fn print_route(view: BoardView, placed: PlacedTile) {
  center = Point.center().moved(placed.motion)
  dot = Circle(center, 0.07).to_disk()
  if view.board.route(placed.tile, view.tile).first() is some(side) {
    next = Point.center().moved(view.board.cross(placed.tile, side).motion).moved(placed.motion)
    route = svg_path([Segment { from: center, to: next }.to_disk()])
    Console.print(
      "<path fill='none' stroke='#e2583e' stroke-width='{dot.radius * 0.6}' d='{route}'/>"
    )
  }

  Console.print("<circle fill='#e2583e' cx='{dot.center.x}' cy='{dot.center.y}' r='{dot.radius}'/>")
}

fn main() {
  board = Board(5, 4)
  view = walk(board)
  tiles = view.tiles_within(horizon)

  Console.print(
    "<svg xmlns='http://www.w3.org/2000/svg' width='900' height='900' viewBox='-1 -1 2 2'>"
  )
  Console.print("<g transform='scale(1 -1)'><circle r='1' fill='#8d99a3'/>")
  for placed in tiles { print_tile(board, placed) }
  for placed in tiles { print_route(view, placed) }
  Console.print("</g></svg>")
}
