// Walks a long way over a board of right-angled pentagons, and prints an SVG of what's around the
// walker, with a tree of the shortest routes to each tile.
import hyperbolic { Circle, Line, Motion, Point, Segment, View, svg_path }
import math { pi, tau }

const sides = 5
const strides = 10_000

// Tiles that are farther away than this would be smaller than a pixel or two.
const horizon = 6.5

// A tile's motion takes the model pentagon to where the tile is on the screen.
data Tile { motion: Motion, center: Point, reached_from: Point }

fn pentagon() -> List<Point> {
  radius = (1.0 / (pi / F64(sides)).tan()).acosh()
  List.filled_by(sides, i => Point.polar(radius, tau * F64(i) / F64(sides)))
}

fn edges_of(corners: [Point]) -> List<Segment> {
  List.filled_by(sides, i => Segment { from: corners[i], to: corners[(i + 1) % sides] })
}

// Without recentering, this would be refused after about 50 strides.
fn walk(neighbors: [Motion]) -> View {
  var view = View.new()
  stride = Motion.rotation(0.05).then(Motion.step(-0.4))
  for _ in 0..strides {
    view.move(stride)

    // Every tile has the same neighbors. A game would also note which side was crossed.
    while view.recenter(neighbors) is not none {}
  }

  view
}

// Spreads out from the walker's tile, a ring at a time.
fn visible_tiles(view: View, neighbors: [Motion]) -> List<Tile> {
  start = Point.center().moved(view.motion)
  var tiles: List<Tile> = [Tile { motion: view.motion, center: start, reached_from: start }]
  var next = 0
  while next < tiles.size {
    tile = tiles[next]
    next += 1
    for neighbor in neighbors {
      motion = neighbor.then(tile.motion)
      if motion.displacement() > horizon { continue }
      center = Point.center().moved(motion)
      if tiles.any(other => other.center.distance_to(center) < 0.5) { continue }
      tiles.push(Tile { motion, center, reached_from: tile.center })
    }
  }

  tiles
}

fn print_tile(tile: Tile, corners: [Point]) {
  outline = edges_of(corners.map(corner => corner.moved(tile.motion))).map(edge => edge.to_disk())
  color = if tile.motion.is_mirrored { "#27496d" } else { "#f3ead8" }
  Console.print("<path fill='{color}' d='{svg_path(outline)}'/>")
}

fn print_route(tile: Tile) {
  dot = Circle(tile.center, 0.07).to_disk()
  route = svg_path([Segment { from: tile.reached_from, to: tile.center }.to_disk()])
  Console.print(
    "<path fill='none' stroke='#e2583e' stroke-width='{dot.radius * 0.6}' d='{route}'/>"
  )
  Console.print("<circle fill='#e2583e' cx='{dot.center.x}' cy='{dot.center.y}' r='{dot.radius}'/>")
}

fn main() {
  corners = pentagon()
  neighbors = edges_of(corners).map(edge => Motion.reflection(Line.through(edge.from, edge.to)))
  tiles = visible_tiles(walk(neighbors), neighbors)

  Console.print(
    "<svg xmlns='http://www.w3.org/2000/svg' width='900' height='900' viewBox='-1 -1 2 2'>"
  )
  Console.print("<g transform='scale(1 -1)'><circle r='1' fill='#8d99a3'/>")
  for tile in tiles { print_tile(tile, corners) }
  for tile in tiles { print_route(tile) }
  Console.print("</g></svg>")
}
