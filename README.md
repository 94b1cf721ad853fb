# hyperbolic

This package does geometry in the hyperbolic plane, where room grows exponentially with distance. It's for programs such as viewers of large trees, and games on unusual boards. You build a figure from points, lines and circles, measure it and move it, and get back ordinary arcs to draw. It computes on the hyperboloid, and converts to and from the Poincaré disk, the Klein disk and the half-plane.

Add it to a Stet program with `stet add PATH/TO/THIS/FOLDER geometry/hyperbolic`.

Read "Limits on accuracy" if your figures reach more than 6 from the center. The sections after it say what's proved and what's only tested.

## Build a figure, move it and draw it
This program prints a whole SVG of a gray triangle, and a red copy that's been moved. Save it as triangle.stet, and run `stet run triangle.stet > triangle.svg`.

```stet
import geometry/hyperbolic { Motion, Point, Segment, svg_path }

fn outline(corners: [Point]) -> Text {
  count = corners.size
  sides = List.filled_by(count, i => Segment { from: corners[i], to: corners[(i + 1) % count] })
  svg_path(sides.map(side => side.to_disk()))
}

fn main() {
  triangle = [Point.center(), Point.from_disk(0.5, 0.0), Point.from_disk(0.0, 0.5)]
  slide = Motion.step(1.5, 2.5)  // This goes 1.5 at an angle of 2.5, which is up and to the left.
  moved = triangle.map(corner => corner.moved(slide))

  Console.print("<svg xmlns='http://www.w3.org/2000/svg' viewBox='-1 -1 2 2'>")
  Console.print("<g transform='scale(1 -1)'>")
  Console.print("<circle r='1' fill='lavender'/>")
  Console.print("<path fill='gray' d='{outline(triangle)}'/>")
  Console.print("<path fill='red' d='{outline(moved)}'/>")
  Console.print("</g></svg>")
}
```

1. **Build the figure from points.** The curvature is -1, angles are in radians, and y points up. A point can be up to 20 from the center, which is called being in range.
2. **Move it by a `Motion`,** which changes no distance. Points, ideal points, lines and circles all have `moved(motion)`.
3. **Draw it.** Lines, circles and segments have `to_disk()`, for the Poincaré disk of radius 1. They also have `to_half_plane()`, where the center is at (0, 1) and the top of the disk is at infinity. `svg_path` writes any list of strokes as one path, and joins those that follow on, so that an outline can be filled.

**You have to flip the picture,** as the example does with `scale(1 -1)`. SVG's y points down, so it would otherwise be upside down.

A call whose answer would be out of range, or that has none, fails with a `Refusal`, such as `too_near_rim`.

## Measuring, and what else you can ask
```stet
import geometry/hyperbolic { Line, Point, polygon_area }

fn main() {
  (a, b, c) = (Point.from_disk(0.5, 0.0), Point.from_disk(0.0, 0.5), Point.center())
  Console.print(a.distance_to(b).to_fixed(4))         // 1.6807
  Console.print(polygon_area([a, b, c]).to_fixed(4))  // 0.4900

  (side, median) = (Line.through(a, b), Line.through(c, a.midpoint(b)))
  Console.print("{side.relation_to(median)}")  // crossing
}
```

`relation_to` gives the class of two lines, which is `equal`, `crossing`, `meeting_at_infinity` or `diverging`. `polygon_area` and `signed_polygon_area` take a list of vertices. Compare points with `coincides_with`, since `==` is exact.

| Type | Make one with | Ask it for |
|-|-|-|
| `Point` | `center`, `polar`, `from_disk`, `from_klein`, `from_half_plane`, `from_hyperboloid` | `to_disk` and the like, `distance_to`, `midpoint`, `toward`, `angle_between`, `signed_angle`, `coincides_with` |
| `IdealPoint`, on the rim | `at`, `from_half_plane` | `angle`, `to_disk`, `to_half_plane` |
| `Line` | `through`, `toward`, `between`, `bisector`, `perpendicular_through` | `relation_to`, `intersection`, `crossing_angle`, `shared_end`, `distance_to_line`, `distance_to`, `signed_distance_to`, `nearest_point` |
| `Circle` | `Circle(center, radius)` | `area`, `circumference`, `contains`, `point_at`, `intersections_with_line`, `intersections_with_circle` |
| `Motion` | `identity`, `step`, `translation`, `rotation`, `reflection`, `mirror`, `placement` | `then`, `inverse`, `displacement`, `is_mirrored` |
| `View` | `new` | `move`, `drag`, `look_at`, `recenter`, `recenter_on`, `recenter_scene`, `motion`, `focus` |
| `Board` | `Board(p, q)` | `corners`, `cross`, `steps_between`, `route`, `tiles_within` |
| `Tile` | a board's `home`, `tile_named` or `cross` | `name` |
| `BoardView` | `BoardView(board, tile)` | `move`, `drag`, `look_at`, `tile`, `motion()`, `focus()`, `tiles_within`, `tile_under`, `point_on_screen`, `direction_to` |

### Where circles meet
`intersections_with_line` and `intersections_with_circle` return a `Meeting` for each place where the shapes meet, so there are none, one or two. Each is either `:point(point)` or `:too_near_rim`. A line's are in the order that it reaches them, and a circle's start with the one on the right of the way to the other's center. Shapes that touch to within rounding give one, in range or not, and a circle with itself is refused as `same_circle`.

```stet
axis = Line.through(Point.center(), Point.polar(1.0, 0.0))
for meeting in Circle(Point.polar(15.0, 0.0), 10.0).intersections_with_line(axis) {
  Console.print(match meeting {
    :point(point) => point.distance_to(Point.center()).to_fixed(4)  // First 5.0000,
    :too_near_rim => "too near the rim"                             // and then this.
  })
}
```

## Traveling far
A `View` says where a scene appears on the screen. The scene's coordinates are relative to an anchor, such as one node of a tree, and a move is refused if it would take that more than 20 from the screen's center. To go farther, store each node relative to its neighbor, as a `Motion`, and let the view change which one it's anchored to:

```stet
view.move(Motion.step(-0.4))  // Walk to the right.
while view.recenter(placements_around(anchor)) is some(index) {
  anchor = neighbors_of(anchor)[index]
}
// Now view.motion takes the anchor's coordinates to the screen.
```

The picture around the anchor then stays accurate however far you go. On a game board, a `BoardView` does this for you, and can go any distance.

## Game boards
`Board(p, q)` is tiled by regular p-sided tiles, q at each corner. Both are from 3 to 12, and (p − 2)(q − 2) is over 4. A `Tile` holds no coordinates, so it's exact however far it is from home. Compare tiles with `==`, use them as keys, and save them by `name()`.

```stet
import geometry/hyperbolic { Board, BoardView, Motion, Point, Tile }

fn main() {
  board = Board(5, 4)
  var pieces = Map<Tile, Text>()
  pieces[board.cross(board.home(), 0).tile] = "rook"

  var view = BoardView(board, board.home())
  view.move(Motion.step(-1.0))  // Walk to the right.

  // Find the piece under a click, given where that is in the unit disk.
  spot = view.tile_under(Point.from_disk(0.1, 0.05))
  Console.print(pieces.get(spot.tile) else "nothing")  // rook
  Console.print(spot.tile.name())                      // 5,4:0

  for placed in view.tiles_within(1.0) {
    corners = board.corners().map(corner => corner.moved(placed.motion).to_disk())
    Console.print("draw {placed.tile}, with {corners.size} corners")
  }
}
```

- **Coordinates.** In its own coordinates every tile looks like home, which is centered on the center, with the middle of side 0 on the positive x axis. Sides go counterclockwise, and side `i` runs from `corners()[i]` to the next corner. On every tile but home, side 0 leads a step nearer to home.
- **Crossing.** `board.cross(tile, side)` gives the neighbor as `tile`, its side that you enter as `entered_by`, and the `motion` from its coordinates to those of the tile that you left.
- **Names.** A name is p and q, and then a hex digit for each side on one fixed way from home, as in `7,3:043`. Home's is `7,3:`. `board.tile_named(text)` accepts only what `name()` gives, and a board refuses the names and tiles of one with another p or q.
- **Steps.** `steps_between(a, b)` is the fewest crossings, and `route(a, b)` is that many sides to cross in turn. `board.tiles_within(tile, n)` lists the tiles within `n` steps, fewest first, and is refused if `n` is negative or there'd be over a million.
- **Views.** A `BoardView` always stands on the `tile` under the screen's center. `look_at` takes a point in that tile's coordinates, and a move is refused if it would take that tile more than 20 from the screen's center, which one of 16 or less never does. `view.tiles_within(radius)` takes a radius from 0 to 10, and lists the tiles whose centers are that near, nearest first. It has every tile that's exactly at the radius, so you needn't add a margin. It may have one that's up to 1e-6 beyond, and never one that's farther. `tile_under` takes any point of the screen.

A tile that's `n` steps from home has a name of `n` digits, and comparing it, looking it up or finding a route takes time in proportion to that. A crossing usually doesn't, and tiles that are near each other share most of their memory. 10,000 steps from home, listing 400 tiles takes a few milliseconds.

demo/main.stet walks 10,000 strides over a board of pentagons, and prints an SVG of where it ends up. Build it with `stet build demo/main.stet -o tmp/demo`, and run `tmp/demo > tmp/board.svg`.

### Drawing a piece, and pointing at it
A `BoardView` can find any tile of its board, without listing any. Both answers follow the picture as it is now, and a tile with another p or q is refused as `other_board`.

```stet
import geometry/hyperbolic { Board, BoardView, Circle, Motion, Point, Segment, Tile, svg_path }

fn draw_piece(view: BoardView, tile: Tile) {
  center = view.point_on_screen(tile, Point.center()) catch :too_near_rim { return }
  dot = Circle(center, 0.3).to_disk()
  Console.print("<circle cx='{dot.center.x}' cy='{dot.center.y}' r='{dot.radius}'/>")
}

fn draw_arrow(view: BoardView, tile: Tile) {
  angle = view.direction_to(tile) catch :same_point { return }  // We're already there.
  tip = Point.polar(0.8, angle)
  tails = [Point.center(), Point.polar(0.6, angle - 0.2), Point.polar(0.6, angle + 0.2)]
  strokes = tails.map(tail => Segment { from: tail, to: tip }.to_disk())
  Console.print("<path fill='none' stroke='red' stroke-width='0.01' d='{svg_path(strokes)}'/>")
}

fn main() {
  board = Board(5, 4)
  rook = board.tile_named("5,4:1")
  var view = BoardView(board, board.home())
  view.move(Motion.step(3.0, 2.0))
  draw_piece(view, rook)
  draw_arrow(view, rook)

  view.move(Motion.step(-1.0, view.direction_to(rook)))  // Walk toward it.
}
```

- **`point_on_screen(tile, point)`** takes a point in the tile's coordinates, which needn't be inside it, and gives the point of the screen where that is. It's refused as `too_near_rim` if that's more than 20 from the screen's center, wherever the tile is.
- **`direction_to(tile)`** is the angle of the straight way from the screen's center to the tile's, from -pi to pi, counterclockwise from the positive x axis. The tile can be any distance away. It's refused as `same_point` if the two centers coincide.

Each call finds a route, so it takes up to about a millisecond if either the view or the tile is 10,000 steps from home.

### Undoing a walk
To undo a walk of any length exactly, keep a copy of the view. A `BoardView` is a value, so later moves don't change the copy:

```stet
import geometry/hyperbolic { Board, BoardView, Motion, Point }

fn main() {
  board = Board(5, 4)
  var view = BoardView(board, board.home()), history = List<BoardView>()
  for _ in 0..40 {
    history.push(view)
    view.move(Motion.step(-1.0, 0.3))
  }

  while history.pop() is some(earlier) { view = earlier }  // Each pass undoes one move.
  Console.print("{view.tile} {view.focus() == Point.center()}")  // 5,4: true
}
```

With a plain `View`, keep a copy of the view and its anchor, or go back by `look_at` on each anchor. "Long walks", below, says why the opposite moves won't do.

## Limits on accuracy
A call that only magnifies rounding usually isn't refused, so **expect no warning when an answer loses accuracy.**

### Points
One operation's rounding moves a point by at most `point.tolerance()`, which is 1e-12 near the center, 5e-11 at a distance of 10, and 1e-6 at the limit of 20. The constant `tolerance` is that last number. The error goes by the farthest point that's involved, so a point that you bring in from far away keeps the error that it had there. A question that's sensitive in itself magnifies that, as when lines cross at a shallow angle, or a line is extended far beyond two close points.

Klein coordinates hold fewer digits. A point that's `r` from the center comes back from them to within `1e-12 + 1e-15 · cosh(r)²`, which is about 1e-7 at their limit of 10.

`coincides_with` only allows for the two points' own tolerance. So if one has been more than 8 from the center and back, or has come from Klein coordinates beyond 4.5, compare their distance with `tolerance` instead.

### Combined motions
**Only trust a combined motion for points that would stay in range all along the way,** if you did its parts in turn. For any other point it still preserves distance, but it can put the point in the wrong place. `step(1, 0.7)`, then `step(38, 0.3)`, then the inverse of that, leaves the center 0.45 from where it should be, though moving it by each in turn is refused.

If you combine `n` motions, in any grouping, and a point would be at most `r` from the center before and after each of them, it lands within

    n · (1e-12 + 1e-15 · cosh(r))

of the right place. Once that's over 1, don't trust the place at all. `r` is at most the point's own distance from the center, plus the largest `displacement()` of the first motion, the first two combined, and so on.

| `r` | 15 | 20 | 25 | 30 | 35 |
|-|-|-|-|-|-|
| The error for each motion | 1.7e-9 | 2.5e-7 | 3.7e-5 | 0.0054 | 0.8 |

A motion can be longer than it looks. A turn about a point that's 18 away can carry the center out to 36, so turning there and back can move it by over 0.2.

**So don't keep each node's placement from the root of a deep tree,** though one is accepted out to 40. To draw a node that's 30 deep, you'd combine its placement with a view that undoes most of it, and `r` would be 30 even for a node in the middle of the screen. Instead:
- Anchor a `View` at the node that's nearest to the focus, as in "Traveling far".
- To place one node relative to another, combine only the motions on the path between them.
- If you can't tell whether a point stays in range, move it by each motion in turn, which is refused if it doesn't.

### A line's ends
A line is always within the tolerance of the two points that it was made from, and of the way between them. Beyond them their rounding is magnified, and its class and its picture both go by its ends. For points that haven't been moved, and are `r` and `s` from the center and `d` apart, an end can be off in the disk by

    1e-15 + 4e-15 · w² · cosh(r) · cosh(s) / sinh(d)

where `w` is the distance between the ends, which is at most 2. Once that's over a hundredth of `w`, don't trust the end at all. The worst case is a line that heads straight out, made from two points on the same side of the center. If those are a unit apart, and haven't been moved:

| Both points are within | What to trust |
|-|-|
| 6 of the center | Its class, and its picture |
| 9 | Its picture in the disk, to 1e-6. A line that should be equal to it, or share an end, may be given another class |
| 20 | Only the part near the points |

Bisectors and perpendiculars of far points have uncertain far ends too. To avoid all this, recenter before you make the points, use points that are farther apart, or keep the line's ends and use `Line.between`.

Two ends count as one if they're within `1e-9 · w + 1e-14`, going by the narrower line. So lines that cross at less than about 1e-4 radians (3e-3 at the limit), or pass that close, may be classed as meeting at infinity, or as equal, and then have no `intersection`. That happens to two lines that start a unit apart at the center, and cross 11 away. A motion can change such a pair's class, so move the lines so that the crossing is near the center, or make them there.

In the half-plane, a semicircle that's over a billion wide may draw as a vertical line at its nearer foot, since its other end can't be told from the top of the disk. The picture is then off sideways by up to `2e-9 · y²` at a height `y`, which is a fifth of the height at 1e8. The line through (0, 1) and (9e6, 1e8) draws as x = 0. If you draw that high, draw a `Segment` between two of the line's points, or recenter first.

A motion magnifies an end's error too, by up to `e^displacement`, and one motion after another can compound that. So move the original line by a combined motion, and don't keep moving the result. Ends that are identical stay identical.

### Straight lines, and points that have been moved
A line is made straight, or vertical, by its points as they are now, wherever they've been. Here `r` is a point's distance from the center.

| This line | Is made | If |
|-|-|-|
| `through` or `toward` | exactly through the center | the two points' directions from the center are the same or opposite, to within 1e-15 radians |
| `perpendicular_through` | exactly through the center | the point's direction is within 1e-15 radians of the perpendicular from the center |
| `bisector` | exactly through the center | the two points' `r` differ by at most `1e-15 · sinh(r)` |
| `through` or `toward`, otherwise | vertical in the half-plane | the higher point is within a distance of `1e-15 · cosh(r)` of the vertical through the lower one |

Measuring those margins rounds too, which can decide a close case. They're wide enough for points that `polar` makes with the same angle, and that `from_half_plane` makes with the same x, though far out those may be in line with the center too. Any line also draws as straight if it passes within 1e-6 of the center, and as vertical if an end counts as one with the top of the disk.

**One move of its points can be enough to bend a line.** Move `polar(19, 0.7)` and `polar(20, 0.7)` by `step(-3, 0.7)`, and their line is an arc that misses the center by 0.053. Points with the same x can likewise give a semicircle, and bisectors and perpendiculars can bend too. Moved points keep the rounding that they had farther out, so they can't be told from ones whose line really misses.

Take any place on the line that the moved points should be on, such as the center, or a place straight above them in the half-plane. If it's `u` from the first and `v` from the second, and they're `d` apart, their line misses it by at most

    asinh((a · sinh(v) + b · sinh(u)) / sinh(d))

where `a` is the first point's `tolerance()` before or after the move, whichever is more, and `b` is the second's. After several moves, add those up. For `Line.toward` an ideal point that hasn't been moved, it's `asinh(a · e^u)`. A motion that's made from far points, or combined, adds its own error. For two points in line with the center, and one step of 3 toward it:

| The points were at | 9 and 10 | 12 and 13 | 14 and 15 | 17 and 18 | 19 and 20 |
|-|-|-|-|-|-|
| The center is missed by at most | 1.6e-8 | 6.2e-6 | 3.4e-4 | 0.14 | 2.7 |

There are three ways around this:
- **Make the line first, and move the line itself.** A line through the center stays straight after a step of up to 19 along it. A vertical one can still become a wide semicircle, after a long motion or one that's made from far points.
- If you know that a line goes through the center, use `Line.through(Point.center(), point)`. If you know that it's vertical, use `Line.toward(point, IdealPoint.at(pi / 2.0))`. Both work wherever the point has been.
- To draw only the part between the points, use a `Segment`.

### Circles that barely cross
Where two circles cross in range, a point that's returned is on both to within its own tolerance. Large circles whose centers are close together cross at a very shallow angle, so the point can be off along them by that tolerance divided by the sine of the angle. A point is only reported as too near the rim if that much could take it over the limit.

Two circles touch if they're within their centers' tolerance of doing so. Large ones can stay that close for a long way, and cross at places that can be told apart. Their one entry is then the crossing that's nearer to the center, if that's in range.

### Clicks, pieces and arrows
A `BoardView`'s accuracy doesn't depend on how far it is from home. Listed tiles meet to within 1e-8. The point that `tile_under` gives is good to about twice the tolerance of a point that's as far out as the click is from the screen's center or from the center of the view's tile, whichever is more. For the largest tiles, that can be over 1e-6 for a click beyond 16.

A click where a point inside a tile appears finds that tile and that point, as accurately as any other click. If a point is far outside its tile, `point_on_screen` can be off by a few times that point's own tolerance or such a click's, whichever is more. A direction is good to about 1e-13, divided by the distance if that's under 1.

### Long walks
Each move rounds, and paths that differ by a rounding error separate exponentially. So on a long walk toward a tile, ask for its direction again as you go.

**Don't undo a long walk by its opposite moves,** with either kind of view. Every unit that you walk back multiplies the rounding by up to e, and you lose your place. On {5, 4}, 40 unit steps out and back can end nine tiles from the start. On a board it's safe for a walk that's up to about 15 long in all, in up to a thousand moves, which comes back to within 1e-6. One of 30 can be off by 0.1 or so.

### Joining strokes in an SVG path
`svg_path` joins a stroke to the one before if the gap between them in the picture is within two limits. One is 1e-6, which is multiplied by y where the stroke starts above y = 1 in the half-plane. The other is a thousandth of the stroke's own length, taken straight from end to end. Otherwise the pen lifts. Identical ends are always joined, so to be sure that an outline with very short sides stays in one piece, use the same `Point` for both sides of each corner.

## What's proved
The proofs cover limits, refusals, and answers agreeing with each other. **That a distance, an angle, a position or a motion has the right value is only tested.** So where a rule below speaks of a distance, or of a moved point, it means the one that this package computes.

- **Points.** Every `Point` has finite coordinates and is within the limit. `from_disk` accepts all coordinates more than 4.2e-9 inside the rim, and none within 4e-9 of it. `to_disk` always lands inside the rim. Every `IdealPoint` is on the rim, to within 2e-15.
- **Motions.** A `Motion` can't drift away from being a motion, however many it was combined from. It's always a slide of at most a hair over 40, between two turns whose scale is 1 to within 2e-15, and perhaps a mirroring. Translations, rotations and reflections are never too long to make. That moving points keeps their distance within the tolerance is only tested.
- **Classes.** Two lines get exactly one class, which is the same whichever is given first, and whichever way each runs. A line is equal to itself, and lines with an identical end are equal or meet at infinity. Lines only meet at infinity if they have an end in common, to within 3e-9 in each of the disk's coordinates, and are only equal if they have both. Telling crossing from diverging is only tested, and so is recognizing an end that differs by rounding.
- **What follows from a class.** Lines have a crossing angle exactly when they're classed as crossing, and a shared end exactly when they're classed as meeting at infinity. `intersection` returns none exactly when they aren't classed as crossing. That it only refuses a crossing that's too near the rim is only tested.
- **Lines.** If two points give a line or a bisector, they give exactly the same one, reversed, in the other order.
- **Straight lines.** These draw as straight in the disk:
  - a line whose ends are opposite, to within 1e-7
  - a line through two points whose hyperboloid coordinates are exactly in line with the center, as when one is the center
  - a line from the center toward an ideal point
  - a segment to or from the center

  That other lines through the center are straight, and that the rest are arcs, is only tested.
- **Circles.** Asking where a circle meets a line is never refused. Asking where it meets a circle is only refused if their centers coincide and their radii are within 1e-6. An answer has at most two entries. It has at least one if the shapes touch or cross, going by their distances and radii, and two if they cross with more than 1e-6 to spare. The entries' order is only tested. So is that a point in range isn't reported as too near the rim, and that shapes which are apart give none.
- **Areas.** Fewer than three vertices have an area of 0.
- **Views.** A refused call leaves a `View` as it was. Its `focus` is always the center moved by the inverse of its `motion`. `move` is accepted exactly when the combined motion and the new focus are in range. `recenter` changes to the nearest neighbor if that's nearer than the anchor by more than 1e-6, and otherwise changes nothing.
- **Boards.** A board is accepted exactly when its p and q are as "Game boards" says. `cross`, `steps_between` and `route` refuse a tile from a board with another p or q, and `cross` refuses a side that doesn't exist. They refuse nothing else.
- **Tiles.** On every board, and at any distance from home, two round trips end on the tile where they began, with its sides numbered as before. One is crossing a side and crossing back. The other is going around a corner, in q crossings. It follows that every route to a place reaches the same tile, since routes differ only by such trips, but that last step is an argument and not a checked proof. That two places are never the same tile is only tested.
- **Names.** A tile's name reads back as an equal tile on any board with its p and q, so unequal tiles of a board have different names. No other text is accepted.
- **Steps.** A route has as many sides as `steps_between` says, and they all exist. A list of the tiles within some steps starts with the given one, and is never longer than its limit. That the steps are the fewest, that a route arrives, and which tiles are listed or when there are too many, are only tested.
- **Views of boards.** A refused call leaves a `BoardView` as it was, and `move` is accepted exactly when a `View` would accept it. After every call, the screen's center is on the view's tile, going by a check of the tile's sides. That check is only tested, and so is that the picture moves as you asked, and stays put when the view changes tile.
- **Tiles on the screen.** A view's listing is refused exactly when the radius is outside the range that "Game boards" gives. The tiles that it lists are nearest first, and no farther beyond the radius than that section allows. That it has every tile within the radius once, ties included, that they fit together, and what's under a click are only tested.
- **Finding a piece.** `point_on_screen` and `direction_to` are refused as `other_board` exactly when the tile has another p or q. Otherwise a point is only refused as `too_near_rim`, and a direction exactly when `point_on_screen` puts the tile's center at the screen's center, going by `coincides_with`. A point of the view's own tile appears just where `motion()` takes it. For other tiles, where a point appears and whether it's too near the rim are only tested, and so is that a far tile always has a direction.

## What's checked at run time
The package checks these as it runs, and a call would panic if one failed:
- A cosine and a sine make a unit vector, whenever an angle is given. The proofs about motions and ideal points rest on this, since the prover can't follow those functions.
- A nearer anchor is in range, on every call of `recenter`.
- A board's corners, the tiles that a `BoardView` passes or lists, and a point within a tile are in range.

## What's only tested
The values themselves are tested on random figures, most of which go out to the limit, or as near as their size allows. The references are a separate distance formula, the textbook matrices, and figures whose answers are known. The tests check that:
- Motions preserve distance, and conversions come back to the same point.
- Distances, angles, areas and intersections are right.
- Strokes follow their lines in the disk and the half-plane, and an SVG path draws each one where it is.
- Combined motions, and a line's ends and class, are as good as "Limits on accuracy" says.
- Lines are made straight within their margins, and miss by no more than the limit for moved points.
- A recentered view stays accurate.

Every board is tested at home and far from it. Which tile a walk reaches is compared with the board's symmetries as exact matrices modulo a prime, and steps with a plain search. test/largest.stet runs the largest listings, and times one, 10,000 steps from home. It also finds tiles from a million steps away. Where a point appears is compared with listings and clicks, and a direction is tested by walking that way until the tile is reached. How far a walk can be undone by its opposite moves is tested on random walks.
