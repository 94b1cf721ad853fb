# Reviews

## 2027-01-09, at 378e3a2
**No bug was found.** Here (r, a) is `Point.polar(r, a)`.

### What was tried
All of it ran through a separate program that imports the package.
- **Figures.** About 17,000 random ones were compared with 120-digit arithmetic: distances, angles, areas, lines, classes, crossings, circles, motions and strokes. They favored the limit, the axes, close points, and points in line with the center or vertical in the half-plane. So did about 50,000 more pairs of circles built from a known crossing, and 48,000 pairs of points under combined motions, whose distance changed by at most 5e-8. The only large errors were in questions that are sensitive in themselves.
- **Odd numbers.** 400,000 calls with NaN, infinities, zeros, and huge and tiny numbers gave no panic, and no NaN or infinite answer.
- **Boards.** On all 92, steps and the tiles within some steps matched a plain search. In 3,000 views that were moved, dragged, mirrored or put on a side or a corner, routes, clicks, points on the screen and directions matched 400-digit matrices.
- **Time.** About 12,000 repeating names of 10,000 digits, on all boards, showed no slow route or listing (7 ms at worst, on a busy machine). A million steps from home, the largest listings took under half a second.
- README.md's three whole programs and the demo run, and print what it says.

### Known gaps, for the owner to decide
README.md or NOTES.md allows each of these, and none gives a warning.
1. **An SVG path can draw a stroke in the wrong place, if you zoom in near the rim.** In the half-plane, take the segments from (0, 1e-7) to (0, 2e-7), and from (5e-7, 1e-7) to (5e-7, 2e-7). The second starts 2.7 from where the first ends, but that's within 1e-6 in the picture, so `svg_path` joins them: `M0 1e-7L0 2e-7L5e-7 2e-7`. The second is drawn level, and not upright. It only shows at a zoom of about a million. Should strokes be joined only if their ends are the same point of the plane?
2. **Undoing a walk by its opposite moves ends on another tile.** On {5, 4}, move a view of home by `step(-1, 0.3)` 40 times, and then by `step(1, 0.3)` 40 times. It stands on `5,4:112313131`, which is 9 steps from home. With 30 each way, it's 0.003 off. Rounding makes this unavoidable, but README.md only warns of it for a plain `View`, and a game's undo could well be written this way. Should "Game boards" say to keep a copy of the view instead?
3. **Large circles with close, far centers meet at a point that's well off.** Give the circles around (18, 0) and (18, 3e-8), whose centers are 0.95 apart, the radii that reach (14, 2). The point that's returned is 0.018 from that one. With centers 1e-4 apart, one was 13 away. It's on both circles and within README.md's bound, since they cross so shallowly, but a caller can't tell that from the answer.

The gaps that the owner has already accepted (shallow crossings that are classed as meeting at infinity, very wide semicircles, and long motions that nearly cancel) behave as README.md says.

## 2027-01-09, at 96a3d13
**One bug was found.** It only affects lines that are made from far points.

### The bug
**After one move, far points on a line through the center give an arc.**

```stet
walk = Motion.step(-3.0, 0.7)  // Straight toward both points.
(a, b) = (Point.polar(19.0, 0.7).moved(walk), Point.polar(20.0, 0.7).moved(walk))
Line.through(a, b).to_disk()
```

- **The right answer** is the straight stroke from (-0.7648, -0.6442) to (0.7648, 0.6442), which the points give before the move. SPEC.md says that lines through the center draw as straight. NOTES.md says that a line goes exactly through the center "if an operation or two's rounding in those points could be all that makes it miss", and only allows an arc after about ten moves. README.md lists such points among the cases that don't suffer from rounding. Here there's one move, and both points end up within their own `tolerance()` of the diameter: `a` is (16, 0.7), and `b` is 1.5e-8 from (17, 0.7), with 4.8e-8 allowed.
- **It gives** an arc of radius 18.9 from (-0.8284, -0.5601), which misses the center by 0.053. Nothing is refused. `Line.toward(b, IdealPoint.at(0.7))` is worse, with a radius of 2.8.
- **How often.** Of the 62 angles 0.1, 0.2 and so on, 22 give an arc with that step, and 39 with a step of 5. A step of 2 at the angle 5.5 misses by 0.39. Points at 14 and 15 give an arc at 21 angles, but miss by under 1e-5. None did at 13 and 14, or with a step of 1.
- **Vertical lines do it too,** though NOTES.md promises them "on the same terms". Take the half-plane's points with x = 3 and y = 1e-6 and 2e-6, and move both by the translation from the first to x = 3, y = 1e-5. They're still within their tolerance of x = 3, but their line draws as a semicircle from 3 to -41,822.

### What else was tried
All of it ran through separate programs that got the package by `stet add`, and nothing else was wrong.
- **Against 90-digit arithmetic,** about 10,000 to 50,000 cases each: a plain `View`'s looking, dragging and recentering out to the limit, lines and ideal points under motions up to 40 long, combined motions, tiny and far polygons, the bound on a line's ends where it's nearly vertical or nearly a diameter, and points of tiles up to 39 away. The largest errors were on {12, 12}: 5.5e-6 for a point 18 outside its tile, and 1.1e-13 for a direction. README.md allows both.
- **Other targets.** 900,000 calls gave identical answers in native, JavaScript and WebAssembly builds. 10,000 steps from home, JavaScript listed 451 tiles in 36 ms.
- **Sharing.** 64 tasks that walked copies of one far view agreed with doing them in turn. Far tiles that were listed, and then read back by name, were the same keys in a `Set`.

### A known gap, for the owner to decide
**When tiles are exactly a listing's radius away, rounding decides which are listed.**
- From a new view of home, give `tiles_within` the `displacement()` of the crossing of side 0. On {7, 3} it lists six of the seven neighbors, and on {5, 4} none. 41 of the 92 boards leave some out.
- On {5, 4}, look at corner 2, and give it that corner's distance from the center, 0.8424820814620079. The list is empty, without even the tile that the view stands on. Yet a larger radius lists `5,4:21` at 0.8424820814620075, which is within the first.

Adding 1e-6 to the radius avoids both. Should a listing allow for rounding, as `Circle.contains` does, or should README.md say to add a margin?
