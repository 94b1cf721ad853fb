# Reviews

## 2027-01-09, at 378e3a2
**No bug was found.** Here (r, a) is `Point.polar(r, a)`.

### What was tried
All of it ran through a separate program that imports the package.
- **Figures.** About 17,000 random ones were compared with 120-digit arithmetic: distances, angles, areas, lines, classes, crossings, circles, motions and strokes. They favored the limit, the axes, close points, and points in line with the center or vertical in the half-plane. So did about 50,000 more pairs of circles built from a known crossing, and 48,000 pairs of points under combined motions, whose distance changed by at most 5e-8. The only large errors were in questions that are sensitive in themselves.
- **Odd numbers.** 400,000 calls with NaN, infinities, zeros, and huge and tiny numbers gave no panic, and no NaN or infinite answer.
- **Boards.** On all 92, steps and the tiles within some steps matched a plain search. In 3,000 views that were moved, dragged, mirrored or put on a side or a corner, routes, clicks, points on the screen and directions matched 400-digit matrices.
- **Time.** About 12,000 repeating names of 10,000 digits, on all boards, showed no slow route or listing (7 ms at worst, on a busy machine). A million steps from home, the largest listings took under half a second.
- README.md's three whole programs and the demo run, and print what it says.

### Known gaps, for the owner to decide
README.md or NOTES.md allows each of these, and none gives a warning.
1. **An SVG path can draw a stroke in the wrong place, if you zoom in near the rim.** In the half-plane, take the segments from (0, 1e-7) to (0, 2e-7), and from (5e-7, 1e-7) to (5e-7, 2e-7). The second starts 2.7 from where the first ends, but that's within 1e-6 in the picture, so `svg_path` joins them: `M0 1e-7L0 2e-7L5e-7 2e-7`. The second is drawn level, and not upright. It only shows at a zoom of about a million. Should strokes be joined only if their ends are the same point of the plane?
2. **Undoing a walk by its opposite moves ends on another tile.** On {5, 4}, move a view of home by `step(-1, 0.3)` 40 times, and then by `step(1, 0.3)` 40 times. It stands on `5,4:112313131`, which is 9 steps from home. With 30 each way, it's 0.003 off. Rounding makes this unavoidable, but README.md only warns of it for a plain `View`, and a game's undo could well be written this way. Should "Game boards" say to keep a copy of the view instead?
3. **Large circles with close, far centers meet at a point that's well off.** Give the circles around (18, 0) and (18, 3e-8), whose centers are 0.95 apart, the radii that reach (14, 2). The point that's returned is 0.018 from that one. With centers 1e-4 apart, one was 13 away. It's on both circles and within README.md's bound, since they cross so shallowly, but a caller can't tell that from the answer.

The gaps that the owner has already accepted (shallow crossings that are classed as meeting at infinity, very wide semicircles, and long motions that nearly cancel) behave as README.md says.
