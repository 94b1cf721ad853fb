# Notes

## Open questions about the spec
There are none.

## Rules that must always hold
1. Moving two points by the same motion doesn't change the distance between them by more than the tolerance, however many motions it was combined from.
2. Any two lines are exactly one of equal, crossing, meeting at infinity or diverging, and the answer is the same whichever I give first.
3. I'm never handed a point that's too near the rim to trust. It's refused, and a point that's comfortably inside is not.
4. A line through the center draws as a straight segment, and any other as an arc that follows the line.
5. A point that I convert to another model and back is the same point, to within the tolerance.
6. However far I travel, a view that I keep recentering shows what's around me as accurately as it did at the start.
7. Where a circle meets a line or another circle, I get every meeting point that's comfortably inside the limit, wherever the other one is.
8. A meeting point is never left out without my being told. One that's too near the rim has an entry that says so.
9. A tile has one name and one numbering of its sides, whichever route reaches it and however far it is from home. No two tiles share a name.
10. The tiles that a view lists fit together with no gap or overlap, and a click inside one finds that tile, as accurately far from home as at home.
11. A piece is drawn on its own tile. A click where a point inside a tile appears finds that tile and that point, as accurately as any other click.
12. An arrow points at its tile. If I walk that way, I head straight for the tile's center.
13. A view's listing has every tile whose center is within its radius, ties included, and none that's over 1e-6 beyond it.
14. An SVG path never moves a stroke's start by more than a thousandth of that stroke's length.

## Other rules
- A point is too near the rim if it's more than 20 from the center, and the spec's "tolerance" is 1e-6.
- Klein coordinates are accepted out to 10 from the center, though from about 5 on, a point that comes back from them may not pass `coincides_with`. Any point can be converted to them, even one that's too far out to come back.
- The half-plane has the center at (0, 1), and the top of the disk at infinity.
- Points that coincide give no line, bisector, placement or angle, and are refused as `same_point`.
- A line is made straight, or vertical, by its points as they are now, so one move of them can be enough to bend it. It goes exactly through the center if they're in line with that to within 1e-15 radians. So does a perpendicular, whose base line is taken as exact, and a bisector if its points are equally far out to within 1e-15 · sinh(r), where r is a point's distance from the center.
- Otherwise a line through two points, or toward an ideal point, is made vertical in the half-plane if the higher is within 1e-15 · cosh(r) of the vertical through the lower. Very near the rim, points can fit both, and then the center comes first.
- Two ends count as one if they're within a billionth of the smaller line's width in the disk, or too close for rounding to tell apart. So lines that cross at less than about 1e-4 radians (3e-3 at the limit), or pass that close, may be classed as meeting at infinity or as equal, and a motion can change such a pair's class.
- A line isn't refused when rounding decides its far end, though its class and its picture there can be wrong. Bisectors and perpendiculars aren't made vertical.
- A line draws as vertical in the half-plane if it shares an end with the top of the disk, by the margin for ends. So may a semicircle that's over a billion wide.
- A line is refused if none of it is within the limit. A circle needs only its center within it, and a radius from 0 to 40.
- A step or a combination of motions is refused if it moves the center more than 40, since no point would stay in range.
- Long motions that nearly cancel aren't refused. Their combination is only to be trusted for points that would stay in range all along the way, and README.md bounds the error for others.
- A motion longer than 20 is refused for a line or an ideal point if rounding would decide where that ends up.
- Shapes that touch to within rounding meet at one point, which is one entry even if it's too near the rim. Two circles can stay that close for a long way, and cross at places that can be told apart. Then the entry is the crossing that's nearer to the center.
- Asking where a circle meets itself is refused.
- A polygon with fewer than three vertices has an area of 0. If its sides cross, each region counts by how often the boundary winds around it.
- A line within 1e-6 of the center draws as straight, and so does any segment whose arc would turn by less than 2e-6 radians.
- A view refuses a move that would leave its anchor more than 20 from the screen's center. On a tie between anchors, it keeps the one that it has.
- A board has p-sided tiles, q at each corner. It's refused unless both are from 3 to 12, and (p − 2)(q − 2) is over 4.
- On every tile but home, side 0 leads one step nearer to home.
- A tile's name is the same in every run, and has only one spelling. It says which board it's from, so a board with another p or q refuses the name, as it does the tile.
- The same two tiles always give the same route, though it needn't be the reverse of the route back.
- Listing the tiles within n steps is refused if n is negative, or there'd be over a million. Listing those within a radius is refused unless it's from 0 to 10.
- A board's view is anchored to the tile that it stands on. So it looks at a point in that tile's coordinates, and refuses a move that would leave that tile more than 20 from the screen's center. It stays on its tile while the screen's center is on a side or a corner.
- Asking where a tile's point appears is refused as `too_near_rim` if that's more than 20 from the screen's center. It doesn't matter how far away the tile itself is.
- A tile has a direction however far away it is. It's refused as `same_point` only if its center appears at a point that `coincides_with` the screen's center.
