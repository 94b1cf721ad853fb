# Notes

## Open questions about the spec
There are none.

## Rules that must always hold
1. Moving two points by the same motion doesn't change the distance between them by more than the tolerance, however many motions it was combined from. The spec's "tolerance" is 1e-6.
2. Any two lines are exactly one of equal, crossing, meeting at infinity or diverging, and the answer is the same whichever I give first.
3. I'm never handed a point that's too near the rim to trust. It's refused, and a point that's comfortably inside is not.
4. A line through the center draws as a straight segment, and any other as an arc that follows the line.
5. A point that I convert to another model and back is the same point, to within the tolerance.
6. However far I travel, a view that I keep recentering shows what's around me as accurately as it did at the start.
7. Where a circle meets a line or another circle, no meeting point is left out without my being told. I get each one that's comfortably inside the limit, wherever the other is, and one that's too near the rim has an entry that says so.
8. A tile has one name and one numbering of its sides, whichever route reaches it and however far it is from home. No two tiles share a name.
9. A view's picture and its clicks agree, as accurately far from home as at home. The tiles that it lists fit together with no gap or overlap, and a piece is drawn on its own tile. A click where a point inside a tile appears finds that tile and that point, as accurately as any other click.
10. An arrow points at its tile. If I walk that way, I head straight for the tile's center.
11. A view's listing has every tile whose center is within its radius, ties included, and none that's over 1e-6 beyond it.
12. An SVG path never moves a stroke's start by more than a thousandth of that stroke's length.

## Other rules
- Any point can be converted to Klein coordinates, even one that's too far out to come back.
- Points that coincide give no line, bisector, placement or angle, and are refused as `same_point`.
- In deciding whether a perpendicular goes through the center, its base line is taken as exact.
- A line is refused if none of it is within the limit. A circle needs only its center within it, and a radius from 0 to 40.
- A step or a combination of motions is refused if it moves the center more than 40, since no point would stay in range.
- A motion longer than 20 is refused for a line or an ideal point if rounding would decide where that ends up.
- If a polygon's sides cross, each region counts toward its area by how often the boundary winds around it.
- A segment draws as straight if its arc would turn by less than 2e-6 radians.
- A tile's name is the same in every run.
- The same two tiles always give the same route, though it needn't be the reverse of the route back.
- A board's view stays on its tile while the screen's center is on a side or a corner.
