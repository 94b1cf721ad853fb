# Notes

## Open questions about the spec
- **How near the rim is too near?** The spec gives no number. A point is refused if it's more than 20 from the center, which is within about 4e-9 of the disk's rim. That's as far as 64-bit floats can place a point to within 1e-6, which is taken as the spec's "tolerance".
- **Should Klein coordinates be refused sooner?** They're refused beyond 10 from the center, where they're as crowded as the disk's are at 20. But from about 5 on, a point that comes back from them may not pass `coincides_with`, though it's within 1e-6. Refusing those would halve their range, so they're accepted.
- **When do two rounded lines share an end?** The spec gives no margin. Two ends count as one if they're within a billionth of the smaller line's width in the disk, or too close for rounding to tell apart. So lines that cross at less than about 1e-4 radians (3e-3 at the limit), or pass that close, may be classed as meeting at infinity. A motion magnifies part of the rim, so a pair whose ends are close but not identical can change its class when it's moved. Is the margin too wide? It affects ordinary figures: in a triangle with a base of 1 at the center and its tip 11 away, the long sides "meet at infinity" and have no intersection, and the diameters through two points at the limit that are 0.45 apart are "equal". A narrower margin would mend those, but would misclass lines that are made from points nearer than the present 6. To have both, each line would have to carry its own error bound.
- **Should a line be refused when rounding decides its far end?** Two close points far from the center fix a line near themselves, but not where it ends on the other side, so its class and its picture there can be wrong. The spec only refuses points, and a board's far edges are such lines, so they're accepted. README.md gives the bound. Bisectors and perpendiculars share the trouble, and aren't made vertical as other lines are: the bisector of (3, 0.0001) and (3.0002, 0.0001) in the half-plane is a semicircle. And beyond about 10, points that were in line with the center can give an arc once they've been moved ten times or so.
- **Should a very wide semicircle draw as vertical?** A line draws as vertical in the half-plane if it shares an end with the top of the disk, by the margin above, so that rounding doesn't bend a vertical one. But so may a semicircle that's over a billion wide, which is then off by up to 2e-9 y² at a height y. The line through (0, 1) and (9e6, 1e8) draws as x = 0.

## Rules that must always hold
1. Moving two points by the same motion doesn't change the distance between them by more than the tolerance, however many motions it was combined from.
2. Any two lines are exactly one of equal, crossing, meeting at infinity or diverging, and the answer is the same whichever I give first.
3. I'm never handed a point that's too near the rim to trust. It's refused, and a point that's comfortably inside is not.
4. A line through the center draws as a straight segment, and any other as an arc that follows the line.
5. A point that I convert to another model and back is the same point, to within the tolerance.
6. However far I travel, a view that I keep recentering shows what's around me as accurately as it did at the start.
7. Where a circle meets a line or another circle, I get every meeting point that's comfortably inside the limit, wherever the other one is.
8. A meeting point is never left out without my being told. One that's too near the rim has an entry that says so.

## Other rules
- Any point can be converted to Klein coordinates, even one that's too far out to come back.
- The half-plane has the center at (0, 1), and the top of the disk at infinity.
- Points that coincide give no line, bisector, placement or angle, and are refused as `same_point`.
- A line that's made from points goes exactly through the center if an operation or two's rounding in those points could be all that makes it miss. That includes bisectors, and perpendiculars, whose base line is taken as exact.
- Otherwise a line through two points, or toward an ideal point, is made vertical in the half-plane on the same terms. Very near the rim, points can fit both, and then the center comes first.
- A line is refused if none of it is within the limit. A circle needs only its center within it, and a radius from 0 to 40.
- A step or a combination of motions is refused if it moves the center more than 40, since no point would stay in range.
- Long motions that nearly cancel aren't refused. Their combination is only to be trusted for points that would stay in range all along the way, and README.md bounds the error for others.
- A motion longer than 20 is refused for a line or an ideal point if rounding would decide where that ends up.
- Shapes that touch to within rounding meet at one point, which is one entry even if it's too near the rim. Asking where a circle meets itself is refused.
- A polygon with fewer than three vertices has an area of 0. If its sides cross, each region counts by how often the boundary winds around it.
- A line within 1e-6 of the center draws as straight, and so does any segment whose arc would turn by less than 2e-6 radians.
- An SVG path joins a stroke to the one before if they're within 1e-6 in the picture (times y, above 1 in the half-plane), and otherwise lifts the pen.
- A view refuses a move that would leave its anchor more than 20 from the screen's center. On a tie between anchors, it keeps the one that it has.
