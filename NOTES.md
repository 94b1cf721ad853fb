# Notes

## Open questions about the spec
- **How near the rim is too near?** The spec gives no number. A point is refused if it's more than 20 from the center, which is within about 4e-9 of the disk's rim. That's as far as 64-bit floats can place a point to within 1e-6, which is taken as the spec's "tolerance".
- **Should Klein coordinates be refused sooner?** They're refused beyond 10 from the center, where they're as crowded as the disk's are at 20. But from about 5 on, a point that comes back from them may not pass `coincides_with`, though it's within 1e-6. Refusing those would halve their range, so they're accepted.
- **When do two rounded lines share an end?** The spec gives no margin. Two ends count as one if they're within a billionth of the smaller line's width in the disk, or too close for rounding to tell apart. So lines that cross at less than about 1e-4 radians (3e-3 at the limit), or pass that close, may be classed as meeting at infinity. A motion magnifies part of the rim, so a pair whose ends are close but not identical can change its class when it's moved.
- **Should a line be refused when rounding decides its far end?** Two close points far from the center fix a line near themselves, but not where it ends on the other side, so its class and its picture there can be wrong. The spec only refuses points, and a board's far edges are such lines, so they're accepted. README.md gives the bound.

## Rules that must always hold
1. Moving two points by the same motion doesn't change the distance between them by more than the tolerance, however many motions it was combined from.
2. Any two lines are exactly one of equal, crossing, meeting at infinity or diverging, and the answer is the same whichever I give first.
3. I'm never handed a point that's too near the rim to trust. It's refused, and a point that's comfortably inside is not.
4. A line through the center draws as a straight segment, and any other as an arc that follows the line.
5. A point that I convert to another model and back is the same point, to within the tolerance.
6. However far I travel, a view that I keep recentering shows what's around me as accurately as it did at the start.

## Other rules
- Any point can be converted to Klein coordinates, even one that's too far out to come back.
- The half-plane has the center at (0, 1), and the top of the disk at infinity.
- Points that coincide give no line, bisector, placement or angle, and are refused as `same_point`.
- A line that's made from points goes exactly through the center if rounding in those points could be all that makes it miss. That includes bisectors and perpendiculars.
- Otherwise a line through two points, or toward an ideal point, is made vertical in the half-plane on the same terms. Very near the rim, points can fit both, and then the center comes first.
- A line is refused if none of it is within the limit. A circle needs only its center within it, and a radius from 0 to 40.
- A step or a combination of motions is refused if it moves the center more than 40, since no point would stay in range.
- A combined motion is accurate for the points that would have stayed in range between its parts. For others it still preserves distance, but may not put them where exact arithmetic would.
- A motion longer than 20 is refused for a line or an ideal point if rounding would decide where that ends up.
- If any intersection is too near the rim, the whole call is refused. Shapes that touch to within rounding meet at one point, and asking where a circle meets itself is refused.
- A polygon with fewer than three vertices has an area of 0. If its sides cross, each region counts by how often the boundary winds around it.
- A line within 1e-6 of the center draws as straight, and so does any segment whose arc would turn by less than 2e-6 radians.
- A line draws as vertical in the half-plane if it shares an end with the top of the disk, by the margin above. So a semicircle that's over a billion wide may draw as vertical, which is off by up to 2e-9 y² at a height y.
- An SVG path joins a stroke to the one before if they're within 1e-6 in the picture (times y, above 1 in the half-plane), and otherwise lifts the pen.
- A view refuses a move that would leave its anchor more than 20 from the screen's center. On a tie between anchors, it keeps the one that it has.
