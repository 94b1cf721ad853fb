# Notes

## Open questions about the spec
- **How near the rim is too near?** The spec gives no number. A point is refused if it's more than 20 from the center, which is within about 4e-9 of the disk's rim. That's as far as 64-bit floats can place a point to within 1e-6, which is taken as the spec's "tolerance".
- **When do two rounded lines share an end?** The spec gives no margin. Two ends count as one if they're within a billionth of the smaller line's width in the disk, or too close for rounding to tell apart. A pair that's right on that margin can change its class when it's moved.

## Rules that must always hold
1. Moving two points by the same motion doesn't change the distance between them by more than the tolerance, however many motions it was combined from.
2. Any two lines are exactly one of equal, crossing, meeting at infinity or diverging, and the answer is the same whichever I give first.
3. I'm never handed a point that's too near the rim to trust. It's refused, and a point that's comfortably inside is not.
4. A line through the center draws as a straight segment, and any other as an arc that follows the line.
5. A point that I convert to another model and back is the same point.
6. However far I travel, a view that I keep recentering shows what's around me as accurately as it did at the start.
