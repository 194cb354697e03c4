# Notes

## Open questions
- Should one zone give the same pictures however its edge is drawn? Rule 15 holds for parts that follow the whole zone's own edges, and that all show, since by rule 8 a hidden part can't lengthen another's edge. But a `circle` that runs along a `fan` outline can differ from `everywhere` by a cell, and so can a polygon whose corners are listed the other way around. One cell is enough to change the pattern. One-zone designs have to keep their pictures, so these stay different, and parts can only match one of them.
- Should a bald patch be left in a design of one maze and one spots zone? Such designs keep their pictures unless they have a fault. I count a bald circle over three ridges across as one, by rule 16, so it's sown again.

## Rules that must always hold
1. Nothing grows outside my outline, or where I asked for bare surface, however thin it is, and that leaves no speck.
2. My stencil has exactly two colors: black for a ridge, and white for everything else.
3. My stencil has no speck, of either color, below the size that I chose, whether it's flat or joined.
4. Each zone is grown with the settings of the trial that came closest to my wish. Only within two of the larger spots of a border between two sizes of spots may they lie between the two zones'.
5. The width that I'm told is the one measured on my stencil, padding and all, and I'm told it even when it misses.
6. The same design and seed always give me the same pictures.
7. The pictures in my folder are all of one piece, even after a run that failed.
8. A zone that can't be seen never changes my pictures.
9. A run changes no file but its three pictures and their drafts.
10. The pattern meets itself across every seam, except where a speck was cleaned away or the surface is bare.
11. Joining changes nothing in a design without `join`: not its pictures, its report or its speed.
12. With the same seed, padding gives me the same pattern, only fatter: what's black without it stays black.
13. A design with `pad 0`, or without `pad`, keeps its pictures, its report and its speed.
14. Zones that meet leave no bare surface between them.
15. Splitting a zone into parts with the same wish never changes my pictures.
16. However I divide an area of spots, it fills, with no ridge along a border.

## Other rules
- In choosing the closest trial, pattern comes before width: a trial that grew the wished pattern beats any that didn't, and then the nearest width wins. A tie goes to the earlier trial.
- A speck is sized by area: `speck 1.5` rules out any patch, black or white, that's smaller than a dot 1.5 mm across. A thin neck or a sharp tip on a larger patch isn't a speck.
- A miss isn't a failure. The pictures are written, the report says "missed", and the exit code is 0.
- Ridges run on across the border between two zones, and a reading counts for the zone that it starts in. The report judges only widths, so a strip too narrow for spots can pass on the maze ridges that cross it.
- Two sizes of spots blend where they touch, even across a seam, but not across bare surface or a maze. In bands that are narrower than the blend, all the sizes within reach are averaged.
- A zone's width is the mean of the middle half of many caliper readings across its ridges, so single ridges vary around it. It's called a miss if it's more than 10% from the wish, plus twice any padding.
- Each wish tries three recipes, and adjusts their spread for up to five rounds, until one is within 1%. Zones with the same wish share their trials, and the seed doesn't change them. Bare zones need no trials, and aren't in the report.
- A maze grows a ridge along the outline, except at a seam, and around bare zones, like a frame. It's about a fifth narrower than the rest, so a thin strip of maze misses. Spots have no frame, and a part that's no more than about two spots across may grow none.
- A part that's cut off by bare surface or by the outline grows too. If it ends up empty, it gets a new seed in its middle, and the whole piece grows a quarter longer, up to eight times.
- In a design with more than one wish, a bald circle that's over about three ridges across is sown again in the same way. That goes by the wider of the zone that it's in and the ridges around it. With more than one size of spots, a spot that has stretched to about three times its width is cut back too, unless it touches a maze zone.
- Readings start on a ridge's edge, so a zone can have black pixels and no reading, as when it lies wholly on one ridge, or padding has closed all of its grooves. It's reported as "solid ridge, with no grooves" if all its pixels are black, and cover more than a square whose side is its wish plus twice any padding. Otherwise it's "too small to measure". One with no black pixel is told that "no ridges are left to measure", even if it isn't hidden but is too thin to have a pixel.
- A hidden zone covers nothing, but its line must still be free of mistakes. If every zone is hidden, the outline is said to have no room when it's nowhere two and a half pixels thick, going by the widest ridge.
- A few spots are caught as they divide, and aren't round.
- The outline is never crossed, even by part of a pixel.
- Ridges keep up to a pixel clear of whatever shows of a `bare` zone, even one with no width, or a gap between later zones. Unmarked surface is only kept to the nearest pixel. A bare line that's under half of the narrowest ridge may just cut through ridges, and get part of a frame or none.
- Where zones share an edge, the pictures are as if the earlier one ran on under the later, whatever is below them. So where there's an arc or a curve, a gap between zones, or a sliver of bare surface beside a later zone, may count as covered if it's under 0.005 mm. Any other gap stays bare.
- Where an arc or a straight edge of one zone carries on as that of another with the same wish, it's drawn as one edge. A full turn of arcs is drawn as a `circle`.
- An arc or a curve is drawn within 0.002 mm of the true one, whatever its size. Where a polygon or a curve crosses itself, a part that it goes around twice is outside it.
- Pixels that only meet at a corner are separate patches. A black speck is erased and a white one is filled, but a white one that has bare or outside surface in it is widened instead.
- If the stencil would be all white, the report is printed, nothing is saved, and the exit code is 1. Any older pictures stay.
- Old pictures are only replaced once all three new ones have been written, so a full disk or a write-protected picture leaves them as they were. A kill or a failure just then may leave fewer than three, and hidden `.NAME.new` files, which the next save clears away. Runs that save to one folder take turns, if its disk has locks.
- A pixel is a twentieth of the narrowest ridge that isn't hidden, and at most 0.2 mm. The pictures have a margin of that ridge's width.
- A ridge is at least 0.1 mm, and no number in a design is beyond 100,000. So that memory doesn't run out, pictures of over 64 million pixels are refused, which is about 1.2 m square with 3 mm ridges.
- A `join` that doesn't suit the outline, or whose edges are too close, is reported on the `join` line. Edges that are exactly four ridge widths apart are accepted, and `join sides` doesn't limit a rectangle's height.
- The seams only count if a maze or spots zone has a pixel within half of the narrowest ridge of a joined edge. Otherwise `join` just adds its line to the report.
- A part that lies across a seam is one part, so it gets one new seed if it's empty.
- Each piece that a seam cuts off and that's cleaned away counts as one speck, and a pinhole across a seam counts as one. White that reaches an edge that isn't joined is no pinhole, unless that edge is a fan's inner arc and its whole circle is smaller than a speck.
- A caliper reading carries on across a seam, and the hairline counts as the color beside it.
- Padding gives way to rules 1 and 3. It stays off bare surface and inside the outline, a scrap of groove that it leaves is filled if it's a speck, and a speck of padding is erased. A pinhole with bare or outside surface in it is widened only by taking padding back.
- Specks are cleaned away before padding and again after it, and the report adds the two counts.
- Padding goes by distance alone, so it spreads into another zone's grooves, and reaches those beyond a thin bare line. Across a seam, that's the distance on the joined piece, hairline included.
- A `pad` is rounded to a thousandth before it's compared with half a ridge, and one that rounds to 0 is `pad 0`. Any other is in the report, even if it's less than a pixel, or the zone has no width.
