# Notes

## Rules that must always hold
1. Nothing grows outside my outline, even by part of a pixel, or where I asked for bare surface, however thin it is, and that leaves no speck.
2. My stencil has exactly two colors: black for a ridge, and white for everything else.
3. My stencil has no speck, of either color, below the size that I chose, whether it's flat or joined.
4. Each zone is grown with the settings of the trial that came closest to my wish. Only within two of the larger spots of a border between two sizes of spots may they lie between the two zones'.
5. The width that I'm told is the one measured on my stencil, padding and all, and I'm told it even when it misses.
6. The same design and seed always give me the same pictures.
7. The pictures in my folder are all of one piece, even after a run that failed.
8. A zone that can't be seen never changes my pictures.
9. A run changes no file but its three pictures and their drafts.
10. The pattern meets itself across every seam, except where a speck was cleaned away or the surface is bare.
11. With the same seed, padding gives me the same pattern, only fatter: what's black without it stays black.
12. Zones that meet leave no bare surface between them.
13. Splitting a zone into parts with the same wish never changes my pictures, so long as the parts all show and follow the whole zone's own edges.
14. However I divide an area of spots, it fills, with no ridge along a border.

## Other rules

### Designs and shapes
- A ridge is at least 0.1 mm, and no number in a design is beyond 100,000. So that memory doesn't run out, pictures of over 64 million pixels are refused, which is about 1.2 m square with 3 mm ridges.
- An arc or a curve is drawn within 0.002 mm of the true one, whatever its size. Where a polygon or a curve crosses itself, a part that it goes around twice is outside it.
- A hidden zone covers nothing, but its line must still be free of mistakes. If every zone is hidden, the outline is said to have no room when it's nowhere two and a half pixels thick, going by the widest ridge.
- Where zones share an edge, the earlier one runs on under the later, whatever is below them. So beside an arc or a curve, a gap or a sliver of bare surface that's under 0.005 mm may count as covered. Any other gap stays bare.
- Where an arc or a straight edge of one zone carries on as that of another with the same wish, it's drawn as one edge, and a full turn of arcs as a `circle`. But one zone that's drawn in two ways may give two patterns, as with a polygon whose corners are listed the other way around.
- Ridges keep up to a pixel clear of whatever shows of a `bare` zone, even one with no width, or a gap between later zones. Unmarked surface is only kept to the nearest pixel.
- A `join` that doesn't suit the outline, or whose edges are too close, is reported on the `join` line. `join sides` doesn't limit a rectangle's height. The seams only count if a maze or spots zone has a pixel within half of the narrowest ridge of a joined edge. Otherwise `join` just adds its line to the report.

### Growing
- Each wish tries three recipes, and adjusts their spread for up to five rounds, until one is within 1%. A tie goes to the earlier trial. Zones with the same wish share their trials, and the seed doesn't change them. Bare zones need no trials, and aren't in the report.
- A maze's frame is about a fifth narrower than its other ridges, so a thin strip of maze misses. Spots have no frame, and a part that's no more than about two spots across may grow none. A few spots are caught as they divide, and aren't round.
- Two sizes of spots blend even across a seam, but not across bare surface or a maze. In bands that are narrower than the blend, all the sizes within reach are averaged.
- A part that's cut off by bare surface or by the outline grows too. If it ends up empty, it gets one new seed in its middle, even if it lies across a seam, and the whole piece grows a quarter longer, up to eight times.
- In a design with more than one wish, even just one maze and one spots zone, a bald circle that's over about three ridges across is sown again in the same way. That goes by the wider of the zone that it's in and the ridges around it. With more than one size of spots, a spot that has stretched to about three times its width is cut back too, unless it touches a maze zone.

### Specks and padding
- Pixels that only meet at a corner are separate patches. A black speck is erased and a white one is filled, but a white one that has bare or outside surface in it is widened instead.
- Each piece that a seam cuts off and that's cleaned away counts as one speck, and a pinhole across a seam counts as one. White that reaches an edge that isn't joined is no pinhole, unless that edge is a fan's inner arc and its whole circle is smaller than a speck.
- Padding goes by distance alone, so it spreads into another zone's grooves. Across a seam, that's the distance on the joined piece, hairline included. It gives way to rules 1 and 3: a speck of padding is erased, and a pinhole is widened only by taking padding back. The report adds up the specks from before and after padding.
- A `pad` is rounded before it's compared with half a ridge, and one that rounds to 0 is `pad 0`. Any other is in the report, even if it's less than a pixel, or the zone has no width.

### The report and the pictures
- A zone's width is the mean of the middle half of many caliper readings across its ridges, so single ridges vary around it. At a seam, the hairline counts as the color beside it. The report judges only widths, so a strip too narrow for spots can pass on the maze ridges that cross it.
- Readings start on a ridge's edge, so a zone can have black pixels and no reading. It's reported as "solid ridge, with no grooves" if all its pixels are black, and cover more than a square whose side is its wish plus twice any padding. Otherwise it's "too small to measure". One with no black pixel is told that "no ridges are left to measure", even if it isn't hidden but is too thin to have a pixel.
- The pictures' pixel goes by the narrowest ridge that isn't hidden, and they have a margin of that ridge's width.
- If the stencil would be all white, the report is printed, nothing is saved, and the exit code is 1. Any older pictures stay.
- A full disk or a write-protected picture leaves the old pictures as they were. A kill or a failure while they're being replaced may leave fewer than three, and hidden `.NAME.new` files, which the next save clears away. Runs that save to one folder take turns, if its disk has locks.
