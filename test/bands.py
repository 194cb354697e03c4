#!/usr/bin/env python3
# Checks on saved stencils that spots fill an area, however it's divided, with no ridge along a border.
from saved import Piece, bald_circle, longest_patch


def check_filled(radius, zones, narrowest, seed, bald, longest=None):
    corner = -radius - narrowest
    piece = Piece("made", f"outline circle 0,0 {radius}\n{zones}", (corner, corner), min(narrowest * 1000 // 20 / 1000, 0.2), ["--seed", seed])
    assert not (center := bald_circle(piece, radius, bald)), f"it's bald at {center} with seed {seed}:\n{zones}"
    if longest:
        assert (length := longest_patch(piece)) <= longest, f"a ridge is {length:.0f} mm with seed {seed}:\n{zones}"
    return piece


# Large spots around small ones.
plate = check_filled(75, "spots everywhere ridge 4\nspots circle 0,0 45 ridge 2\n", 2, "1", bald=10, longest=12)
assert abs(plate.measured(2) / 4 - 1) < 0.05 and abs(plate.measured(3) / 2 - 1) < 0.05, plate.report

# A coaster whose spots get finer toward the middle.
FADING = "".join(f"spots circle 0,0 {32 - 4 * ring} ridge {5 - ring / 4}\n" for ring in range(8))
for seed in "1", "2", "28":
    check_filled(32, FADING, 3.25, seed, bald=15, longest=15)


def rings(step, wishes):
    return "".join(f"{pattern} circle 0,0 {32 - step * ring} ridge {width}\n" for ring, (pattern, width) in enumerate(wishes))


# Rings of maze and spots in turn. The seeds in the middle of the last two starve.
for seed in "12":
    check_filled(32, rings(2, [("maze", 4), ("spots", 4)] * 8), 4, seed, bald=12)
check_filled(32, rings(5, [("maze", 4), ("spots", 3.5)] * 3 + [("maze", 4)]), 3.5, "378", bald=12)
check_filled(32, rings(4, [("maze", 6), ("spots", 4)] * 4), 4, "338", bald=18)

# Two sizes that are nearly the same, in uneven bands.
UNEVEN = [3, 3.5, 3.5, 3.5, 3.5, 3.5, 3.5, 3, 3, 3.5, 3, 3, 3.5, 3, 3.5, 3.5]
check_filled(32, rings(2, [("spots", width) for width in UNEVEN]), 3, "39", bald=10.5, longest=10.5)
