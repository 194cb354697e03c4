#!/usr/bin/env python3
# Checks on a saved stencil that each zone has its pattern, and the width that was reported for it.
import math
import re
import statistics

from saved import Piece, patches

# The bare zone and the hidden one come first, so that a zone's line doesn't give its number. No two
# zones on the stencil have the same width, so that none can pass with another's.
DESIGN = """outline rectangle 0,0 120,100
bare everywhere
spots circle 30,25 10 ridge 2.5
maze rectangle 0,0 60,50 ridge 2
spots rectangle 60,0 120,50 ridge 3.6
spots rectangle 0,50 60,100 ridge 2.5
maze rectangle 60,50 120,100 ridge 3
"""
PIXEL, MARGIN = 0.1, 2

# Each zone's line, pattern, width, and the top left corner of its 60 by 50 mm.
ZONES = [(4, "maze", 2, (0, 0)), (5, "spots", 3.6, (60, 0)), (6, "spots", 2.5, (0, 50)), (7, "maze", 3, (60, 50))]


def diameter(patch):
    """Of a dot with the same area."""
    return 2 * math.sqrt(len(patch) / math.pi)


def reach(patch):
    """How far its farthest pixel is from its middle. For a dot, that's half of its diameter."""
    middle = [statistics.fmean(axis) for axis in zip(*patch)]
    return max(math.dist(at, middle) for at in patch)


def edge_length(part, ridges):
    """A step of 5 pixels leaves a ridge from 5 / pi of its pixels for each pixel of its edge, on
    average over all directions. Counting pixel sides would be a fifth short beside a straight wall."""
    steps = [(dx, dy) for dx in range(-5, 6) for dy in range(-5, 6) if dx * dx + dy * dy == 25]
    leaving = sum((x + dx, y + dy) not in ridges for x, y in part for dx, dy in steps)
    return leaving / len(steps) * math.pi / 5


def check_zone(piece, line, pattern, wish, corner):
    name = f"{piece.name}, line {line}"
    assert f"line {line}, {pattern}: asked for {wish:.2f} mm, measured" in piece.report, name

    def is_in_zone(at):
        x, y = piece.center(at)
        return 0 < x - corner[0] < 60 and 0 < y - corner[1] < 50

    ridges = set(filter(is_in_zone, piece.ridges))
    if pattern == "spots":
        # A maze's ridges may run on into this zone, so those that cross its border are left out. Of
        # the rest, a few are caught as they divide.
        parts = [patch for patch in patches(piece.ridges) if ridges.issuperset(patch)]
        typical = [patch for patch in parts if reach(patch) < 0.65 * diameter(patch)]
        width, tolerance = statistics.median([*map(diameter, typical)] or [0]) * PIXEL, 0.03
    else:
        # A long ridge's width is twice its area over the length of its edge.
        parts = list(patches(ridges))
        typical = [patch for patch in parts if reach(patch) * PIXEL > 2 * wish]
        width, tolerance = 2 * len(ridges) / edge_length(ridges, piece.ridges) * PIXEL, 0.05

    area = sum(map(len, typical))
    assert 0.15 < area * PIXEL**2 / (60 * 50) < 0.6, f"{name} isn't covered with {pattern}"
    assert area > 0.85 * sum(map(len, parts)), f"{name} has too much that isn't {pattern}"
    assert abs(width / piece.measured(line) - 1) < tolerance, f"{name}: the stencil has {width:.2f} mm"
    assert abs(piece.measured(line) / wish - 1) < 0.1, f"{name} missed"


for seed in "1", "6":
    piece = Piece(f"seed{seed}", DESIGN, (-MARGIN, -MARGIN), PIXEL, ["--seed", seed])
    assert re.findall(r"^line (\d+)", piece.report, re.MULTILINE) == ["3", "4", "5", "6", "7"]
    assert "line 3, spots: asked for 2.50 mm, missed: it's outside the outline, under later zones or too small to show" in piece.report
    for zone in ZONES:
        check_zone(piece, *zone)
