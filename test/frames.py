#!/usr/bin/env python3
# Checks on saved stencils that a bare line of half the narrowest ridge gets the maze's whole frame.
import math

from saved import Piece

PIXEL, NARROWEST = 0.15, 3
LINE = NARROWEST / 2


def check(zones, ridge, beside_line):
    """`beside_line` gives the point that's a share of the way along the line, and a depth into the maze."""
    piece = Piece("made", f"outline rectangle 0,0 70,70\nridge {NARROWEST}\n{zones}\n", (-NARROWEST, -NARROWEST), PIXEL)
    for step in range(400):
        points = [beside_line(step / 400, ridge * tenths / 10) for tenths in range(1, 8)]
        pixels = {tuple(int((each + NARROWEST) / PIXEL) for each in point) for point in points}
        assert pixels & piece.ridges, f"the frame has a gap at {points[0]}:\n{zones}"


def around(radius, share):
    return 35 + radius * math.cos(share * math.tau), 35 + radius * math.sin(share * math.tau)


for ridge, other in (3, "spots {}"), (3, "spots {} ridge 5"), (5, "spots {}"), (5, "maze {}"):
    maze = f"maze everywhere ridge {ridge}\n"
    zones = f"{maze}bare circle 35,35 {20 + LINE}\n{other.format('circle 35,35 20')}"
    check(zones, ridge, lambda share, depth: around(20 + LINE + depth, share))

for degrees in 0, 20, 45, 135:
    cos, sin = math.cos(math.radians(degrees)), math.sin(math.radians(degrees))

    def point(along, across):
        return 35 + along * cos - across * sin, 35 + along * sin + across * cos

    def beyond(depth):
        corners = point(-60, depth), point(60, depth), point(60, 60), point(-60, 60)
        return "polygon " + " ".join(f"{x},{y}" for x, y in corners)

    zones = f"maze everywhere\nbare {beyond(0)}\nspots {beyond(LINE)}"
    check(zones, 3, lambda share, depth: point(56 * share - 28, -depth))
