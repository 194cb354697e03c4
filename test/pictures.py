#!/usr/bin/env python3
# Checks the rules on the files that $PROGRAM saves, with none of its own code.
import math
import re

from saved import Piece, beside, check_no_specks, read_ppm

# The fine zone has a bare circle, and a bare dot that's below the speck size. The bold zone asks
# for six times the fine one's width, which is more than the chemistry can reach.
DESIGN = """outline circle 0,0 50
speck 1.5
maze everywhere ridge 12
maze rectangle -50,-50 0,50 ridge 2
bare circle -25,0 8
bare circle -25,25 0.3
"""
PIXEL, MARGIN = 0.1, 2

piece = Piece("made", DESIGN, (-50 - MARGIN, -50 - MARGIN), PIXEL, ["--trials"])
report, ridges = piece.report, piece.ridges


def millimeters(coordinate):
    return coordinate * PIXEL - 50 - MARGIN


width, height, preview = read_ppm("made/preview.ppm")
assert (width, height) == (piece.width, piece.height) == (1040, 1040)
assert len({preview[i : i + 3] for i in range(0, len(preview), 3)}) > 1000, "the preview isn't shaded"

for x, y in ridges:
    center = (millimeters(x + 0.5), millimeters(y + 0.5))
    assert math.hypot(*center) + PIXEL * math.sqrt(0.5) <= 50, f"{center} is outside"
    assert math.dist(center, (-25, 0)) > 7.99 and math.dist(center, (-25, 25)) > 0.29, f"{center} is bare"

check_no_specks(piece, 1.5)

with open("made/stencil.svg") as file:
    svg = file.read()
assert "width='104mm' height='104mm'" in svg
assert re.findall(r"(?:fill|stroke)='(.*?)'", svg) == ["white", "black"]
for start, moves in re.findall(r"^M(.*)l(.*)z$", svg, re.MULTILINE):
    numbers = [int(word) for word in (start + moves).split()]
    x = y = 0
    for dx, dy in zip(numbers[::2], numbers[1::2]):
        x, y = x + dx, y + dy
        assert math.hypot(millimeters(x / 2), millimeters(y / 2)) <= 50

bold, fine = re.split(r"^line ", report, flags=re.MULTILINE)[1:]
for zone, wish in (bold, 12), (fine, 2):
    misses = [abs(float(width) - wish) for width in re.findall(r"grew (\S+) mm maze", zone)]
    used = float(re.search(r"used .* grew (\S+) mm maze", zone)[1])
    assert abs(used - wish) <= min(misses) + 0.011, zone  # The report rounds to 0.01 mm.
assert re.match(r"3, maze: asked for 12.00 mm, measured [789]\.\d\d mm, missed: .* too narrow", bold), bold

# A long ridge's width is twice its area over the length of its edge. Pixel sides overstate that
# length by 4 / pi on average.
left = [at for at in ridges if millimeters(at[0]) < -3]
edge = sum(other not in ridges for at in left for other in beside(*at)) * math.pi / 4
measured = float(re.search(r"measured (\S+) mm\n", fine)[1])
assert abs(2 * len(left) / edge * PIXEL / measured - 1) < 0.1, fine
