#!/usr/bin/env python3
# Saves each design with and without padding, and compares the two by the rule that README.md gives.
import math
import re

from saved import Piece, check_no_specks, check_preview, check_same_pictures, check_svg, patches, specks_in

# Every design's narrowest ridge is 4 mm. Lengths that are whole numbers are in microns.
PIXEL, MARGIN = 200, 4


def save(name, design):
    return Piece(name, design, (-MARGIN, -MARGIN), PIXEL / 1000, ["--seed", "5"])


def spread(piece, amount):
    steps = range(-(amount // PIXEL), amount // PIXEL + 1)
    disc = [(dx, dy) for dx in steps for dy in steps if (dx * dx + dy * dy) * PIXEL**2 <= amount**2]
    return {(x + dx, y + dy) for x, y in piece.ridges for dx, dy in disc}


# The rule holds at every pixel, but for the scraps of groove that are filled.
TILE = "outline rectangle 0,0 60,40\nridge 4\nmaze everywhere\nspots rectangle 35,0 60,40\n"
plain = save("plain", TILE)
surface = {(x, y) for x in range(21, 319) for y in range(21, 219)}
for amount in 200, 999, 1000, 2000:
    padded = save("padded", f"{TILE}pad {amount / 1000}\n")
    reached = spread(plain, amount) & surface
    scraps = specks_in(plain, reached, 2)
    assert padded.ridges == reached.union(*scraps), amount
    assert padded.specks_counted() == plain.specks_counted() + len(scraps), padded.report
    assert re.findall(r"used.*|stencil.*", padded.report) == re.findall(r"used.*|stencil.*", plain.report)
    check_svg(padded)
    if amount == 1000:
        check_preview(padded, lambda x, y: 0 < x < 60 and 0 < y < 40)
assert scraps, "no scrap of groove was left, so that wasn't tried"

# Less than a pixel adds nothing.
save("slight", TILE + "pad 0.199\n")
check_same_pictures("plain", "slight")

# The width that's told is the padded stencil's. A round spot's goes by its area.
padded = save("spots", "outline rectangle 0,0 60,40\nspots everywhere ridge 4\npad 0.6\n")
widths = sorted(2 * math.sqrt(len(spot) / math.pi) * padded.pixel for spot in patches(padded.ridges))
assert abs(widths[len(widths) // 2] / padded.measured(2) - 1) < 0.03, (widths, padded.report)

# Padding closes in on bare dots that are below the speck size, and meets a bare line that it can
# reach across. The outline has a slit, and some of its surface is unmarked.
DOTS = [(x, y) for x in range(4, 28, 5) for y in range(4, 40, 5)]
PLAQUE = (
    "outline polygon 0,0 44.9,0 45,25 45.1,0 60,0 60,40 0,40\nspeck 3\nridge 4\n"
    "spots rectangle 0,0 30,40\nmaze rectangle 30,0 54,40\nbare rectangle 36.92,0 37.08,40\n"
    + "".join(f"bare circle {x},{y} 0.1\n" for x, y in DOTS)
)
plain = save("plain", PLAQUE)
for amount in 800, 2000:
    padded = save("padded", f"{PLAQUE}pad {amount / 1000}\n")
    assert plain.ridges < padded.ridges, "a ridge was cut into"
    check_no_specks(padded, 3)
    check_svg(padded)
    for x, y in map(padded.center, padded.ridges):
        assert 0.1 < x < 54 and 0.1 < y < 39.9 and abs(x - 37) > 0.18, f"{x},{y} is bare or outside"
        assert y > 25 or abs(x - 45) > 0.1, f"{x},{y} is in the slit"
        assert all(math.dist((x, y), dot) > 0.2 for dot in DOTS if abs(dot[0] - x) < 1), f"{x},{y} is on a dot"
