#!/usr/bin/env python3
# Checks on a saved stencil that no ridge crosses a bare line that's thinner than a pixel.
from saved import Piece, check_no_specks, check_svg

TILE = "outline rectangle 0,0 60,60\nridge 4\nmaze everywhere\n"
PIXEL, MARGIN = 0.2, 4

plain = Piece("plain", TILE, (-MARGIN, -MARGIN), PIXEL)
cut = Piece("cut", TILE + "bare rectangle 29.92,0 30.08,60\n", (-MARGIN, -MARGIN), PIXEL)
check_svg(cut)

# The line is in two columns of pixels, and the pattern is the same without it.
assert cut.ridges == {(x, y) for x, y in plain.ridges if x not in (169, 170)} != plain.ridges
check_no_specks(cut, 2)

assert cut.report == """line 3, maze: asked for 4.00 mm, measured 3.72 mm
  used trial 3 of 3: feed 0.042, kill 0.0615, spread 0.641 grew 3.98 mm maze
stencil: 68.00 mm by 68.00 mm, or 340 by 340 pixels
  cleaned away 0 specks under 2.00 mm
""", cut.report
