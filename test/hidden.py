#!/usr/bin/env python3
# Checks that a zone that can't be seen has one line in the report, and changes nothing else.
import os

from saved import attempt, check_same_pictures, run

HIDDEN = "missed: it's outside the outline, under later zones or too small to show"


def check(design, hidden_line, report, *options):
    assert (printed := run("with", design, *options)) == report, printed

    lines = design.splitlines()
    lines[hidden_line - 1] = "# " + lines[hidden_line - 1]
    rest = [line for line in report.splitlines() if not line.startswith(f"line {hidden_line},")]
    assert run("without", "\n".join(lines), *options).splitlines() == rest, design
    check_same_pictures("with", "without")


# Off the tile.
check(
    "outline rectangle 0,0 100,100\nmaze everywhere ridge 4\nspots circle 300,300 10 ridge 0.8",
    3,
    f"""line 2, maze: asked for 4.00 mm, measured 3.82 mm
  used trial 3 of 3: feed 0.042, kill 0.0615, spread 0.641 grew 3.98 mm maze
line 3, spots: asked for 0.80 mm, {HIDDEN}
stencil: 108.00 mm by 108.00 mm, or 540 by 540 pixels
  cleaned away 0 specks under 2.00 mm
""",
)

# Under two zones together, and so fine that the tile would be too large.
check(
    "outline rectangle 0,0 100,100\nspots circle 50,50 10 ridge 0.2\n"
    "maze rectangle -5,-5 55,105 ridge 3\nspots rectangle 50,-5 105,105 ridge 4",
    2,
    f"""line 2, spots: asked for 0.20 mm, {HIDDEN}
line 3, maze: asked for 3.00 mm, measured 2.88 mm
       trial 1 of 3: feed 0.033, kill 0.058, spread 0.640 grew 3.06 mm maze
       trial 2 of 3: feed 0.037, kill 0.06, spread 0.640 grew 2.95 mm maze
  used trial 3 of 3: feed 0.042, kill 0.0615, spread 0.640 grew 2.98 mm maze
line 4, spots: asked for 4.00 mm, measured 3.93 mm
       trial 1 of 6: feed 0.028, kill 0.061, spread 1.138 grew 4.94 mm spots
       trial 2 of 6: feed 0.031, kill 0.0625, spread 1.138 grew 4.89 mm spots
       trial 3 of 6: feed 0.034, kill 0.0635, spread 1.138 grew 4.86 mm spots
  used trial 4 of 6: feed 0.028, kill 0.061, spread 0.746 grew 4.00 mm spots
       trial 5 of 6: feed 0.031, kill 0.0625, spread 0.760 grew 4.01 mm spots
       trial 6 of 6: feed 0.034, kill 0.0635, spread 0.769 grew 4.05 mm spots
stencil: 106.05 mm by 106.05 mm, or 707 by 707 pixels
  cleaned away 0 specks under 1.50 mm
""",
    "--trials",
)

# In a hole.
check(
    "outline ring 0,0 20 50\nmaze everywhere ridge 3\nspots circle 0,0 15 ridge 2",
    3,
    f"""line 2, maze: asked for 3.00 mm, measured 2.85 mm
  used trial 3 of 3: feed 0.042, kill 0.0615, spread 0.640 grew 2.98 mm maze
line 3, spots: asked for 2.00 mm, {HIDDEN}
stencil: 106.05 mm by 106.05 mm, or 707 by 707 pixels
  cleaned away 0 specks under 1.50 mm
""",
)

# With no other zone.
result = attempt("none", "outline rectangle 0,0 60,60\nridge 4\nmaze everywhere\nbare everywhere\n")
assert (result.returncode, result.stdout) == (1, "") and "nothing grows" in result.stderr, result
assert not os.path.exists("none")
