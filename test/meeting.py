#!/usr/bin/env python3
# Checks that zones that share an edge give the pictures that overlapping ones do.
from saved import check_same_pictures, run

MAZE_3 = "  used trial 3 of 3: feed 0.042, kill 0.0615, spread 0.640 grew 2.98 mm maze\n"


def check(design, line, overlapping, report, *options):
    """`overlapping` takes the place of `line`, and runs on under the next zone."""
    assert run("meeting", design, *options) == report, design
    assert line in design
    run("overlapping", design.replace(line, overlapping), *options)
    check_same_pictures("meeting", "overlapping")


TRIANGLES = "maze polygon 0,0 100,0 100,100\nmaze polygon 0,0 100,100 0,100\n"
check(
    f"outline rectangle 0,0 100,100\nridge 3\n{TRIANGLES}",
    "maze polygon 0,0 100,0 100,100",
    "maze everywhere",
    f"""line 3, maze: asked for 3.00 mm, measured 2.88 mm
{MAZE_3}line 4, maze: asked for 3.00 mm, measured 2.89 mm
{MAZE_3}stencil: 106.05 mm by 106.05 mm, or 707 by 707 pixels
  cleaned away 0 specks under 1.50 mm
""",
    "--seed=4",
)

check(
    f"outline rectangle 0,0 100,100\nridge 3\npad 0.5\nbare everywhere\n{TRIANGLES}",
    "maze polygon 0,0 100,0 100,100",
    "maze everywhere",
    f"""line 5, maze: asked for 3.00 mm, padded to 4.00 mm, measured 3.81 mm
{MAZE_3}line 6, maze: asked for 3.00 mm, padded to 4.00 mm, measured 3.83 mm
{MAZE_3}stencil: 106.05 mm by 106.05 mm, or 707 by 707 pixels
  cleaned away 0 specks under 1.50 mm
""",
    "--seed=6",
)

check(
    "outline circle 0,0 75\nridge 4\nmaze fan 0,0 0 80 45 225\nspots fan 0,0 0 80 -135 45\n",
    "maze fan 0,0 0 80 45 225",
    "maze everywhere",
    """line 3, maze: asked for 4.00 mm, measured 3.86 mm
  used trial 3 of 3: feed 0.042, kill 0.0615, spread 0.641 grew 3.98 mm maze
line 4, spots: asked for 4.00 mm, measured 3.95 mm
  used trial 6 of 6: feed 0.034, kill 0.0635, spread 0.444 grew 3.96 mm spots
stencil: 158.00 mm by 158.00 mm, or 790 by 790 pixels
  cleaned away 0 specks under 2.00 mm
""",
    "--seed=4",
)

check(
    "outline fan 0,0 70 170 -60 60\nridge 3\nmaze circle 0,0 120\nspots fan 0,0 120 170 -60 60\n",
    "maze circle 0,0 120",
    "maze everywhere",
    f"""line 3, maze: asked for 3.00 mm, measured 2.92 mm
{MAZE_3}line 4, spots: asked for 3.00 mm, measured 3.02 mm
  used trial 5 of 6: feed 0.031, kill 0.0625, spread 0.455 grew 3.01 mm spots
stencil: 300.45 mm by 141.00 mm, or 2003 by 940 pixels
  cleaned away 0 specks under 1.50 mm
""",
)
