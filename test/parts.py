#!/usr/bin/env python3
# Checks that a zone that's split into parts gives the pictures of the whole.
from saved import check_same_pictures, run


def check_split(head, parts, whole, wish, outcomes, stencil, seed):
    """The parts give the pictures of the whole, and each has its own lines in the report."""
    trial = f"  used trial 6 of 6: feed 0.034, kill 0.0635, spread 0.444 grew {wish - 0.04:.2f} mm spots\n"
    entries = [f"line {line}, spots: asked for {wish}.00 mm, {each}\n{trial}" for line, each in enumerate(outcomes, 3)]
    cleaned = f"  cleaned away 0 specks under {wish / 2:.2f} mm\n"
    report = run("parts", head + "".join(f"spots {part}\n" for part in parts), "--seed", seed)
    assert report == f"{''.join(entries)}stencil: {stencil}\n{cleaned}", report
    run("whole", f"{head}spots {whole}\n", "--seed", seed)
    check_same_pictures("parts", "whole")


EMPTY = "missed: no ridges are left to measure"
check_split(
    "outline rectangle 0,0 150,24\nridge 5\n",
    [f"rectangle 0,{top} 150,{top + 4}" for top in range(0, 24, 4)],
    "everywhere",
    5,
    [EMPTY, *(f"measured {width} mm" for width in "5.04 5.06 5.00 4.97".split()), EMPTY],
    "160.00 mm by 34.00 mm, or 800 by 170 pixels",
    "2",
)

check_split(
    "outline circle 0,0 32\nridge 4\n",
    [f"circle 0,0 {radius}" for radius in range(32, 0, -4)],
    "circle 0,0 32",
    4,
    [f"measured {width} mm" for width in "3.89 4.11 3.98 4.00 4.04 4.02 3.95 4.02".split()],
    "72.00 mm by 72.00 mm, or 360 by 360 pixels",
    "3",
)

# A zone's outer edge doesn't move when it's drawn in parts.
for head, whole, parts in [
    ("outline rectangle -50,-50 50,50\nridge 3\n", "circle 0,0 45", ["fan 0,0 0 45 10 107", "fan 0,0 0 45 107 370"]),
    ("outline rectangle 0,0 60,60\nridge 4\n", "polygon 0,0 60,0 60,60", ["polygon 0,0 60,0 25,25", "polygon 25,25 60,0 60,60"]),
]:
    run("whole", f"{head}maze {whole}\n")
    run("parts", head + "".join(f"maze {part}\n" for part in parts))
    check_same_pictures("whole", "parts")
