#!/usr/bin/env python3
# Grows a piece in each kind of outline, and one with each kind of bare zone. Checks on the saved
# stencils that ridges fill the surface that they were given, and are nowhere else, and that the
# three pictures show the same piece.
import functools
import math
from collections import namedtuple

from saved import Piece, beside, check_preview, check_svg

RIDGE, PIXEL = 2, 0.1

# `words` spells it in a design, `has` tests a point, and `corner` is the top left of its box.
Shape = namedtuple("Shape", "words has corner")


def rectangle(left, top, right, bottom):
    def has(x, y):
        return left < x < right and top < y < bottom

    return Shape(f"rectangle {right},{top} {left},{bottom}", has, (left, top))


def circle(cx, cy, radius):
    def has(x, y):
        return math.hypot(x - cx, y - cy) < radius

    return Shape(f"circle {cx},{cy} {radius}", has, (cx - radius, cy - radius))


def ring(cx, cy, inner, outer):
    def has(x, y):
        return inner < math.hypot(x - cx, y - cy) < outer

    return Shape(f"ring {cx},{cy} {inner} {outer}", has, (cx - outer, cy - outer))


def fan(cx, cy, inner, outer, start, end):
    def has(x, y):
        bearing = math.degrees(math.atan2(x - cx, cy - y))
        return inner < math.hypot(x - cx, y - cy) < outer and (bearing - start) % 360 < end - start

    rim = [(radius, math.radians(angle)) for radius in (inner, outer) for angle in range(start, end + 1)]
    corner = min(cx + r * math.sin(a) for r, a in rim), min(cy - r * math.cos(a) for r, a in rim)
    return Shape(f"fan {cx},{cy} {inner} {outer} {start} {end}", has, corner)


def polygon(*corners):
    @functools.cache
    def crossings(y):
        edges = zip(corners, corners[1:] + corners[:1])
        return [ax + (bx - ax) * (y - ay) / (by - ay) for (ax, ay), (bx, by) in edges if (ay > y) != (by > y)]

    def has(x, y):
        return sum(crossing > x for crossing in crossings(y)) % 2 == 1

    return Shape(f"polygon {spelled(corners)}", has, tuple(map(min, zip(*corners))))


def curve(*points):
    def catmull_rom(a, b, c, d, t):
        return b + ((c - a) * t + (2 * a - 5 * b + 4 * c - d) * t**2 + (3 * b - a - 3 * c + d) * t**3) / 2

    spans = [[points[i - back] for back in (3, 2, 1, 0)] for i in range(len(points))]
    corners = [tuple(catmull_rom(*axis, t / 200) for axis in zip(*span)) for span in spans for t in range(200)]
    return polygon(*corners)._replace(words=f"curve {spelled(points)}")


def spelled(points):
    return " ".join(f"{x},{y}" for x, y in points)


def around(point, reach):
    return [(point[0] + dx, point[1] + dy) for dx in (-reach, reach) for dy in (-reach, reach)]


def check(name, outline, bare=()):
    design = f"outline {outline.words}\nmaze everywhere ridge {RIDGE}\n"
    design += "".join(f"bare {shape.words}\n" for shape in bare)
    piece = Piece(name, design, [start - RIDGE for start in outline.corner], PIXEL)
    check_svg(piece)
    check_preview(piece, outline.has)

    for at in piece.ridges:
        center = piece.center(at)
        assert outline.has(*center), f"{name}: {center} is outside"
        if any(other not in piece.ridges for other in beside(*at)):
            assert all(outline.has(*corner) for corner in around(center, PIXEL / 2)), f"{name}: {center} crosses"

        for shape in bare:
            assert not any(shape.has(*point) for point in around(center, PIXEL / 2)), f"{name}: {center} is bare"

    # A stencil that left out part of the design would pass all of that.
    step = round(RIDGE / PIXEL)
    grown = {(x // step, y // step) for x, y in piece.ridges}
    for x in range(piece.width // step):
        for y in range(piece.height // step):
            corners = around(piece.center((x * step, y * step)), RIDGE)
            if all(outline.has(*point) and not any(shape.has(*point) for shape in bare) for point in corners):
                assert grown & {(x, y), (x - 1, y), (x, y - 1), (x - 1, y - 1)}, f"{name}: {corners} is empty"


# No shape is its own mirror image about the design's axes.
check("rectangle", rectangle(-10, 5, 35, 32))
check("circle", circle(7, -3, 19))
check("ring", ring(-4, 9, 15, 28))
check("fan", fan(3, -8, 20, 40, -20, 100))
check("wide-fan", fan(0, 0, 0, 22, 130, 400))
check("polygon", polygon((0, 0), (50, 8), (24, 18), (38, 42), (3, 30)))
check("curve", curve((0, 20), (15, 0), (48, 6), (32, 20), (44, 40), (12, 38)))
check(
    "bare",
    rectangle(0, 0, 100, 70),
    [
        rectangle(-5, 6, 14, 20),
        circle(30, 14, 8),
        ring(68, 22, 13, 17),
        fan(8, 66, 16, 26, -10, 70),
        polygon((40, 42), (58, 47), (48, 51), (52, 64)),
        curve((70, 50), (88, 46), (93, 62), (80, 57)),
    ],
)
