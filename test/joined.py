#!/usr/bin/env python3
# Puts the edges of saved stencils together, and checks that the pattern carries on across the seams.
import math
import statistics

from saved import Piece, beside, check_no_specks, check_svg, patches


class Rectangle:
    def __init__(self, width, height, join):
        self.lines = f"outline rectangle 0,0 {width},{height}\njoin {join}\n"
        self.size, self.corner, self.is_tile = (width, height), (0, 0), join == "all"
        # Each seam is its length, and the point that's `at` along it and `depth` to one side.
        self.seams = [(height, lambda at, depth: (depth % width, at))]
        if self.is_tile:
            self.seams.append((width, lambda at, depth: (at, depth % height)))

    def depth(self, x, y):
        return min(x, y, self.size[0] - x, self.size[1] - y)


class Fan:
    is_tile = False

    def __init__(self, inner, outer, start, end):
        self.lines = f"outline fan 0,0 {inner} {outer} {start} {end}\njoin sides\n"
        self.inner, self.outer, self.start, self.end = inner, outer, math.radians(start), math.radians(end)
        rim = [polar(radius, math.radians(angle)) for radius in (inner, outer) for angle in range(start, end + 1)]
        self.corner = tuple(map(min, zip(*rim)))
        self.seams = [(outer - inner, self.beside_seam)]

    def beside_seam(self, at, depth):
        edge = self.start if depth > 0 else self.end
        return polar(math.hypot(self.inner + at, depth), edge + math.atan2(depth, self.inner + at))

    def depth(self, x, y):
        radius, turn = math.hypot(x, y), (math.atan2(x, -y) - self.start) % math.tau
        to_edge = min(turn, self.end - self.start - turn, 1)
        return min(radius - self.inner, self.outer - radius, radius * to_edge)


def polar(radius, angle):
    return radius * math.sin(angle), -radius * math.cos(angle)


def grow(outline, zones, ridge, speck):
    corner = tuple(start - ridge for start in outline.corner)
    return Piece("made", f"{outline.lines}{zones}\nspeck {speck}\n", corner, min(ridge / 20, 0.2))


def pixel_at(piece, seam, at, depth):
    """`at` and `depth` are in pixels."""
    point = seam[1](at * piece.pixel, depth * piece.pixel)
    return tuple(math.floor((each - start) / piece.pixel) for each, start in zip(point, piece.corner))


def steps(piece, seam, per_pixel=1):
    return [(step + 0.5) / per_pixel for step in range(int(seam[0] / piece.pixel * per_pixel))]


def crossings(piece, seam, side):
    """Where the edges of ridges would reach a seam, from one side. Each has its place, whether black
    comes after it, and its slope."""
    depths, places = (2.3, 3.3, 4.3, 5.3), steps(piece, seam, 4)
    rows = []
    for depth in depths:
        colors = [pixel_at(piece, seam, at, side * depth) in piece.ridges for at in places]
        rows.append([(at, color) for at, color, last in zip(places[1:], colors[1:], colors) if color != last])

    for at, color in rows[0]:
        path = [at]
        for row in rows[1:]:
            path.append(min((other for other, each in row if each == color), key=lambda other: abs(other - path[-1])))
        slope, place = statistics.linear_regression(depths, path)
        yield place, color, abs(slope)


def check_meeting(piece, seam):
    """On a stencil that has had no specks cleaned away."""
    first, second = (list(crossings(piece, seam, side)) for side in (1, -1))

    # An edge that comes in at a slant can't be told from one that bends, and a spot's may turn back
    # within the hairline. So it's the edges that are steep on both sides that are compared.
    first, second = ([(at, color) for at, color, slope in side if slope < 0.8] for side in (first, second))
    misses = [abs(at - other) for at, color in first for other, shade in second if color == shade and abs(at - other) < 10]
    assert len(misses) >= 4, "too few ridges cross the seam"
    assert max(misses) <= 2, f"a ridge is {max(misses):.1f} pixels out of line"


def check_no_frame(piece, seam):
    """Ridges cover about as much right beside the hairline as they do anywhere."""
    for depth in 2.3, -2.3, 8, -8:
        cover = statistics.fmean(pixel_at(piece, seam, at, depth) in piece.ridges for at in steps(piece, seam))
        assert 0.1 < cover < 0.75, f"{cover:.0%} is ridge, {depth} pixels from the seam"


def joined_patches(piece, outline, pixels, color):
    """Splits the pixels of one color into the joined piece's patches, without those at a pot's ends."""
    parts = list(patches(at for at in pixels if (at in piece.ridges) == color))
    owner = {at: part for part in parts for at in part}
    for seam in outline.seams:
        for at in steps(piece, seam, 2):
            ends = [[pixel_at(piece, seam, at, side * depth / 4) for depth in range(4, 12)] for side in (1, -1)]
            a, b = (owner.get(next((each for each in end if each in pixels), None)) for end in ends)
            if a and b and a is not b:
                a, b = sorted((a, b), key=len, reverse=True)
                owner.update((each, a) for each in b)
                a += b
    ends = set() if outline.is_tile else {at for at in pixels if is_at_end(piece, outline, at, pixels)}
    return [part for part in {id(part): part for part in owner.values()}.values() if ends.isdisjoint(part)]


def is_at_end(piece, outline, at, pixels):
    if all(other in pixels for other in beside(*at)):
        return False
    x, y = piece.center(at)
    down, ends = (math.hypot(x, y), (outline.inner, outline.outer)) if isinstance(outline, Fan) else (y, (0, outline.size[1]))
    return min(abs(down - end) for end in ends) < 3 * piece.pixel


def check_specks(piece, raw, outline, speck):
    """`raw` is the same piece with nothing cleaned away. Returns how many of its pinholes lay across a seam."""
    check_no_specks(piece, speck)

    # The surface is the pixels that an outline leaves, once it has its clearance.
    surface = {
        at
        for at in piece.pixels()
        if (depth := outline.depth(*piece.center(at)) / piece.pixel) > 1
        and (depth > 2 or all(outline.depth(*piece.center((at[0] + dx, at[1] + dy))) > 0 for dx in (-1.1, 1.1) for dy in (-1.1, 1.1)))
    }
    assert piece.ridges <= surface, "a ridge is outside, or in the hairline"
    for patch in joined_patches(piece, outline, surface, False):
        assert not piece.is_speck(patch, speck), f"there's a pinhole at {patch[0]}"

    # All that has changed is that pinholes were filled and crumbs erased, and each was counted.
    pinholes = [patch for patch in joined_patches(raw, outline, surface, False) if piece.is_speck(patch, speck)]
    filled = raw.ridges.union(*pinholes)
    crumbs = [patch for patch in patches(filled) if piece.is_speck(patch, speck)]
    assert piece.ridges == filled.difference(*crumbs)
    assert piece.specks_counted() == len(pinholes) + len(crumbs)
    return sum(len(list(patches(patch))) > 1 for patch in pinholes)


BOWL = "maze everywhere ridge 4.5\nmaze circle 0,0 128 ridge 2.5\nspots circle 0,0 96 ridge 2.5"

# Each has its outline, its zones and their widths, and a speck size to try. The bowl is too large for that.
DESIGNS = [
    (Fan(70, 170, -60, 60), BOWL, [4.5, 2.5, 2.5], None),
    (Rectangle(101.3, 87.7, "all"), "maze everywhere ridge 4", [4], 2),
    (Rectangle(40.1, 60, "all"), "maze everywhere ridge 4", [4], 16),
    (Fan(40, 90, 17, 218), "spots everywhere ridge 3", [3], 1.5),
    (Fan(5, 60, -33, 326), "maze everywhere ridge 4", [4], 9),
    (Rectangle(30.25, 120, "sides"), "maze everywhere ridge 3", [3], 8),
]

pinholes_across = 0
for outline, zones, widths, speck in DESIGNS:
    print(outline.lines, flush=True)
    raw = grow(outline, zones, min(widths), 0)
    for line, wish in enumerate(widths, 3):
        assert abs(raw.measured(line) / wish - 1) < 0.05, raw.report
    for seam in outline.seams:
        check_meeting(raw, seam)
        check_no_frame(raw, seam)
    if speck:
        piece = grow(outline, zones, min(widths), speck)
        check_svg(piece)
        pinholes_across += check_specks(piece, raw, outline, speck)
assert pinholes_across > 0, "no pinhole lay across a seam, so that wasn't tried"
