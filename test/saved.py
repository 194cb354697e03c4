# Runs $PROGRAM on a design, and reads what it saved, with none of the program's own code.
import collections
import filecmp
import itertools
import math
import os
import re
import subprocess


def attempt(name, design, *options):
    """Asks for the pictures in the folder `name`, and returns how the run ended."""
    with open(f"{name}.coral", "w") as file:
        file.write(design)
    command = [os.environ["PROGRAM"], f"{name}.coral", "--out", name, *options]
    return subprocess.run(command, text=True, capture_output=True)


def run(name, design, *options):
    """The same for a run that has to succeed. Returns the report."""
    result = attempt(name, design, *options)
    assert result.returncode == 0, result
    return result.stdout


def check_same_pictures(first, second):
    for picture in "stencil.ppm", "stencil.svg", "preview.ppm":
        assert filecmp.cmp(f"{first}/{picture}", f"{second}/{picture}", shallow=False), f"{picture} differs"


class Piece:
    """`corner` is where the pictures' top left should be, and `pixel` a pixel's side, in mm."""

    def __init__(self, name, design, corner, pixel, options=()):
        self.report = run(name, design, *options)
        self.name, self.corner, self.pixel = name, corner, pixel

        self.width, self.height, stencil = read_ppm(f"{name}/stencil.ppm")
        self.levels = stencil[::3]
        assert set(self.levels) == {0, 255} and self.levels == stencil[1::3] == stencil[2::3], name
        self.ridges = {(i % self.width, i // self.width) for i, level in enumerate(self.levels) if level == 0}

    def center(self, at):
        return tuple(start + (steps + 0.5) * self.pixel for start, steps in zip(self.corner, at))

    def pixels(self):
        return ((x, y) for y in range(self.height) for x in range(self.width))

    def measured(self, line):
        return float(re.search(rf"^line {line}, .* measured (\S+) mm", self.report, re.MULTILINE)[1])

    def specks_counted(self):
        return int(re.search(r"cleaned away (\d+)", self.report)[1])

    def is_speck(self, patch, speck):
        """Whether it's smaller than a dot `speck` mm wide, once it has lost half a pixel in the SVG."""
        return len(patch) - 0.5 < math.pi / 4 * (speck / self.pixel) ** 2


def read_ppm(path):
    with open(path, "rb") as file:
        magic, size, depth, data = file.read().split(b"\n", 3)
    width, height = map(int, size.split())
    assert (magic, depth, len(data)) == (b"P6", b"255", 3 * width * height), path
    return width, height, data


def beside(x, y):
    return (x - 1, y), (x + 1, y), (x, y - 1), (x, y + 1)


def patches(pixels):
    """Splits pixels into lists that are joined side to side."""
    unseen = set(pixels)
    while unseen:
        patch = [unseen.pop()]
        for at in patch:
            for other in beside(*at):
                if other in unseen:
                    unseen.remove(other)
                    patch.append(other)
        yield patch


def specks_in(piece, ridges, speck):
    """The specks of either color that the flat piece would have with these ridges."""
    return [patch for patch in [*patches(ridges), *patches(set(piece.pixels()) - ridges)] if piece.is_speck(patch, speck)]


def check_no_specks(piece, speck):
    specks = specks_in(piece, piece.ridges, speck)
    assert not specks, f"{piece.name}: there's a speck at {specks[0][0]}"


def check_svg(piece):
    """Fills the SVG as a viewer would, and compares it with stencil.ppm at every pixel's center."""
    with open(f"{piece.name}/stencil.svg") as file:
        svg = file.read()

    # Nothing else is allowed in it, since a transform or a second shape would change what's drawn.
    width, height = 2 * piece.width, 2 * piece.height
    parts = re.fullmatch(
        rf"<svg xmlns='http://www.w3.org/2000/svg' width='(\S+)mm' height='(\S+)mm' viewBox='0 0 {width} {height}'>\n"
        rf"<rect width='{width}' height='{height}' fill='white'/>\n"
        r"<path fill='black' fill-rule='evenodd' d='\n((?:M[-\d ]+l[-\d ]+z\n)+)'/>\n</svg>\n",
        svg,
    )
    assert parts, f"{piece.name}: the SVG isn't one black path on white"
    assert math.isclose(float(parts[1]), piece.width * piece.pixel), piece.name
    assert math.isclose(float(parts[2]), piece.height * piece.pixel), piece.name

    # A unit is half a pixel, so the centers are at odd numbers.
    crossings = collections.defaultdict(list)
    for loop in parts[3].splitlines():
        numbers = [int(word) for word in re.findall(r"-?\d+", loop)]
        corners = list(zip(itertools.accumulate(numbers[::2]), itertools.accumulate(numbers[1::2])))
        for (ax, ay), (bx, by) in zip(corners, corners[1:] + corners[:1]):
            for y in range(min(ay, by) // 2, max(ay, by) // 2):
                crossings[y].append(ax + (bx - ax) * (2 * y + 1 - ay) / (by - ay))

    filled = set()
    for y, row in crossings.items():
        ends = [math.ceil((x - 1) / 2) for x in sorted(row)]
        filled.update((x, y) for start, end in zip(ends[::2], ends[1::2]) for x in range(start, end))
    assert filled == piece.ridges, f"{piece.name}: the SVG differs at {len(filled ^ piece.ridges)} pixels"


def check_preview(piece, is_inside):
    """Expects pale clay on the stencil's ridges, green glaze between them, and a dark table outside."""
    width, height, colors = read_ppm(f"{piece.name}/preview.ppm")
    assert (width, height) == (piece.width, piece.height), piece.name

    def expected(at):
        return "clay" if at in piece.ridges else "glaze" if is_inside(*piece.center(at)) else "table"

    seen = set()
    for y in range(0, height, 3):
        for x in range(0, width, 3):
            at = 3 * (y * width + x)
            red, green = colors[at], colors[at + 1]
            shown = "glaze" if green > red else "clay" if red > 128 else "table"

            # The preview rounds every edge off, and glaze pools at a ridge's foot, even on the outline.
            near = {expected((x + dx, y + dy)) for dx in (-2, 0, 2) for dy in (-2, 0, 2)}
            if len(near) == 1:
                assert {shown} == near, f"{piece.name}: the preview has {shown} at {x},{y}"
                seen.add(shown)
    assert seen == {"clay", "glaze", "table"}, piece.name


def longest_patch(piece):
    """How far the longest black patch reaches, in mm, in the best of twelve directions."""
    directions = [(math.cos(turn * math.pi / 12), math.sin(turn * math.pi / 12)) for turn in range(12)]
    longest = 0
    for patch in patches(piece.ridges):
        edge = [(x, y) for x, y in patch if (x - 1, y) not in piece.ridges or (x + 1, y) not in piece.ridges]
        for dx, dy in directions:
            along = [x * dx + y * dy for x, y in edge]
            longest = max(longest, max(along) - min(along) + 1)
    return longest * piece.pixel


def bald_circle(piece, radius, across):
    """The center of a circle that's `across` mm wide and has no ridge, on a round piece about 0,0."""
    stride, reach = max(1, int(across / 30 / piece.pixel)), across / 2 / piece.pixel
    steps = range(-int(reach), int(reach) + 1, stride)
    disc = sorted(((dx, dy) for dx in steps for dy in steps if math.hypot(dx, dy) <= reach), key=lambda at: math.hypot(*at))
    for y in range(0, piece.height, stride):
        for x in range(0, piece.width, stride):
            is_on_piece = math.hypot(*piece.center((x, y))) <= radius - across / 2
            if is_on_piece and not any((x + dx, y + dy) in piece.ridges for dx, dy in disc):
                return piece.center((x, y))
