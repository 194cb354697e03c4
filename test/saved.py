# Runs $PROGRAM on a design, and reads what it saved, with none of the program's own code.
import math
import os
import re
import subprocess


class Piece:
    """`corner` is where the pictures' top left should be, and `pixel` a pixel's side, in mm."""

    def __init__(self, name, design, corner, pixel, options=()):
        with open(f"{name}.coral", "w") as file:
            file.write(design)
        command = [os.environ["PROGRAM"], f"{name}.coral", "--out", name, *options]
        self.report = subprocess.check_output(command, text=True)
        self.name, self.corner, self.pixel = name, corner, pixel

        self.width, self.height, stencil = read_ppm(f"{name}/stencil.ppm")
        self.levels = stencil[::3]
        assert set(self.levels) == {0, 255} and self.levels == stencil[1::3] == stencil[2::3], name
        self.ridges = {(i % self.width, i // self.width) for i, level in enumerate(self.levels) if level == 0}

    def center(self, at):
        return tuple(start + (steps + 0.5) * self.pixel for start, steps in zip(self.corner, at))

    def pixels(self):
        return ((x, y) for y in range(self.height) for x in range(self.width))

    def measured(self, line):
        return float(re.search(rf"^line {line}, .* measured (\S+) mm", self.report, re.MULTILINE)[1])


def read_ppm(path):
    with open(path, "rb") as file:
        magic, size, depth, data = file.read().split(b"\n", 3)
    width, height = map(int, size.split())
    assert (magic, depth, len(data)) == (b"P6", b"255", 3 * width * height), path
    return width, height, data


def beside(x, y):
    return (x - 1, y), (x + 1, y), (x, y - 1), (x, y + 1)


def patches(pixels):
    """Splits pixels into lists that are joined side to side."""
    unseen = set(pixels)
    while unseen:
        patch = [unseen.pop()]
        for at in patch:
            for other in beside(*at):
                if other in unseen:
                    unseen.remove(other)
                    patch.append(other)
        yield patch
