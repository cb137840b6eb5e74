#!/usr/bin/env python3
"""Paints a sample cut: street.py FOLDER [FRAMES [SCALE [SPARES]]]

A walker crosses in front of a street and behind a post, a bus slides by, and a neighbor talks until
a falling leaf hides her mouth. It writes FOLDER/drawings and FOLDER/frames. A frame is 480 by 270
times SCALE, and SPARES is a number of extra poses that look like the walker but are never used.
"""
import math
import os
import random
import re
import sys

CLEAR, LINE, SKY, ROAD, WALL, GLASS, SKIN, HAIR, COAT, SHADE, SHOE, BUS, LIP, LEAF, POST = range(15)


class Cel:
    """Shapes are given in units, and a unit is `scale` pixels."""

    def __init__(self, width, height, scale, color=CLEAR):
        self.scale, self.width, self.height = scale, width * scale, height * scale
        self.pixels = bytearray([color]) * (self.width * self.height)
        self.runs = None

    def span(self, y, left, right, paint):
        """Copies the part of `paint`, which runs from left to right, that's inside the cel."""
        start, end = max(left, 0), min(right, self.width)
        if 0 <= y < self.height and start < end:
            row = y * self.width
            self.pixels[row + start : row + end] = paint[start - left : end - left]

    def shape(self, x, y, rx, ry, color, roundness=2.0, lean=0.0):
        """Paints an outlined oval, which is closer to a box as its roundness grows."""
        x, y, line = x * self.scale, y * self.scale, (self.scale + 1) // 2
        for inset, ink in ((0, LINE), (line, color)):
            a, b = rx * self.scale - inset, ry * self.scale - inset
            for row in range(math.ceil(y - b), math.ceil(y + b)):
                half = a * max(0, 1 - abs((row - y) / b) ** roundness) ** (1 / roundness)
                middle = x + lean * (row - y)
                left, right = round(middle - half), round(middle + half)
                self.span(row, left, right, bytes([ink]) * (right - left))

    def lay(self, cel, x, y):
        """Lays a finished cel on this one. The position is in pixels."""
        if cel.runs is None:
            rows = (cel.pixels[at : at + cel.width] for at in range(0, len(cel.pixels), cel.width))
            cel.runs = [
                (row, run.start(), run.group())
                for row, pixels in enumerate(rows)
                for run in re.finditer(b"[^\0]+", bytes(pixels))
            ]
        for row, left, paint in cel.runs:
            self.span(y + row, x + left, x + left + len(paint), paint)

    def save(self, path):
        with open(path, "wb") as file:
            file.write(b"P5 %d %d 255\n" % (self.width, self.height) + self.pixels)


def street(scale):
    cel, dice = Cel(480, 270, scale, SKY), random.Random(1)
    for x in range(30, 480, 70):
        height = dice.uniform(90, 160)
        cel.shape(x, 170, dice.uniform(28, 34), height, WALL, 14)
        for y in range(int(190 - height), 150, 26):
            for side in (-13, 13):
                cel.shape(x + side, y, dice.uniform(6, 9), dice.uniform(7, 10), GLASS, 5)
    cel.shape(240, 230, 400, 66, ROAD, 6)
    return cel


def walker(scale, stride, nod=0.0):
    cel = Cel(90, 130, scale)
    for lean in (stride, -stride):
        cel.shape(45 + lean * 20, 102, 6, 22, SHADE, 3, lean)
        cel.shape(48 + lean * 40, 123, 9, 5, SHOE)
    cel.shape(45, 64, 16, 28, COAT, 3)
    cel.shape(45 - stride * 18, 64, 5, 20, SHADE, 3, -stride)
    cel.shape(44 + nod, 21, 18, 18, HAIR)
    cel.shape(49 + nod, 26, 13, 13, SKIN)
    cel.shape(54 + nod, 24, 2.5, 3.5, GLASS)
    return cel


def neighbor(scale, mouth):
    cel = Cel(80, 110, scale)
    cel.shape(40, 88, 30, 21, LIP, 3)
    cel.shape(40, 36, 31, 33, HAIR)
    cel.shape(40, 44, 23, 26, SKIN)
    for x in (30, 50):
        cel.shape(x, 40, 4, 6, GLASS)
    cel.shape(40, 58, 6, mouth, LIP)
    return cel


def post(scale):
    """This one is missing from the drawings, so it's only a cover."""
    cel = Cel(14, 200, scale)
    cel.shape(7, 110, 6, 110, POST, 8)
    return cel


def paint_drawings(scale, spares):
    bus, leaf = Cel(150, 70, scale), Cel(30, 26, scale)
    bus.shape(75, 30, 73, 27, BUS, 7)
    for x in range(22, 140, 26):
        bus.shape(x, 22, 10, 9 + x / 60, GLASS, 5)
    for x in (35, 115):
        bus.shape(x, 57, 11, 11, SHOE)
    leaf.shape(15, 13, 13, 11, LEAF, 1.7, 0.2)
    leaf.shape(15, 13, 2, 8, COAT, 2, 0.4)
    drawings = {"street": street(scale), "bus": bus, "leaf": leaf}
    drawings |= {"mouth_shut": neighbor(scale, 2), "mouth_open": neighbor(scale, 5)}
    drawings |= {f"walk{n + 1}": walker(scale, stride) for n, stride in enumerate((0.1, 0.3, 0.5))}
    dice = random.Random(2)
    for n in range(spares):
        drawings[f"spare{n + 1}"] = walker(scale, dice.uniform(0, 0.6), dice.uniform(1, 6))
    return drawings


def layers(frame, scale):
    """Returns each drawing in a frame and its place, from the bottom up. It repeats every 48."""
    t = frame % 48
    mouth = "mouth_open" if 12 <= t < 36 and t // 3 % 2 == 0 else "mouth_shut"
    placed = [("street", 0, 0)]
    if t < 24:
        placed.append(("bus", 330 - 12 * t, 125))
    placed.append((f"walk{(1, 2, 3, 2)[t // 2 % 4]}", 10 + 10 * (t // 2), 135))
    placed.append((mouth, 390, 160))
    if t >= 36:
        placed.append(("leaf", 415, min(205, 25 + 30 * (t - 36))))
    return [(name, x * scale, y * scale) for name, x, y in placed]


def write_cut(folder, frames=48, scale=1, spares=0):
    drawings = paint_drawings(scale, spares)
    for part in ("drawings", "frames"):
        os.makedirs(f"{folder}/{part}", exist_ok=True)
    for name, cel in drawings.items():
        cel.save(f"{folder}/drawings/{name}.pgm")
    cover = post(scale)
    for frame in range(frames):
        picture = Cel(480, 270, scale)
        for name, x, y in layers(frame, scale):
            picture.lay(drawings[name], x, y)
        picture.lay(cover, 170 * scale, 70 * scale)
        picture.save(f"{folder}/frames/{frame + 1}.pgm")


if __name__ == "__main__":
    if not 2 <= len(sys.argv) <= 5:
        sys.exit(__doc__)
    write_cut(sys.argv[1], *map(int, sys.argv[2:]))
