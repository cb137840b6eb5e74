#!/usr/bin/env python3
"""Paints a full-size sequence to time the program on: reel.py FOLDER [FRAMES [GRAIN]]

Its frames are 1920 by 1080, with a new cut every 72. Each shows a background, which pans in every
other cut, and four characters with 50 look-alike poses each. Two of them walk and cross, one is held
for a second at a time, and one changes pose in place. GRAIN is a number of specks to scatter over
each 1920 pixels of background. Search it with --visible 30.
"""
import math
import os
import random
import sys

sys.dont_write_bytecode = True
from street import LINE, Cel

WIDTH, HEIGHT, CUT, POSES = 1920, 1080, 72, 50
POST = 250

# Where each character stands on its own cel.
HOMES = [(500, 700), (1400, 720), (1830, 680), (760, 800)]


def background(width, seed, grain):
    """Hills, houses and bushes. A unit is 4 pixels."""
    dice, units = random.Random(seed), width // 4
    cel = Cel(units, HEIGHT // 4, 4, 2 + seed)

    def ink():
        return dice.randrange(10, 120)

    for x in range(0, units, 45):
        cel.shape(x + dice.uniform(0, 30), dice.uniform(10, 60), dice.uniform(12, 30), dice.uniform(4, 9), 9)
        cel.shape(x, 170, dice.uniform(50, 90), dice.uniform(50, 100), ink())
    for x in range(30, units, 62):
        height, glass = dice.uniform(60, 130), ink()
        cel.shape(x, 180, dice.uniform(22, 30), height, ink(), 14)
        for y in range(int(200 - height), 170, 22):
            for side in (-11, 11):
                cel.shape(x + side, y, dice.uniform(5, 8), dice.uniform(6, 9), glass, 5)
    cel.shape(units / 2, 245, units, 60, ink(), 6)
    for _ in range(units // 6):
        cel.shape(dice.uniform(0, units), dice.uniform(180, 270), dice.uniform(2, 11), dice.uniform(1, 6), ink())
    for _ in range(grain * width // WIDTH):
        cel.pixels[dice.randrange(len(cel.pixels))] = ink()
    return cel


def pose(character, number):
    """About 250 by 550 pixels, on a frame-sized cel. The body stays put, and the limbs move."""
    cel, dice = Cel(WIDTH // 4, HEIGHT // 4, 4), random.Random(100 * character + number)
    x, y = (each / 4 for each in HOMES[character])
    skin, hair, coat, sleeve, trousers, shoe, eye, lip = range(130 + 10 * character, 138 + 10 * character)
    stride = 0.12 + 0.3 * abs(math.sin(math.pi * number / 8)) + dice.uniform(0, 0.08)
    swing, nod = dice.uniform(0.3, 0.7), dice.uniform(-2, 2)
    for side in (1, -1):
        cel.shape(x + side * (5 + stride * 22), y + 41, 7, 25, trousers, 3, side * stride)
        cel.shape(x + side * (6 + stride * 42), y + 64, 9, 5, shoe)
    cel.shape(x, y - 3, 17 + character, 30, coat, 3)
    for button in range(3):
        cel.shape(x + 2, y - 18 + 13 * button, 2, 2, eye)
    for side in (1, -1):
        cel.shape(x + side * (13 + swing * 10), y - 8, 5, 19, sleeve, 3, side * swing)
        cel.shape(x + side * (13 + swing * 21), y + 11, 4.5, 4.5, skin)
    cel.shape(x + nod, y - 50, 19, 19, hair)
    cel.shape(x + nod + 2, y - 45, 14, 14, skin)
    for side in (1, -1):
        cel.shape(x + nod + 2 + 6 * side, y - 48, 2.5, 3.5, eye)
    cel.shape(x + nod + 2, y - 38, 4, 1 + number % 5 / 2, lip)
    return cel


def layers(frame):
    """Returns each drawing in a frame and its cel's place, from the bottom up."""
    cut, t = divmod(frame, CUT)
    return [
        ("pan", -(40 * cut + 17 * t), 0) if cut % 2 else ("still", 0, 0),
        (f"c{(3 * cut + t // 24) % POSES}", -20 * (cut % 3), 0),
        (f"d{(7 * cut + t // 3) % POSES}", 31 * cut, 9 * (cut % 4)),
        (f"a{(8 * cut + t // 2 % 8) % POSES}", 44 * (t // 2) - 500, 0),
        (f"b{(6 * cut + t // 3 % 6) % POSES}", 450 - 63 * (t // 3), 5 * cut),
    ]


def write_reel(folder, frames=720, grain=0):
    for part in ("drawings", "frames"):
        os.makedirs(f"{folder}/{part}", exist_ok=True)
    drawings = {"still": background(WIDTH, 0, grain), "pan": background(2 * WIDTH, 1, grain)}
    for character, letter in enumerate("abcd"):
        drawings |= {f"{letter}{number}": pose(character, number) for number in range(POSES)}
    for name, cel in drawings.items():
        cel.save(f"{folder}/drawings/{name}.pgm")
    post = Cel(16, 270, 4)
    post.shape(8, 160, 7, 130, POST, 8)
    for frame in range(frames):
        picture = Cel(WIDTH // 4, HEIGHT // 4, 4, LINE)
        for name, x, y in layers(frame):
            picture.lay(drawings[name], x, y)
        picture.lay(post, 600 + 97 * (frame // CUT), 0)
        picture.save(f"{folder}/frames/{frame + 1}.pgm")


if __name__ == "__main__":
    if not 2 <= len(sys.argv) <= 4:
        sys.exit(__doc__)
    write_reel(sys.argv[1], *map(int, sys.argv[2:]))
