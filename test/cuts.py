#!/usr/bin/env python3
"""Runs the built program on painted cuts, and compares its answers with what was painted."""
import collections
import functools
import os
import random
import subprocess
import sys

sys.dont_write_bytecode = True
sys.path.insert(0, os.path.join(os.path.dirname(os.path.abspath(__file__)), "..", "example"))
import reel
import street

REEL_FRAMES = 84

TIMELINE = """\
frames  motion  where                                          drawing
1-48    hold    at 0,0                                         street
1-24    slide   from 330,125 to 54,125, -12,+0 every frame     bus
1-12    hold    at 390,160                                     mouth_shut
1-48    cycle   from 10,135 to 240,135, +40,+0 every 8 frames  walk1 x2, walk2 x2, walk3 x2, walk2 x2
13-33   cycle   at 390,160                                     mouth_open x3, mouth_shut x3
34-42   hold    at 390,160                                     mouth_shut
37-42   slide   from 415,25 to 415,175, +0,+30 every frame     leaf
43-48   hold    at 390,160                                     mouth_open or mouth_shut
43-48   hold    at 415,205                                     leaf
"""


def run(folder, *options, timeout=None):
    command = [os.environ["PROGRAM"], f"{folder}/drawings", f"{folder}/frames", *options]
    return subprocess.run(command, check=True, stdout=subprocess.PIPE, text=True, timeout=timeout).stdout


def sightings_in(folder, share=50, level=None):
    """Returns each sighting's possibilities, as (frame, drawing, x, y). It leaves out unlisted ones."""
    sightings = collections.defaultdict(set)
    only = ["--only", level] if level else []
    for row in run(folder, "--sheet", "--visible", str(share), *only).splitlines()[1:]:
        frame, _, number, name, x, y, visible, painted, verdict = row.split("\t")
        if verdict == "unlisted" or (level and verdict == "nothing"):
            continue
        assert 100 * int(visible) >= share * int(painted), row
        sightings[frame, number].add((int(frame) - 1, name, int(x), int(y)))
    return list(sightings.values())


def test_sample():
    street.write_cut("sample")
    assert run("sample") == TIMELINE, run("sample")


def test_full_size():
    """Frames of 1920 by 1080, and 200 unused poses that look like the walker."""
    street.write_cut("large", frames=48, scale=4, spares=200)
    painted = {(frame, *layer) for frame in range(48) for layer in street.layers(frame, 4)}
    sightings = sightings_in("large")
    assert len(sightings) == len(painted)
    assert painted <= set().union(*sightings)
    assert all(name.startswith("mouth") for each in sightings if len(each) > 1 for _, name, *_ in each)


def test_crowd():
    """Seven drawings in one palette, thrown over each other, the edges and three unlisted posts."""
    street.write_cut("crowd", frames=0, scale=3, spares=6)
    drawings, dice = street.paint_drawings(3, 6), random.Random(5)
    drawings["post"] = street.post(3)
    cast = [name for name in drawings if name not in ("street", "post")]
    painted, plain_to_see = set(), set()
    for frame in range(200):
        layers = [(dice.choice(cast), dice.randrange(-60, 1260), dice.randrange(180, 480)) for _ in range(7)]
        layers[6:6] = [("post", dice.randrange(1440), 210) for _ in range(3)]
        layers.insert(0, ("street", 0, 0))
        picture, owners = street.Cel(480, 270, 3), street.Cel(480, 270, 3)
        for owner, (name, x, y) in enumerate(layers):
            picture.lay(drawings[name], x, y)
            for row, left, paint in drawings[name].runs:
                owners.span(y + row, x + left, x + left + len(paint), bytes([owner]) * len(paint))
        picture.save(f"crowd/frames/{frame + 1}.pgm")
        for owner, (name, x, y) in enumerate(layers):
            painted.add((frame, name, x, y))
            area = sum(len(paint) for _, _, paint in drawings[name].runs)
            if name != "post" and 2 * owners.pixels.count(owner) >= area:
                plain_to_see.add((frame, name, x, y))

    # Chance can still paint a whole patch of the wrong drawing, so a crowd isn't quite exact.
    sightings = sightings_in("crowd")
    missed = plain_to_see - set().union(*sightings)
    false = [each for each in sightings if not each & painted]
    print(f"{len(sightings)} sightings, {len(false)} false, {len(missed)} missed")
    assert len(sightings) > 1000
    assert 500 * len(false) <= len(sightings), false
    assert 500 * len(missed) <= len(sightings), missed


def test_horizon():
    """Sky over sea passes the check at over 1,000 places, and each is weighed against the right one."""
    for part in ("drawings", "frames"):
        os.makedirs(f"horizon/{part}")
    picture = street.Cel(480, 270, 4, street.SKY)
    picture.lay(street.Cel(480, 135, 4, street.GLASS), 0, 540)
    picture.save("horizon/drawings/sea.pgm")
    picture.lay(street.post(4), 900, 200)
    picture.save("horizon/frames/1.pgm")
    assert sightings_in("horizon") == [{(0, "sea", 0, 0)}]


@functools.cache
def painted_reel():
    """Paints the reel for whichever test asks first, and returns its folder."""
    reel.write_reel("reel", frames=REEL_FRAMES)
    return "reel"


def test_reel():
    """A still cut and the start of a pan, from the sequence that the program is tuned on."""
    folder = painted_reel()
    painted = {(frame, *layer) for frame in range(REEL_FRAMES) for layer in reel.layers(frame)}
    sightings = sightings_in(folder, 30)
    assert all(len(each) == 1 for each in sightings)
    assert "?" not in run(folder, "--visible", "30")
    found = set().union(*sightings)
    assert found <= painted, found - painted

    # In these frames, a character is mostly behind a walker.
    hidden = [(0, "c0"), (1, "c0"), (2, "c0"), (44, "a6"), (75, "c3"), (76, "c3"), (77, "c3")]
    assert sorted(each[:2] for each in painted - found) == hidden


def test_reel_exposure():
    """The reel's levels come out as they were laid, and its post, which isn't listed, is unexplained."""
    folder = painted_reel()
    tables = run(folder, "--visible", "30", "--exposure").split("\n\n")
    (header, *rows), (_, *coverings) = ([row.split("\t") for row in each.splitlines()] for each in tables)
    assert header == ["frame", "pan", "still", "c", "d", "a", "b", "unexplained"], header
    assert len(coverings) == 12
    assert all(header.index(front) > header.index(back) for front, back, _ in coverings), coverings

    listed, above = set(), None
    for frame, row in enumerate(rows):
        above = [above[i] if cell == "|" else cell for i, cell in enumerate(row)]
        for cell in above[1:-1]:
            if cell != "-":
                name, place = cell.split(" at ")
                listed.add((frame, name, *map(int, place.split(","))))
    assert listed == set().union(*sightings_in(folder, 30))
    assert rows[3][-1] == "52947 from 604,121 to 659,1079", rows[3]


def test_reel_levels():
    """Each of the reel's characters has just its own sightings. One that's never hidden walks unbroken."""
    folder = painted_reel()
    whole = sightings_in(folder, 30)
    for level in "abcd":
        own = [each for each in whole if any(name.startswith(level) for _, name, *_ in each)]
        assert own and sightings_in(folder, 30, level) == own, level
    lines = run(folder, "--visible", "30", "--only", "b").splitlines()[1:]
    assert lines[0].split()[:2] == ["1-72", "cycle"], lines


def test_pan():
    """A pan along an avenue of twice the frame's width. The street is like it, and is in no frame."""
    for part in ("drawings", "frames"):
        os.makedirs(f"pan/{part}")
    avenue, dice = street.Cel(960, 270, 4, street.SKY), random.Random(4)
    for x in range(30, 960, 70):
        avenue.shape(x, 170, dice.uniform(28, 34), dice.uniform(90, 160), street.WALL, 14)
        for y in range(90, 150, 26):
            for side in (-13, 13):
                avenue.shape(x + side, y, dice.uniform(6, 9), dice.uniform(7, 10), street.GLASS, 5)
    avenue.shape(480, 230, 900, 66, street.ROAD, 6)
    walks, post = [street.walker(4, stride) for stride in (0.1, 0.3, 0.5)], street.post(4)
    for name, cel in zip(("avenue", "street", "walk1", "walk2", "walk3"), (avenue, street.street(4), *walks)):
        cel.save(f"pan/drawings/{name}.pgm")
    for t in range(72):
        picture = street.Cel(480, 270, 4)
        picture.lay(avenue, -20 * t, 0)
        picture.lay(walks[t // 2 % 3], 200, 420)
        picture.lay(walks[t // 3 % 3], 1400, 340)
        picture.lay(post, 900, 280)
        picture.save(f"pan/frames/{t + 1}.pgm")

    def lines(*options):
        return [" ".join(line.split()) for line in run("pan", *options).splitlines()[1:]]

    cycles = [
        "1-72 cycle at 1400,340 walk1 x3, walk2 x3, walk3 x3",
        "1-72 cycle at 200,420 walk1 x2, walk2 x2, walk3 x2",
    ]
    assert lines("--visible", "30") == ["1-72 slide from 0,0 to -1420,0, -20,+0 every frame avenue", *cycles]
    assert lines() == cycles, lines()


def test_late_change():
    """A held frame is only searched once, but one that differs in its last pixel isn't held."""
    for part in ("drawings", "frames"):
        os.makedirs(f"held/{part}")
    picture = street.street(2)
    picture.save("held/drawings/street.pgm")
    area, last = len(picture.pixels), picture.pixels[-1]
    for frame in range(64):
        picture.pixels[-1] = street.POST if frame % 3 == 2 else last
        picture.save(f"held/frames/{frame}.pgm")
    counts = [int(row.split("\t")[6]) for row in run("held", "--sheet").splitlines()[1:]]
    assert counts == [area - (frame % 3 == 2) for frame in range(64)], counts


def brick_wall(length, width, height):
    wall = street.Cel(length, 1080, 1, street.LINE)
    for y in range(0, 1080, height):
        for x in range(-width, length, width):
            wall.shape(x + y // height % 2 * width // 2, y + height / 2, width / 2, height / 2, street.WALL, 40)
    wall.shape(900, 300, 100, 100, street.GLASS, 6)
    return wall


def plain_door(width, height):
    door = street.Cel(width, height, 1)
    door.shape(width / 2, height / 2, width / 2, height / 2, street.WALL, 40)
    return door


def expect_door(folder, drawings, x, y, *options, post=None):
    """The door takes under a second. The limit leaves room for a slow machine, and stops a runaway."""
    for part in ("drawings", "frames"):
        os.makedirs(f"{folder}/{part}")
    for name, cel in drawings.items():
        cel.save(f"{folder}/drawings/{name}.pgm")
    picture = street.Cel(480, 270, 4)
    picture.lay(drawings["wall"], 0, 0)
    picture.lay(drawings["door"], x, y)
    if post:
        picture.lay(street.post(4), *post)
    picture.save(f"{folder}/frames/1.pgm")
    rows = run(folder, "--only", "door", "--sheet", *options, timeout=5).splitlines()[1:]
    places = [(int(row[4]), int(row[5])) for row in map(str.split, rows) if row[3] == "door"]

    # A post's outline on the bricks is just like the edge of another door.
    assert (x, y) in places and (post or len(rows) == 1), (folder, rows)


def test_door():
    """A door with nothing but straight edges, which the bricks have too. The long wall misses the share."""
    expect_door("wall", {"wall": brick_wall(1920, 60, 24), "door": plain_door(200, 400)}, 1205, 503)
    expect_door("longwall", {"wall": brick_wall(5000, 200, 100), "door": plain_door(200, 400)}, 1205, 503)


def test_any_door():
    """Other doors and bricks, behind a post or not, with the wall listed or not, and with a spare wall."""
    dice = random.Random(3)
    for number in range(8):
        bricks = dice.randrange(60, 200), dice.randrange(24, 100)
        width, height = dice.randrange(150, 300), dice.randrange(250, 450)
        drawings = {"wall": brick_wall(5000, *bricks), "door": plain_door(width, height)}
        if number >= 4:
            drawings["spare"] = brick_wall(2500, 90, 36)
        x, y = dice.randrange(1050, 1600), dice.randrange(400, 600)
        post = (x + dice.randrange(-20, width - 30), 200) if number % 4 >= 2 else None
        expect_door(f"door{number}", drawings, x, y, "--visible", ("50", "30")[number % 2], post=post)


test_sample()
test_full_size()
test_crowd()
test_horizon()
test_reel()
test_reel_exposure()
test_reel_levels()
test_pan()
test_late_change()
test_door()
test_any_door()
