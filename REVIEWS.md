# Reviews
The bugs below are fixed, except for the second review's fourth, the drifting cycle.

## 2027-01-08, of ca47e35
I found three bugs, all in how a drawing is weighed against its rivals. I saw no wrong count and no panic.

I tried 4,000 painted frames against what was really laid, on still and panning backgrounds; mouths
laid over faces; drawings filed twice or contained in others; patterned backgrounds at 1920 by 1080;
16 odd motions, and cuts of up to 30,000 frames; damaged, odd and 16-bit files; links, pipes and
awkward names; the options' extremes; and the reel, at four shares and on one core.

### Bugs
Run this from the project's top. It paints a cut for each bug, to be read with the default options, as
in `tmp/main tmp/pan/d tmp/pan/f`.

```python
import os, sys
sys.path.insert(0, "example")
from street import *

def cut(name, drawings, frames):
    for part in "df": os.makedirs(f"tmp/{name}/{part}", exist_ok=True)
    for title, cel in drawings.items(): cel.save(f"tmp/{name}/d/{title}.pgm")
    for number, layers in enumerate(frames, 1):
        frame = Cel(480, 270, 1)
        for title, x, y in layers: frame.lay(drawings[title], x, y)
        frame.save(f"tmp/{name}/f/{number}.pgm")

bg, man = street(1), walker(1, 0.3)
long = Cel(1440, 270, 1, SKY); long.lay(bg, 0, 0)
bag = Cel(90, 130, 1); bag.shape(24, 64, 14, 20, ROAD); bag.lay(man, 0, 0)
cut("pan", {"BG": long, "A1": man, "A2": bag}, [[("BG", -10 * t, 0), ("A1", 100, 135)] for t in range(4)])
shadow = Cel(90, 130, 1)
for y in range(118, 130): shadow.span(y, 10, 80, bytes([ROAD]) * 70)
shadow.lay(man, 0, 0)
cut("flat", {"BG": bg, "A1": man, "A2": shadow}, [[("BG", 0, 0), ("A1", 100, 130)]])
ball = Cel(30, 30, 1); ball.shape(15, 15, 12, 12, WALL); ball.shape(15, 15, 3, 3, 20)
cut("ball", {"BG": bg, "ball": ball}, [[("BG", 0, 0), ("ball", 10 + 15 * t, 200)] for t in range(24)])
```

1. **On a pan, a figure in plain sight is `found` as the wrong pose** (`tmp/pan`). Each frame is just BG
   and all of A1. A2 is A1 with an outlined bag of the road's color, and is in no frame.
   - Right: `A1`, or at least `A1 or A2`. All that A2 gains is the background's own paint, and the bag's
     outline isn't there. NOTES.md says that a flat area of the same color doesn't tip a tie.
   - Seen: `1-4 hold at 100,135 A2`, and exit 0. The sheet has A2 `found` with 4040 of 4103 pixels, and
     never names A1. With `--visible 30`, which lists BG, the same frames give `A1 or A2`.
2. **Flat color alone picks one of two wholly visible drawings** (`tmp/flat`). The frame is BG and A1. A2
   is A1 with a flat shadow of the road's color, so laying either gives the very same frame.
   - Right: `A1 or A2`. SPEC.md says that flat patches are never evidence, and that equal fits are both
     listed. By NOTES.md they're equal, since A2 shows no patch of its own.
   - Seen: A2 alone, `found` with 4005 of 4005 pixels, and exit 0. At its smallest, with
     `--patch-size 2`: A1 has the rows `1 2` and `3 4`, A2 has `1 2 0 9` and `3 4 0 9`, and the frame has
     `1 2 9 9` and `3 4 9 9`.
3. **A wholly visible drawing gets `or ?` when nothing else could be there** (`tmp/ball`). A ball of the
   walls' color rolls along the road. BG is the only other drawing, it's found at 0,0, and it has none
   of the color of the ball's middle.
   - Right: one line, `1-24 slide from 10,200 to 355,200, +15,+0 every frame ball`. README.md keeps
     `or ?` for a drawing that fits as well, and NOTES.md says that an echo casts no doubt on a wholly
     visible one.
   - Seen: five lines for the ball, three of them holds, with `ball or ?` in frames 2-6 and 23.
     `--exposure` leaves those frames out of `ball BG`, though it has nothing unexplained.
   - It's common where colors are shared: 898 of the 25,596 sightings in my painted frames were wholly
     visible and had `or ?`. So did mouths of the color of the speaker's coat, which `--exposure` then
     put to the left of the background.

### For the owner to decide
These keep to the rules as they're written, but could hurt a user. I saw each one.
- **Shift-JIS names run levels together.** `歩き1.pgm` and `走り2.pgm` in that encoding both print as `�`s,
  so they share a column, and `--only` with either level gives both, with exit 0.
- **A fast cycle becomes holds.** Three drawings 12 pixels wide, which take turns and move 20 pixels a
  frame, give a hold for every frame. Neither README.md nor NOTES.md warns of it.
- **Rain hides everything.** With a one-pixel line every 8 columns, 87% of each drawing shows, but the
  answer is `No drawing was found in any frame.` `--patch-size 4` finds them.
- **A missing frame file shifts the later frames' numbers,** and the timeline gives no sign of it.
- **Two copies that pass each other swap paths.** Two even slides became two uneven ones and four holds.
- **A very long shake is slow.** One drawing that jitters at random, with another in its place for one
  frame, takes 0.6 seconds for 2,000 tiny frames and 37 seconds for 8,000.
- **A rival that repeats a patch over 512 times isn't tried,** so a scrap that looks like it is `found`.
- **A P2 file that's cut inside its last number is accepted,** with that pixel wrong.
- **A drawing named `A1 or ?` reads just like a doubtful A1** in the timeline.

## 2027-01-08, second review, of 05088ae
I found four more bugs. The code is the same as above, so those three stand. I saw no wrong count and
no panic.

I looked where the first review didn't: cels that a background or another cel also has painted in it;
plain shapes in the background's colors; figures that share a cycle; drifting and eased cycles; and
looping backgrounds. These went well: title cards and a credit roll, screentone, dither, speed lines,
fences, snow and letterbox bars at 1920 by 1080; a mouth behind a post; 3,000 poses at 3840 by 2160; one
cut in five palettes, which gave the same sheets; one folder as both arguments; and a frame that's
replaced during the run.

### Bugs
Run this from the project's top, and read each cut with the default options, as in
`tmp/main tmp/parked/d tmp/parked/f`. **Watch the memory with `tmp/longwall`, and stop it early.**

```python
import os, sys
sys.path.insert(0, "example")
from street import *

def cut(name, drawings, frames, scale=1):
    for part in "df": os.makedirs(f"tmp/{name}/{part}", exist_ok=True)
    for title, cel in drawings.items(): cel.save(f"tmp/{name}/d/{title}.pgm")
    for number, layers in enumerate(frames, 1):
        frame = Cel(480, 270, scale)
        for title, x, y in layers: frame.lay(drawings.get(title) or post(1), x, y)
        frame.save(f"tmp/{name}/f/{number}.pgm")

bus, parked, long = paint_drawings(1, 0)["bus"], street(1), Cel(1440, 270, 1, SKY)
parked.lay(bus, 10, 190); long.lay(parked, 0, 0)
for name, bg, x, start in ("parked", parked, 0, 170), ("parkedpan", long, -200, 160):
    frames = [[("BG", x, 0), ("bus", start + 10 * t, 190), ("post", 300, 70)] for t in range(6)]
    cut(name, {"BG": bg, "bus": bus}, frames)
door = Cel(200, 400, 1); door.shape(100, 200, 100, 200, WALL, 40)
for name, width, w, h in ("wall", 1920, 60, 24), ("longwall", 5000, 200, 100):
    wall = Cel(width, 1080, 1, LINE)
    for y in range(0, 1080, h):
        for x in range(-w, width, w): wall.shape(x + y // h % 2 * w // 2, y + h / 2, w / 2, h / 2, WALL, 40)
    wall.shape(900, 300, 100, 100, GLASS, 6)
    cut(name, {"BG": wall, "door": door}, [[("BG", 0, 0), ("door", 1205, 503)]], 4)
walk = {"BG": street(1)} | {f"A{n}": walker(1, s) for n, s in ((1, 0.1), (2, 0.3), (3, 0.5))}
def step(t, x, y): return (f"A{t // 2 % 3 + 1}", x, y)
cut("pair", walk, [[("BG", 0, 0), step(t, 50 + t // 2 * 5, 135), step(t + 2, 85 + t // 2 * 5, 125)] for t in range(24)])
cut("drift", walk, [[("BG", 0, 0), step(t, 50 + t * 3 // 10, 135)] for t in range(48)])
```

1. **A drawing that's over 90% visible goes unreported, if the background has a copy painted in it**
   (`tmp/parked`, `tmp/parkedpan`). A bus drives behind a thin post. The same bus is parked elsewhere in
   BG, and the two don't overlap.
   - Right: `bus` in all six frames, in one slide, as it is when BG has no parked bus. Rule 3 says that
     it isn't missed. BG where it really lies doesn't account for any of the moving bus's patches.
   - Seen in `parked`: frames 2 and 3 have BG `found` at 0,0 and no bus, with exit 0. The others have
     `bus or ?`. With `--visible 40`, frame 2 has the bus `found`, with 7312 of 7974 pixels.
   - Seen in `parkedpan`, where BG misses the share and the parked bus is out of the frame:
     `No drawing was found in any frame.` The bus shows 90% to 96% of itself. `--visible 30` lists it.
2. **A plain door on a brick wall takes seconds a frame, or all the memory** (`tmp/wall`,
   `tmp/longwall`). Each is one frame of 1920 by 1080 and two drawings. The door is an outlined box of the
   bricks' color, and is wholly visible.
   - Right: the door at 1205,503, in under 0.1 seconds and about 20 MB, as when the door has a
     knob or another color. The slowest like case in README.md is 0.4 seconds a frame.
   - Seen in `wall`: the right answer after 13 seconds, so a shot in which anything moves takes minutes.
   - Seen in `longwall`, whose BG is 5,000 wide: no answer, and 5 GB after 19 seconds, when I stopped it.
     Four frames of such a pan were killed after 26 seconds, with no output, on a machine of 24 GiB.
3. **Two figures that share a cycle side by side get cycles that nobody drew** (`tmp/pair`). Both walk
   A1, A2, A3 on twos, one a drawing ahead. They stay 35 pixels apart, and the sheet is right.
   - Right: `A1 x2, A2 x2, A3 x2` from 50,135 and `A2 x2, A3 x2, A1 x2` from 85,125, each
     `+15,+0 every 6 frames`. README.md only warns of copies that pass each other, and these never do.
   - Seen: `A2 x4, A1 x4, A3 x4` and `A1 x2, A3 x4, A2 x4, A1 x2`, each `+30,+0 every 12 frames`. So the
     walk reads as backward and on fours, and each line ends on the other figure. Level with each other
     and 40 to 60 pixels apart, they give 24 holds. At 70 they give the two right cycles.
4. **A cycle that drifts slowly becomes holds** (`tmp/drift`). One figure plays A1, A2, A3 on twos for
   eight rounds, and moves 0.3 pixels a frame, as under a slow pan.
   - Right: one cycle, `A1 x2, A2 x2, A3 x2`, from 50,135 to 64,135. NOTES.md says that a cycle takes two
     rounds with the same timing, and may travel. Every round here has the same timing.
   - Seen: 29 holds of one or two frames, and no cycle. It breaks up at 0.7 pixels a frame too.

### For the owner to decide
These keep to the rules as they're written, but could hurt a user. I saw each one.
- **A piece of the background that's laid in front of a figure (a book) is never listed,** though it's in
  the folder and wholly visible. `--exposure` then says that the background covers the figure.
- **A figure that's painted in a background that misses the share is listed as a cel.** With the parked
  bus in view on the long BG, the timeline has `hold at 10,190 bus or ?`, where no bus was laid.
- **Drawings in a subfolder are passed over without a word.** With one level in a folder of its own, the
  timeline just lacks that level, with exit 0.
