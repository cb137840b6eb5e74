# Reviews

## 2027-01-08, of ca47e35
I found three bugs, all in how a drawing is weighed against its rivals. I saw no wrong count and no panic.

I tried 4,000 painted frames against what was really laid, on still and panning backgrounds; mouths
laid over faces; drawings filed twice or contained in others; patterned backgrounds at 1920 by 1080;
16 odd motions, and cuts of up to 30,000 frames; damaged, odd and 16-bit files; links, pipes and
awkward names; the options' extremes; and the reel, at four shares and on one core.

### Bugs
Run this from the project's top. It paints a cut for each bug, to be read with the default options, as
in `tmp/main tmp/pan/d tmp/pan/f`.

```python
import os, sys
sys.path.insert(0, "example")
from street import *

def cut(name, drawings, frames):
    for part in "df": os.makedirs(f"tmp/{name}/{part}", exist_ok=True)
    for title, cel in drawings.items(): cel.save(f"tmp/{name}/d/{title}.pgm")
    for number, layers in enumerate(frames, 1):
        frame = Cel(480, 270, 1)
        for title, x, y in layers: frame.lay(drawings[title], x, y)
        frame.save(f"tmp/{name}/f/{number}.pgm")

bg, man = street(1), walker(1, 0.3)
long = Cel(1440, 270, 1, SKY); long.lay(bg, 0, 0)
bag = Cel(90, 130, 1); bag.shape(24, 64, 14, 20, ROAD); bag.lay(man, 0, 0)
cut("pan", {"BG": long, "A1": man, "A2": bag}, [[("BG", -10 * t, 0), ("A1", 100, 135)] for t in range(4)])
shadow = Cel(90, 130, 1)
for y in range(118, 130): shadow.span(y, 10, 80, bytes([ROAD]) * 70)
shadow.lay(man, 0, 0)
cut("flat", {"BG": bg, "A1": man, "A2": shadow}, [[("BG", 0, 0), ("A1", 100, 130)]])
ball = Cel(30, 30, 1); ball.shape(15, 15, 12, 12, WALL); ball.shape(15, 15, 3, 3, 20)
cut("ball", {"BG": bg, "ball": ball}, [[("BG", 0, 0), ("ball", 10 + 15 * t, 200)] for t in range(24)])
```

1. **On a pan, a figure in plain sight is `found` as the wrong pose** (`tmp/pan`). Each frame is just BG
   and all of A1. A2 is A1 with an outlined bag of the road's color, and is in no frame.
   - Right: `A1`, or at least `A1 or A2`. All that A2 gains is the background's own paint, and the bag's
     outline isn't there. NOTES.md says that a flat area of the same color doesn't tip a tie.
   - Seen: `1-4 hold at 100,135 A2`, and exit 0. The sheet has A2 `found` with 4040 of 4103 pixels, and
     never names A1. With `--visible 30`, which lists BG, the same frames give `A1 or A2`.
2. **Flat color alone picks one of two wholly visible drawings** (`tmp/flat`). The frame is BG and A1. A2
   is A1 with a flat shadow of the road's color, so laying either gives the very same frame.
   - Right: `A1 or A2`. SPEC.md says that flat patches are never evidence, and that equal fits are both
     listed. By NOTES.md they're equal, since A2 shows no patch of its own.
   - Seen: A2 alone, `found` with 4005 of 4005 pixels, and exit 0. At its smallest, with
     `--patch-size 2`: A1 has the rows `1 2` and `3 4`, A2 has `1 2 0 9` and `3 4 0 9`, and the frame has
     `1 2 9 9` and `3 4 9 9`.
3. **A wholly visible drawing gets `or ?` when nothing else could be there** (`tmp/ball`). A ball of the
   walls' color rolls along the road. BG is the only other drawing, it's found at 0,0, and it has none
   of the color of the ball's middle.
   - Right: one line, `1-24 slide from 10,200 to 355,200, +15,+0 every frame ball`. README.md keeps
     `or ?` for a drawing that fits as well, and NOTES.md says that an echo casts no doubt on a wholly
     visible one.
   - Seen: five lines for the ball, three of them holds, with `ball or ?` in frames 2-6 and 23.
     `--exposure` leaves those frames out of `ball BG`, though it has nothing unexplained.
   - It's common where colors are shared: 898 of the 25,596 sightings in my painted frames were wholly
     visible and had `or ?`. So did mouths of the color of the speaker's coat, which `--exposure` then
     put to the left of the background.

### For the owner to decide
These keep to the rules as they're written, but could hurt a user. I saw each one.
- **Shift-JIS names run levels together.** `歩き1.pgm` and `走り2.pgm` in that encoding both print as `�`s,
  so they share a column, and `--only` with either level gives both, with exit 0.
- **A fast cycle becomes holds.** Three drawings 12 pixels wide, which take turns and move 20 pixels a
  frame, give a hold for every frame. Neither README.md nor NOTES.md warns of it.
- **Rain hides everything.** With a one-pixel line every 8 columns, 87% of each drawing shows, but the
  answer is `No drawing was found in any frame.` `--patch-size 4` finds them.
- **A missing frame file shifts the later frames' numbers,** and the timeline gives no sign of it.
- **Two copies that pass each other swap paths.** Two even slides became two uneven ones and four holds.
- **A very long shake is slow.** One drawing that jitters at random, with another in its place for one
  frame, takes 0.6 seconds for 2,000 tiny frames and 37 seconds for 8,000.
- **A rival that repeats a patch over 512 times isn't tried,** so a scrap that looks like it is `found`.
- **A P2 file that's cut inside its last number is accepted,** with that pixel wrong.
- **A drawing named `A1 or ?` reads just like a doubtful A1** in the timeline.
