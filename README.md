# celfind

celfind helps an animation studio to rebuild the sheet that says which drawing appears where in each
frame. It finds flat-colored drawings in finished frames, even when they're partly covered, and prints a
timeline of held poses, slides and repeating cycles.

It indexes a few distinctive square patches of each drawing, and slides a rolling hash across each frame
to find them. Then it checks the whole drawing there, pixel by pixel. A drawing is only named if the
frame shows enough of its painted pixels. That fraction is **the share**, and it's half unless you choose
another. A drawing that's in the frame but misses the share, as a long panning background does, is
**unlisted**. It's never named, but it still keeps a worse look-alike from being named in its place.

## Running it
The program takes a folder of drawings and a folder of frames. Each picture is a PGM file (P2 or P5)
whose samples are palette numbers, from 0 to 65,535. These commands build it, paint a sample cut and
read that back:

```sh
stet build
python3 example/street.py tmp/cut
tmp/main tmp/cut/drawings tmp/cut/frames
```
```text
frames  motion  where                                          drawing
1-48    hold    at 0,0                                         street
1-24    slide   from 330,125 to 54,125, -12,+0 every frame     bus
1-12    hold    at 390,160                                     mouth_shut
1-48    cycle   from 10,135 to 240,135, +40,+0 every 8 frames  walk1 x2, walk2 x2, walk3 x2, walk2 x2
13-33   cycle   at 390,160                                     mouth_open x3, mouth_shut x3
34-42   hold    at 390,160                                     mouth_shut
37-42   slide   from 415,25 to 415,175, +0,+30 every frame     leaf
43-48   hold    at 390,160                                     mouth_open or mouth_shut
43-48   hold    at 415,205                                     leaf
```

A place is where the top left corner of the drawing's file falls in the frame. `x2` means that a drawing
stays for two frames of each round. `or` joins drawings that tie by fitting equally well: from frame 43,
a leaf hides the mouth. `or ?` means that an unlisted drawing fits as well. One thing in one frame is
called a sighting, and it's `found` if there's just one possibility for it.

Drawings belong to cel levels. A drawing's level is its name up to its last number, so `A1`, `A2a` and
`A_0003` are in `A`. A name with no number is a level by itself.

| Option | Default | Meaning |
|-|-|-|
| `--sheet` | | Print a tab-separated row for each placement in each frame, with its counts of visible and painted pixels, in place of the timeline. |
| `--exposure` | | Print the exposure sheet in place of the timeline. It can't be used with `--sheet` or `--only`. |
| `--only LEVEL` | | Limit the timeline or `--sheet` to one level, as in `--only walk`. |
| `--visible PERCENT` | 50 | This is the share. |
| `--clear NUMBER` | 0 | This palette number means no paint in a drawing. |
| `--patch-size PIXELS` | 8 | This is the side of a patch. Smaller ones fit in thin drawings, but suggest more places to check. |
| `--patches COUNT` | 16 | Each drawing has this many patches indexed. With more, a cover is less likely to hide them all. |

The program exits with 1 if a drawing has no usable patch. It names that drawing, and still reports the
others. It exits with 2 for a bad option or file, or for two drawings whose names would print alike, and
with 3 if the output couldn't be written.

## The exposure sheet
`--exposure` prints two tab-separated tables, with an empty line between them. Here are those of a tiny
cut, lined up:

```text
frame  BG         A                B          unsure           unexplained
1      BG at 0,0  A1 at 2,1        -          -                0
2      |          A1 or A2 at 2,1  -          -                1 from 5,3 to 5,3
3      |          ?                ?          A1 or B1 at 2,1  1 from 2,1 to 2,1
4      |          ?                ?          |                1 from 2,1 to 2,1
5      |          -                B1 at 2,1  -                0

front  back  frames
A      BG    1
B      BG    5
```

The first has a column for each level that's sighted, from the back to the front. `|` means the same
sightings as in the frame before, and `-` means that nothing was found. A tie between levels goes under
`unsure`, and each of those levels has `?` if it has nothing else. `unexplained` counts the painted
pixels that no named drawing shows, and gives the corners of their box. Those are the frames to check.

The second has the frames in which one level is seen to cover another. Levels with no covering between
them are in no known order, whatever their columns suggest.

## Limits
**Some drawings aren't found.**
- A drawing has to match exactly, so one that was scaled, turned or recolored isn't found.
- A patch has to be fully painted and wholly in view. So line art with no fill can't be found, and fine
  rain can hide everything until `--patch-size` is lowered.
- What's outside the frame counts as hidden. So a long panning background is unlisted, and counts as
  unexplained, until you lower `--visible`.
- A piece of the background that's laid in front of a figure (a book) isn't listed, and the background is
  said to cover the figure.

**Some sightings are doubtful or wrong.**
- Allowing for a background takes its file, and one of its indexed patches in the frame. Without them, a
  pose can win by the ground's color, and a drawing can be lost to a copy that's painted in the
  background. For a pan of over six frames' width or so, raise `--patches`. 32 was enough for twelve.
- Two poses tie if they differ only in limbs that are thinner than a patch, or in a shadow of the ground's
  color. A smaller `--patch-size` may tell limbs apart.
- A figure that's only painted in an unlisted background can be listed with `or ?`. A scrap of an unlisted
  screen tone is listed all over it.
- A plain door on bricks of its own color can be `found` again beside a post, where none was laid. With a
  knob it isn't.
- Two levels can seem to change places where a cover that wasn't found has the colors of what's behind.

**The timeline can misread a motion,** though the sheets aren't affected.
- A cycle becomes holds if it drifts by under a pixel a frame, or moves by more than its own width in a
  frame.
- Figures of one level can swap paths if they pass each other, or step closer to a neighbor's last place
  than to their own, as two leaves or thick snow do.

**Files and names can mislead without a warning.**
- Subfolders are passed over silently, and a missing frame file shifts the later frames' numbers.
- Shift-JIS names can run levels together. Names are printed as they are, so a drawing named `A1 or ?`
  reads as a doubt.
- A P2 file that's cut inside its last number is accepted, with that pixel wrong.

**Some cuts are slow.** The program is quickest with binary files of under 256 colors, and patches of up
to 8 pixels. On four cores, the 720 frames of 1920 by 1080 that example/reel.py paints take under a second
and about 40 MB, with 202 drawings and `--visible 30`. These take much longer:
- A plain door on bricks of its own color takes up to a second a frame. A small drawing that's also
  painted hundreds of times in the background takes up to 0.4 seconds a frame.
- Many small shapes in the background's colors are far worse. 200 plain balls of the sky's color take
  about ten seconds a frame, and 500 of the walls' color take about thirty.
- A full frame of one-pixel checks fits in a great many places, and takes 6 seconds and 1.5 GB.
- With thousands of moving copies of one drawing, the timeline takes about ten times as long as `--sheet`.
  A random shake that lasts for 8,000 frames can take over half a minute.

## What's proved
These hold for every input, if the program gives an answer. The proofs are about the code that the
command runs, a stage at a time. They show that what's reported matches the frame, but not that it's the
drawing that was really laid there. Nothing proves that the program ends, or never panics.

- **Counts are exact.** Each placement's visible and painted counts are true at the place that's given,
  and meet the share. Counting only gives up on a placement if it misses the share, or if it's partly
  hidden and each patch that suggested it is marked as another drawing's.
- **Flat color alone is never enough,** though it counts toward the share. Each indexed patch is fully
  painted and has more than one color. Each placement matches a whole square of the frame, of the patches'
  size, that has more than one color.
- **An exact tie isn't left out.** If another drawing matches just as many pixels as a sighting's best
  fit, meets the share, and is known to have the indexed patches that the best fit shows, it's listed in
  that frame. The exceptions are where only one of the two is wholly visible, or where it's a background
  and another one is listed. If the best fit is wholly visible, so is all that's named with it.
- **The timeline is true.** Each sighting is in exactly one line, with its own frame, possibilities and
  places. A line has nothing else, and skips no frame. A hold is one pose in one place. A slide is one
  drawing in three or more places that never turns back, and its stays differ by at most a frame. If one
  lasts for over 12 frames, no step is over a pixel in x or in y. A cycle's drawings come round at least
  twice in the same order and timing, and a cycle of one drawing returns to the same places. A figure's
  very last stay may be cut short, unless it's in a cycle's first two rounds.
- **A frame's unexplained pixels are counted exactly,** and their box is the smallest that holds them.
- **Each covering has evidence.** There's a `found` sighting in each level, and a pixel that the back one
  paints and only the front one shows, in a whole patch of more than one color. If the frame is just its
  `found` drawings laid in some order, no covering contradicts that order.
- **`--only` changes no sighting.** Given which drawings are wanted, it keeps just the sightings that name
  one, in the same order.
- **A binary file's pixels are the samples after its header,** if it doesn't change while it's read. No
  pixel is over the header's largest number, and a picture is only taken for a repeat if it's the same as
  the one before.

## What's only tested
- It's only tested that no drawing is missed, and that the right one is chosen among look-alikes. That
  covers marking a patch as another drawing's, all that's done about unlisted drawings, and finding where
  a background really lies.
- The rest of ties is only tested: that the index knows every drawing that has a patch, that drawings with
  different counts can tie, that flat color doesn't tip a tie, and that a tie is joined by `or`.
- A timeline of nothing but holds would meet the proofs. Recognizing slides and cycles, their pace, and
  following the right figure are only tested.
- It's only tested that no covering is missed, and so are the drawings' levels, the columns' order and
  the cell that each sighting goes in.
- Reading headers and plain files, choosing how to read a file, passing answers between the stages and
  wording the output are only tested.

The search and the sheets are compared with slow, plain versions on generated pictures, and other
generated tests check the answers against what was really laid. test/cuts.py runs the built program on
full-size cuts. Chance can mislead the choice among overlapping drawings, so in frames crowded with
look-alikes, it allows 1 sighting in 500 to be wrong, and 1 in 500 to be missed.

`stet prove` checks the proofs, and `stet test --scripts` runs the tests. NOTES.md has the finer rules,
and the top of src/sightings.stet explains how drawings are judged.
