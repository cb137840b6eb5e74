# celfind

Finds where painted drawings reappear in animation frames, even when they're partly covered, and
prints a timeline of held poses, slides and repeating cycles.

It indexes a few distinctive patches of each drawing, and slides a two-dimensional rolling hash
across each frame to find them. Each placement that it reports has been checked pixel by pixel.

## Running it
It takes a folder of drawings and a folder of frames. Each picture is a PGM file (P2 or P5) whose
samples are palette numbers, from 0 to 65,535. This builds the program, paints a sample cut and reads
it back:

```sh
stet build
python3 example/street.py tmp/cut
tmp/main tmp/cut/drawings tmp/cut/frames
```
```text
frames  motion  where                                          drawing
1-48    hold    at 0,0                                         street
1-24    slide   from 330,125 to 54,125, -12,+0 every frame     bus
1-12    hold    at 390,160                                     mouth_shut
1-48    cycle   from 10,135 to 240,135, +40,+0 every 8 frames  walk1 x2, walk2 x2, walk3 x2, walk2 x2
13-33   cycle   at 390,160                                     mouth_open x3, mouth_shut x3
34-42   hold    at 390,160                                     mouth_shut
37-42   slide   from 415,25 to 415,175, +0,+30 every frame     leaf
43-48   hold    at 390,160                                     mouth_open or mouth_shut
43-48   hold    at 415,205                                     leaf
```

A place is where the top left corner of the drawing's file falls in the frame. `x2` means that a
drawing stays for two frames of each round. `or` joins drawings that fit equally well: from frame 43,
a leaf hides the mouth.

| Option | Default | Meaning |
|-|-|-|
| `--sheet` | | In place of the timeline, print a tab-separated row for each placement in each frame, with its counts of visible and painted pixels |
| `--visible PERCENT` | 50 | The share of a drawing's painted pixels that a frame has to show |
| `--clear NUMBER` | 0 | The palette number that means no paint in a drawing |
| `--patch-size PIXELS` | 8 | The side of a patch. Smaller ones fit in thin drawings, but suggest more places to check |
| `--patches COUNT` | 16 | How many patches to index for each drawing. With more, a cover is less likely to hide them all |

It exits with 1 if a drawing has no usable patch (it's named, and the others are still reported), with
2 for a bad option or file, and with 3 if the output couldn't be written.

A drawing has to match exactly, so one that was scaled, turned or recolored isn't found. What's
outside the frame counts as hidden, so lower `--visible` for a long panning background.

## Speed
This paints 720 frames of 1920 by 1080 (1.9 GB with the drawings), with two backgrounds and 200
look-alike poses, and searches them:

```sh
python3 example/reel.py tmp/reel
tmp/main tmp/reel/drawings tmp/reel/frames --visible 30
```

On four cores, with the files in the system's cache, that takes about 0.4 seconds and 40 MB, or 0.5
seconds without AVX-512. A fifth of that is reading the files. It saves work in these ways, none of
which changes an answer:
- The hash passes over flat areas. Once it has placed a background, it also passes over whatever
  matches that, where the patches are already known.
- A placement is only counted until it's certain to lose. Most are ruled out by how much of each color
  the frame has nearby.
- A frame that's the same as the one before it usually isn't searched again.

It's quickest with binary files of under 256 colors, and patches of up to 8 pixels. Grainy
backgrounds take about 0.6 seconds and 90 MB, and characters that share their colors and differ very
little take about 0.7 seconds. A drawing that's nothing but a fine regular pattern really does fit in
a great many places, and takes much more time and memory than others.

## What's proved and what's tested
Proved for every input, if the program gives an answer:
- Dividing one figure's poses into lines of the timeline loses none, and repeats none. A hold is one
  pose, a slide keeps to one drawing, and a cycle's drawings come round at least twice, in the same
  order. The timing, a slide's direction and following a figure from frame to frame are only tested.

Stated as claims, but only tested:
- Each placement that's found in a frame shows the required share of the drawing, and its count of
  visible pixels is exact.
- The index never holds a patch of one flat color.

Tested against plain, slow versions, on generated pictures:
- The whole search of a frame gives the same sightings as src/plain.tests, which takes no shortcuts.
- The rolling hash finds just the windows that equal a patch, with or without a background.
- A bound on a placement's count is never too low, and comes down to the true count.
- The placements that are checked and pass are those that trying every position would give.
- Drawings that fit equally well are all listed, and a placement is only dropped for one that fits at
  least as well.

Reading the files and printing are tested on examples. test/cuts.py runs the built program on
painted cuts. Choosing among overlapping drawings is a judgment, which chance can mislead: in frames
crowded with look-alikes, that test allows 1 sighting in 500 to be wrong, and 1 in 500 to be missed.
