# celfind

Finds where painted drawings reappear in animation frames, even when they're partly covered, and
prints a timeline of held poses, slides and repeating cycles, or an exposure sheet.

It indexes a few distinctive patches of each drawing, and slides a two-dimensional rolling hash
across each frame to find them. Each placement that it reports has been checked pixel by pixel.

## Running it
It takes a folder of drawings and a folder of frames. Each picture is a PGM file (P2 or P5) whose
samples are palette numbers, from 0 to 65,535. This builds the program, paints a sample cut and reads
it back:

```sh
stet build
python3 example/street.py tmp/cut
tmp/main tmp/cut/drawings tmp/cut/frames
```
```text
frames  motion  where                                          drawing
1-48    hold    at 0,0                                         street
1-24    slide   from 330,125 to 54,125, -12,+0 every frame     bus
1-12    hold    at 390,160                                     mouth_shut
1-48    cycle   from 10,135 to 240,135, +40,+0 every 8 frames  walk1 x2, walk2 x2, walk3 x2, walk2 x2
13-33   cycle   at 390,160                                     mouth_open x3, mouth_shut x3
34-42   hold    at 390,160                                     mouth_shut
37-42   slide   from 415,25 to 415,175, +0,+30 every frame     leaf
43-48   hold    at 390,160                                     mouth_open or mouth_shut
43-48   hold    at 415,205                                     leaf
```

A place is where the top left corner of the drawing's file falls in the frame. `x2` means that a
drawing stays for two frames of each round. `or` joins drawings that fit equally well: from frame 43,
a leaf hides the mouth. `or ?` means that a drawing that misses the share fits as well, so it can't be
named. The sheet has a row for that, which says `unlisted`.

| Option | Default | Meaning |
|-|-|-|
| `--sheet` | | In place of the timeline, print a tab-separated row for each placement in each frame, with its counts of visible and painted pixels |
| `--exposure` | | In place of the timeline, print the exposure sheet, which is described below. It can't be used with `--sheet` |
| `--only LEVEL` | | Limit the timeline or `--sheet` to the sightings of one cel level, as described below. It can't be used with `--exposure` |
| `--visible PERCENT` | 50 | The share of a drawing's painted pixels that a frame has to show |
| `--clear NUMBER` | 0 | The palette number that means no paint in a drawing |
| `--patch-size PIXELS` | 8 | The side of a patch. Smaller ones fit in thin drawings, but suggest more places to check |
| `--patches COUNT` | 16 | How many patches to index for each drawing. With more, a cover is less likely to hide them all |

It exits with 1 if a drawing has no usable patch (it's named, and the others are still reported), with
2 for a bad option or file, or for two drawings whose names would print alike, and with 3 if the output
couldn't be written.

A drawing has to match exactly, so one that was scaled, turned or recolored isn't found. What's
outside the frame counts as hidden, so a long panning background isn't listed unless you lower
`--visible`. Listed or not, it keeps a similar background from being named in its place. Its paint
is no evidence for a pose, and a copy of a drawing that's painted in it has no bearing on that drawing
elsewhere.

That takes the background's file, and one of its indexed patches in the frame. Without them, a pose can
win by the ground's color, and a drawing can be lost to its painted copy. So for a pan of more than about
six frames' width, raise `--patches`. 32 was enough for a painted pan of twelve.

Two poses tie if they differ only in limbs that are thinner than a patch, even when those are in plain
sight, or in a shadow that has the ground's color. A smaller `--patch-size` may tell limbs apart. A wholly
visible pose still beats one that isn't, and matches no more.

Among the next frame's sightings of its own level, a figure is followed to the one that overlaps it most,
whether or not that's the same drawing. Overlap is the area that the boxes around their paint have in
common, as a share of the area that they cover together. If none is left that overlaps it, it's followed
to an overlapping sighting of another level, or else to its nearest copy.

Frames can't always settle who is who. Figures of one level that pass each other, or that step closer to
a neighbor's last place than to their own, can swap paths in the timeline, as two leaves or thick snow
do. The sheets aren't affected.

## The exposure sheet
`--exposure` prints the sightings of `--sheet` as two tab-separated tables, with an empty line between
them. Here they're lined up:

```text
frame  BG         A                B          unsure           unexplained
1      BG at 0,0  A1 at 2,1        -          -                0
2      |          A1 or A2 at 2,1  -          -                1 from 5,3 to 5,3
3      |          ?                ?          A1 or B1 at 2,1  1 from 2,1 to 2,1
4      |          ?                ?          |                1 from 2,1 to 2,1
5      |          -                B1 at 2,1  -                0

front  back  frames
A      BG    1
B      BG    5
```

The first has a column for each cel level that's sighted, from the back to the front. A drawing's level
is its name up to its last number, so `A1`, `A2a` and `A_0003` are in `A`. A name with no number is a
level by itself.
- `|` means the same sightings as in the frame before, in any order. Several in one cell are joined
  by `; `.
- `-` means not found. The level may be empty there, or its drawing may be too well hidden, or missing
  from the folder.
- A tie between levels goes under `unsure`, and each of those levels has `?` if it has nothing else.
- `unexplained` counts the painted pixels that no named possibility shows, and gives the corners of the
  box that holds them. Those are the frames to check. An unlisted background counts as unexplained, so
  lower `--visible` for a long pan.

The second table has the frames in which one level is seen to cover another. That takes a `found`
sighting of each, and a whole patch of the front one that reaches over the back one's paint. Levels with
no covering between them are in no known order, whatever their columns suggest. A pair is listed both
ways if the levels change places. That can also happen by chance, where a cover that wasn't found has
the very colors of what's behind.

## One level
`--only LEVEL` shows one character alone. Write the level as the exposure sheet would head its column,
in the same case: `--only walk`, and not `walk1`. If no drawing is in that level, it exits with 2.

```sh
tmp/main tmp/cut/drawings tmp/cut/frames --only walk
```
```text
frames  motion  where                                          drawing
1-48    cycle   from 10,135 to 240,135, +40,+0 every 8 frames  walk1 x2, walk2 x2, walk3 x2, walk2 x2
```

- The timeline is worked out from that level's sightings alone, so a walker isn't mixed up with one that
  crosses it. A frame in which it's too well hidden to be found still ends its line.
- In `--sheet`, each frame's sightings are numbered from 1, and a frame with none says `nothing`.
- A tie between levels, such as `A1 or B1`, is shown whole for either of them.
- A drawing with no usable patch is only named, with exit 1, if it's in that level.
- The other levels' drawings are still read and searched for, since they may fit as well or better. So
  the search takes as long, and a bad file in any level is refused.

## Speed
This paints 720 frames of 1920 by 1080 (1.9 GB with the drawings), with two backgrounds and 200
look-alike poses, and searches them:

```sh
python3 example/reel.py tmp/reel
tmp/main tmp/reel/drawings tmp/reel/frames --visible 30
```

On four cores, with the files in the system's cache, that takes about 0.4 seconds and 40 MB, or 0.5
seconds without AVX-512. A fifth of that is reading the files. It saves work in these ways, none of
which changes an answer:
- The hash passes over flat areas. Once it has placed a background, it also passes over whatever
  matches that, where the patches are already known.
- A placement is only counted until it's certain to lose. Most are ruled out by how much of each color
  the frame has nearby.
- A frame that's the same as the one before it usually isn't searched again.

It's quickest with binary files of under 256 colors, and patches of up to 8 pixels. Grainy
backgrounds take about 0.6 seconds and 90 MB, and characters that share their colors and differ very
little take about 0.7 seconds. A drawing that's nothing but a fine regular pattern really does fit in
a great many places: a full frame of one-pixel checks takes 6 seconds and 1.5 GB. With thousands of
moving copies of one drawing, the timeline takes about ten times as long as `--sheet`. A small drawing
that's also painted hundreds of times in the background takes 0.2 to 0.4 seconds a frame. A plain door
on a brick wall of its own color takes about 0.3 seconds and 60 MB, or up to a second if the bricks are
small and the wall misses the share. 200 plain balls of the sky's color take about ten seconds a frame.

The reel's exposure sheet takes less than twice as long as its timeline, and 50 MB.

## What's proved and what's tested
### Proved for every input, if the program gives an answer
The proofs are about the tuned code that the command runs, a stage at a time. They show that what's
reported matches the frame, but not that it's the drawing that was really laid there. These are only
tested:
- That no drawing is missed, and that the right one is chosen among look-alikes. That includes all
  that's done about drawings that miss the share, such as `or ?`, and finding where a background
  really lies.
- Passing the pictures, options and answers from one stage to the next, and wording the output.

Nothing proves that the program ends, or never panics. Indexes and arithmetic are checked as it runs.

**Counts** (`locate`, `Library.cel_corner`, `Candidates.reaches`, `Contest.ticket_for`)
- Each placement's `visible` count is exactly how many of the drawing's painted pixels have the same
  color in the frame, with its file's top left corner at the place that's given. Its `painted` count
  is exact too, and the share is met.
- The shortcuts never undercount. Counting only gives up on a placement if it misses the share, or if
  it's partly hidden and each patch that suggested it is marked as another drawing's. That marking is
  only tested, and so is leaving out a misplaced background.

**Flat color** (`survey`, `Library`, `locate`)
- Each patch that's chosen or indexed is fully painted, and has more than one color.
- Each placement matches a whole square of the frame, of the patches' size, that has more than one
  color.
- Flat areas still count toward the share. That they don't tip a tie is only tested.

**Ties** (`locate`)
- An exact tie isn't left out. If another drawing matches just as many pixels as a sighting's best fit,
  meets the share, and has the indexed patches that the best fit shows, it's listed in that frame,
  unless only one of the two is wholly visible, or it's a background and another one is listed.
- That relies on the index knowing every drawing that has a patch, which is only tested. So is joining
  the two by `or`, so that neither is called `found`.
- Ties between drawings that match different numbers of pixels are only tested.
- If a sighting's best fit is wholly visible, so is all that's named with it.

**The timeline** (`Pose.of`, `tracks.follow`, `timeline.of`, `divide`)
- Each sighting is in exactly one line, with its own frame, possibilities and places. A line has
  nothing else, and skips no frame.
- A hold is one pose in one place.
- A slide is one drawing in three or more places, and never turns back toward where it began. Its stays
  differ by at most a frame. If one lasts for more than 12 frames, no step is over a pixel in x or in y.
- A cycle's drawings come round at least twice, in the same order and for the same numbers of frames.
  A cycle of one drawing returns to the same places.
- A figure's very last stay may be cut short, unless it's in a cycle's first two rounds.
- A timeline of nothing but holds would meet all that. That slides and cycles are recognized, and that
  the right figure is followed from frame to frame, is only tested. So is a line's pace, such as
  `+40,+0 every 8 frames`.

**The exposure sheet** (`unexplained.of`, `covering.in_frame`)
- The count of a frame's unexplained pixels is exact, and their box is the smallest that holds them.
  If there's said to be none, the named possibilities show every painted pixel.
- Each covering has a `found` sighting in each level, and a pixel that the back one paints and only the
  front one shows, in a whole patch of more than one color. That no covering is missed is only tested.
- If all of a frame's sightings are `found`, and it's just those drawings laid in some order, each
  covering is true: a drawing of the front level was laid after one of the back level.
- Those are about one frame. The drawings' levels, the columns' order and the tables that are printed
  are only tested. That includes that each sighting is in exactly one cell, and that a tie is never
  shown as certain.

**One level** (`selection.of`)
- Given which drawings are wanted, the sightings that are kept in a frame are just those that name one,
  unchanged and in the same order. If all are wanted, as without `--only`, all are kept.
- Which drawings are in the level that was typed is only tested.

**Files** (`Reader.read`, `Reader.read_pixels`, `pgm.decode`, `Raster.of`)
- The pixels that are read from a binary file are the samples after its header, if the file doesn't
  change meanwhile, and whatever was read before it. No pixel is over the header's largest number.
- A picture is only taken for a repeat if it's the same as the one before.
- Reading a header or a plain file's numbers is only tested, and so is choosing how to read a file.

### Tested against plain, slow versions, on generated pictures
- The whole search of a frame gives the same sightings as src/plain.tests, which takes no shortcuts,
  with several clear numbers.
- The whole command prints the plain version's sheet, from a mix of plain and binary files with one
  or two bytes for a pixel. Its counts are taken again from the untrimmed pictures.
- The exposure sheet is the one that src/plain_exposure.tests works out from `--sheet`, a pixel at a time.
- A level's sheet is the part of the whole sheet that src/plain_selection.tests picks out. Its timeline
  has the same drawings in each frame, and each line starts in the sheet's place.
- The rolling hash finds just the windows that equal a patch, with or without a background.
- The placements that are checked and pass are those that trying every position would give.
- Drawings that fit equally well are all listed, and a placement is only dropped for one that fits at
  least as well.
- A partly hidden figure isn't taken for another pose that lacks a patch of it, whatever the share.
- A lone figure is only called `found` if no other drawing would look the same there, whatever the
  share, unless it's wholly visible and the other would be partly hidden.
- A pose in plain sight is named, whatever its look-alikes match of the background, at any share.
- Behind another character, a worse pose isn't named in place of one that meets the share.
- A drawing that meets the share is `found`, wherever a background has a copy of it.
- Figures in a row keep their own paths, whatever drawings they share.
- A long background that wins while it meets the share lets in no worse one when it misses the share.

Damaged files, names that print alike, the levels' names and the timeline's wording are tested on
examples. test/cuts.py runs the built program on painted cuts, with a time limit for plain doors on
brick walls. Choosing among overlapping drawings is a judgment, which chance can mislead: in frames
crowded with look-alikes, that test allows 1 sighting in 500 to be wrong, and 1 in 500 to be missed.

The lemmas are in src/counting.stet and src/proofs/. `stet doc FILE --code` prints a source file
without its proofs.
