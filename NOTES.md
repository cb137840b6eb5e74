# Notes

## Rules that must always hold
1. A drawing is only reported where the frame really shows the required share of its pixels, and
   the count that's printed is exact.
2. A patch of one flat color is never the reason that a drawing is reported.
3. A drawing that shows the required share, and one whole indexed patch, isn't missed, unless
   drawings that fit better, with its background, account for that patch, or it could be neither behind
   nor in front of one of them. Those drawings needn't meet the share. A misplaced background counts for
   nothing, in this rule or the next.
4. When two drawings fit equally well, both are listed, and neither is called `found`. One that misses
   the share is never named, and is only listed as `?`. When one fits better, it's listed alone. If
   that one misses the share, a partly hidden look-alike isn't listed in its place. That holds whether
   or not the background is listed, so long as the frame shows one of the background's indexed patches.
5. The timeline says just what the frames show: each sighting is in exactly one line, and a hold,
   a slide or a cycle is only called that if it is one.
6. A damaged file is refused by name, and never turned into a wrong or partial sheet.
7. Each name that's printed stands for just one drawing.
8. In the exposure sheet, each sighting is in exactly one cell, and a tie is never shown as certain.
9. If a frame is just its `found` drawings laid in some order, no covering contradicts that order.
10. `unexplained` is exact: `0` means that the sightings show every painted pixel.
11. `--only` chooses among the sightings, and changes none. With it, the timeline and the sheet have
    the same ones.
12. A drawing isn't lost, or put in doubt, because a copy is painted somewhere else in the background,
    so long as the frame shows one of the background's indexed patches.

## Other rules
### Files and names
- Frames are numbered from 1 in the order of their names, with `f2` before `f10`, and `f２` before
  `f１０`. The sheet gives each frame's file. Hidden files, and those that don't end in `.pgm`, are ignored.
  A link that leads out of its folder is refused.
- Drawings' names print alike if they'd look the same in either the timeline or the sheet, whichever
  was asked for. That includes names that differ only in invisible characters, in spaces at the end, or
  in whether が is one character or two. Only the first such pair is named.
- A drawing's level is its name up to its last run of digits, in any script, less any `_`, `-` or
  spaces that then end it. If nothing is left, it's the whole name. A full-width space is a space, but
  a tab isn't, and 三 and ③ aren't digits. Levels that would look alike in the exposure sheet are one,
  spelled as in the first of their drawings.

### Choosing among drawings
- Two drawings fit equally well if they match as many of the frame's pixels, or if the one that
  matches more shows no patch that the other lacks. So a cover's outline or a flat area of the same
  color doesn't tip a tie, even if both are wholly visible. A drawing that's wholly visible beats one
  that isn't and matches no more. Shares aren't compared. A pose that ties with two sightings is only
  listed with the one that it shares most pixels with.
- A background is a drawing with enough paint for half of the frame. What it or a better fit shows is
  no evidence for one pose over another, whether or not it's listed. A look-alike isn't a second
  sighting if it only adds pixels that the background or a tie shows.
- A background is misplaced if it lies over a better fit of itself, or of another if both are solid and
  could fill the frame, and that one shows through it, or it adds mostly copies of smaller drawings. It's
  also misplaced if another place matches more pixels, apart from such copies.
- An echo is a placement that only meets the share with a better fit's pixels, though that one shows
  through it. It's dropped, unless a worse look-alike would be named in its place. If the better fit
  lies under all of that look-alike, the echo is still dropped for a wholly visible one, or if it and
  the better fit are the same drawing, or both backgrounds.
- A drawing that misses the share rules out a partly hidden one that it would have beaten had it met
  the share. It adds `or ?` to a sighting that it fits as well as, and to a wholly visible one that may
  be just a part of it, unless it only matches more as an echo of another drawing. It's only tried where
  the frame shows one of its own indexed patches, or one that it has in common with a look-alike.
- A patch that a drawing repeats over 512 times doesn't bring it in if it misses the share. Nor is it
  tried as a look-alike by that patch if it would miss the share with the other's count, or if it's a
  background and the other is a figure on a listed one.

### The timeline
- A slide is one drawing in three or more places, on a beat that varies by at most a frame. It ends
  where it rests or turns back. It can only stay in a place for more than 12 frames if it creeps, with
  no step of over a pixel in x or in y.
- A cycle takes two full rounds with the same timing. It may travel, and may stop partway through a
  later round. One drawing that keeps returning to the same places is a cycle too.
- Anything else is a hold, even if it lasts for one frame. A frame in which a figure isn't found
  ends its line.
- A figure is followed to the next frame's sighting of its own level that overlaps it most, whether or
  not that's the same drawing. Overlap is the area that the boxes around their paint have in common, as a
  fraction of the area that they cover together. Of two that overlap it as much, the one that looks the
  same is taken. If none is left, it's followed to an overlapping sighting of another level, or else to its
  nearest copy. A tie between levels is in each of them, and has its first possibility's box.
- `a or ?` has one `?` for any number of unlisted drawings, and isn't the same pose as `a`.
  `a or b@+2,-1` means that b's cel would lie 2 pixels to the right of a's, and 1 above it.

### The sheets
- In `--sheet`, the possibilities of one sighting share its number, and a frame with no sighting has
  a row that says `nothing`. A sighting with an unlisted possibility has rows that say `possible`,
  and then one that says `unlisted`, with no drawing, place or counts.
- Several sightings in one cell of the exposure sheet are joined by `; `. The cell is `|` if the frame
  before had the same ones, in any order.
- One level covers another in a frame if each has a `found` sighting there, and some pixel is painted
  by the back one's drawing, shown by the front one and by no named possibility of any other sighting,
  and in a patch of the front drawing that the frame shows whole. That patch needn't be indexed. A pair
  is listed both ways if the levels change places.
- A level's column comes after that of each level that it covers, unless that one also covers it,
  directly or through others. Of the levels that could come next, it's the one with the fewest frames
  in which it covers any that's still to come, and then the first by name, as frames are ordered.

### One level
- `--only` keeps each sighting that names a drawing of its level, and keeps it whole. So `A1 or B1` is
  shown for either level, and `B1 or ?` isn't one of A's, even if the unlisted drawing is in A. The timeline
  is worked out from those sightings alone, and `--sheet` numbers them from 1 in each frame.
- The other levels' drawings are still read and searched for, so a bad file in any level is refused. But a
  drawing with no usable patch is only named, with exit 1, if it's in the level.
- `--only` takes any spelling, in the same case, that would look like the level's heading in the exposure
  sheet, even one that starts with a dash. If it's repeated, the last one counts, as with any option.
- A level that has no drawing is refused, with exit 2. If its drawings are never sighted, the timeline says
  so, and gives the level as it was typed, with control characters replaced.
