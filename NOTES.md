# Notes

## Open questions
1. Should OUT be usable when its own name goes through a link that's inside it? If `pics` links to
   ../art, then `pics/../work` is such a name for the folder work, and so is a link in it to `.`. The
   runtime trusts no such link unless the program may edit anything, which would lift its guard on
   rule 6. So for now that's refused after converting, with exit code 2 and "access is denied".

## Rules that must always hold
1. No tile shows more than two colors.
2. Every color comes from the picture's one palette, which is no larger than the display allows.
3. A tile that I locked keeps the exact color of every pixel. If the display can't do that, I'm told
   so and nothing is written.
4. The new picture's total error is never more than the old converter's, by the old converter's own
   measure. Both are measured against my true original.
5. The grids, the error maps and the totals all describe the same two pictures.
6. My original picture is never overwritten, and nor is my color list, however I name them or OUT.
   Nothing outside OUT is changed, except that any missing folders above it are made.
7. Every entry of both palettes is a color that the display can make, and its code loads exactly
   that color.
8. When I give a border, entry 0 of both palettes is exactly that color. If the display can't do
   that, I'm told so and nothing is written.
9. Without `--border`, every result is byte for byte what it was before that option, except where
   rule 10 or 11 says otherwise, or the run was refused for how a file or OUT was named.
10. A color list gives the same results whichever line ends it has.
11. Neither palette lists a color twice, whatever the options.

## Other rules
- The display can make any 24-bit color, unless `--bits` or `--color-list` says otherwise. With
  either, the old converter is given each pixel's nearest makeable color.
- In a color list, the blanks are spaces and tabs. Anything else outside a comment is part of a
  word, even a byte order mark. The first bad word is reported, however many words there are, and
  its line's number counts every kind of line end.
- When a lock or a border is refused for an unmakeable color, that color's nearest is named.
- If several locked tiles can't be kept, the first is named, going by rows. An unmakeable color in it
  is reported before a third color is. Anything wrong with the locks alone is reported before the
  border is, and an unmakeable border before one that has no room.
- The same picture and options always give the same files.
- A picture's size needn't be a multiple of the tile's. Tiles at the right and the bottom are cut
  short.
- Samples are rounded to 8 bits as they're read, and a locked tile keeps those rounded colors.
- After its last pixel, a P3 file may only have blanks and comments. A P6 file may only have one line
  end, and not even that if its pixels start with a byte that looks like a blank or a `#`, since
  there's then no telling where they start. Any other file is refused.
- The old converter is the one in legacy/, and it honors locks. It counts exact colors. A tie for the
  palette goes to the lower RGB number, and a tie in a tile to the earlier entry.
- The new palette may have colors that the original doesn't. It may have fewer entries than
  `--colors`, or one that no pixel shows. Both palettes start with any border, and then the locked
  colors. A border that's also a locked color takes just one entry.
- If the search ends with a color twice, that keeps its first place, and later entries move up. The
  entry that's freed isn't given to another color.
- Each pixel shows the nearer of its tile's two colors. There's no dithering.
- Edges aren't part of the total error. They're only softened with error that the new picture has
  saved, so a picture that the display can already show, along with any border, comes back unchanged.
  The new picture's edges may still add up to more than the old one's.
- With `--edges 0` and at most 256 makeable colors, each tile has its best pair, and the search goes
  on until no makeable color would lower the error, whether added or exchanged for an entry that's
  neither locked nor the border. Otherwise it ends after a round of exchanges that lowers its score by
  0.1% or less.
- No palette is refused for being large, and no tile for being tiny, though they may be slow.
- An OUT whose name ends in `/` or `/.` acts as it does without that, whether or not it exists yet.
- A damaged picture, a bad list, and a refused lock or border are reported before an OUT that isn't a
  folder. A missing OUT is only made once there are results to save.
- A run replaces the eight files in its folder, and leaves any others alone. If it's cut short, some
  of the eight may be missing, but those that are there come from one run. Two runs take turns.
- If the original or the color list is one of those eight files, through any link, the run is
  refused, with exit code 2. So it is if one of the eight is a link that leads out of OUT.
