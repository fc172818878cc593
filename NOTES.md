# Notes

## Rules that must always hold
Comments in src/ cite these by number.

1. No tile shows more than two colors.
2. Every color comes from the picture's one palette, which is no larger than the display allows and
   lists no color twice, whatever the options. The display can make every entry, and each entry's
   code loads exactly its color.
3. A tile that I locked keeps the exact color of every pixel. If the display can't do that, I'm told
   so and nothing is written.
4. The new picture's total error is never more than the old converter's, by the old converter's own
   measure. Both are measured against my true original.
5. The grids, the error maps and the totals all describe the same two pictures.
6. My original picture is never overwritten, and nor is my color list, however I name them or OUT.
   Nothing outside OUT is changed, except that any missing folders above it are made, and the program
   gets no wider right to edit.
7. When I give a border, entry 0 of both palettes is exactly that color. If the display can't do
   that, I'm told so and nothing is written.
8. A color list gives the same results whichever line ends it has.

## Other rules
### Reading
- Samples are rounded to 8 bits as they're read, and a locked tile keeps those rounded colors.
- After its last pixel, a P3 file may only have blanks and comments. A P6 file may only have one line
  end, and not even that if its pixels start with a byte that looks like a blank or a `#`, since
  there's then no telling where they start. Any other file is refused.
- In a color list, the blanks are spaces and tabs. Anything else outside a comment is part of a
  word, even a byte order mark. The first bad word is reported, however many words there are, and
  its line's number counts every kind of line end.

### Converting
- A picture's size needn't be a multiple of the tile's. Tiles at the right and the bottom are cut
  short.
- Both palettes start with any border, and then the locked colors.
- The old converter counts exact colors. A tie for the palette goes to the lower RGB number, and a
  tie in a tile to the earlier entry.
- The new palette may have colors that the original doesn't. It may have fewer entries than
  `--colors`, or one that no pixel shows. The entry that's freed when a repeat is dropped isn't given
  to another color.
- Each pixel shows the nearer of its tile's two colors. There's no dithering.
- Edges aren't part of the total error. They're only softened with error that the new picture has
  saved, so a picture that the display can already show, along with any border, comes back unchanged.
  The new picture's edges may still add up to more than the old one's.
- The search ends after a round of exchanges that lowers its score by 0.1% or less. But with
  `--edges 0` and at most 256 makeable colors, it goes on until a round gains nothing.
- No palette is refused for being large, and no tile for being tiny.

### Refusing
- When a lock or a border is refused for an unmakeable color, that color's nearest is named.
- If several locked tiles can't be kept, the first is named, going by rows. An unmakeable color in it
  is reported before a third color is. Anything wrong with the locks alone is reported before the
  border is, and an unmakeable border before one that has no room.
- A damaged picture, a bad list, and a refused lock or border are reported before an OUT that isn't a
  folder.
- If the original or the color list is one of the eight files in OUT, through any link, the run is
  refused, with exit code 2. So it is if one of the eight is a link that leads out of OUT.

### Saving
- A missing OUT is only made once there are results to save. A `/` or `/.` at the end of its name
  doesn't stop it from being made.
- If a run is cut short, some of the eight files may be missing, but those that are there come from
  one run. Two runs take turns.
