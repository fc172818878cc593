# Notes

## Open questions
- **The old C module wasn't supplied.** The one in legacy/ is written from SPEC.md's description of
  it. If the club's own turns up, it can go behind the same glue, as long as it keeps the promises
  in legacy/oldconv.h. If its formula differs, `difference` in src/legacy.stet has to follow it, as
  do README.md and the tests' copies.
- **Did the old converter know about locks?** Here it does, and puts the locked colors in its palette
  first. Otherwise it could spend their entries elsewhere, and no picture might meet rules 3 and 4
  together.
- **What does the display permit?** SPEC.md gives no numbers. Here the palette is one list for the
  whole picture, of any 24-bit colors, and only its size is limited. The user gives that size and
  the tiles'.
- **Do tile edges count toward "total error"?** Here they don't. The total is the sum, over the
  pixels, of the C module's difference between the original and what's shown. Edges only steer the
  search.
- **Should a lock be refused if rounding changes its colors?** Here it isn't. In a 16-bit picture,
  a locked tile with the reds 1000, 1050 and 1100 comes back as the one color 040000, with an error
  of 0. Refusing it would be truer to "exact colors", but the artist would have to export 8 bits.
- **May the new picture have more visible edges than the old?** Here it may, since edges are only a
  penalty. On a smooth gradient, the old picture is nearly flat, and the new one has a fiftieth of
  its error but over 20 times its edges. Rarely, it's worse even with error and edges weighed
  together. A ceiling on edges, like the one on error, would stop that, at the cost of more error.
- **How near to the best must the palette be?** The search only tries averages, which serves dim and
  pale pictures less well. For the grays 26, 1, 16, 16 and 2, with three colors, 1x1 tiles and
  `--edges 0`, it keeps both 1 and 2, for an error of 603 where 9 is possible. Also trying each
  entry's worst pixel cut a dimmed harbor's error by a fifth, but added up to 2% on other pictures.
- **Does the display have large palettes or tiny tiles?** SPEC.md says that the palette is small, so
  the search keeps every pair for every tile. No size is refused, and 256 colors with 1x1 tiles
  would need about 100 GB at 320×200. If such sizes matter, the search needs another design.

## Rules that must always hold
1. No tile shows more than two colors.
2. Every color comes from the picture's one palette, which is no larger than the display allows.
3. A tile that I locked keeps the exact color of every pixel. If the display can't do that, I'm told
   so and nothing is written.
4. The new picture's total error is never more than the old converter's, by the old converter's own
   measure.
5. The grids, the error maps and the totals all describe the same two pictures.
6. My original picture is never overwritten.

## Other rules
- The same picture and options always give the same files.
- A picture's size needn't be a multiple of the tile's. Tiles at the right and the bottom are cut
  short.
- Samples are rounded to 8 bits as they're read, and a locked tile keeps those rounded colors.
- After its last pixel, a P3 file may only have blanks and comments. A P6 file may only have one line
  end, and not even that if its pixels start with a byte that looks like a blank or a `#`, since
  there's then no telling where they start. Any other file is refused.
- The old converter counts exact colors. A tie for the palette goes to the lower RGB number, and a
  tie in a tile to the earlier entry.
- The new palette may have colors that the original doesn't. It may have fewer entries than
  `--colors`, or one that no pixel shows. Locked colors come first in both palettes.
- Each pixel shows the nearer of its tile's two colors. There's no dithering.
- Edges are only softened with error that the new picture has saved, so a picture that the display
  can already show comes back unchanged. The new picture's edges may still add up to more than the
  old one's.
- The search ends after a round of exchanges that lowers its score by 0.1% or less.
- A run replaces the eight files in its folder, and leaves any others alone. If it's cut short, some
  of the eight may be missing, but those that are there come from one run. Two runs take turns.
- If the original is one of those eight files, the run is refused, with exit code 2.
