# Two Colors per Tile

This command fits a picture to a vintage computing club's homemade display. That display has one
small palette, and it cuts the screen into tiles that can each show only two of the palette's colors.
The command chooses the palette and each tile's pair, and writes them as a grid of numbers to load.

It converts the picture twice, so that you can compare the results.
- **The old converter** is the club's own C module, in legacy/. It takes the most frequent colors,
  for the palette and then for each tile.
- **The new converter** starts from that palette and searches for a better one. It alternates between
  exchanging one color and choosing the best pair for each tile, with a penalty for visible edges
  between tiles.

Both are judged by their *error*, which is how far they are from your original by the C module's
measure. You can also *lock* a tile, such as one that holds a logo. Both converters then keep the
exact color of each of its pixels.

## Running it
You need Stet and a C compiler. From the project's top folder, run:

    stet build -o tmp/two-colors
    tmp/two-colors demo/harbor.ppm tmp/harbor --lock 37-39,23

That converts a picture of a harbor, and locks the three tiles of the club's badge in its corner. It
saves eight files in tmp/harbor, and prints:

    old: total error 149,517,225; tile edges 20,836,425
    new: total error 69,694,671; tile edges 12,299,819

Open tmp/harbor/new.ppm to see the result. The grid for the display is in tmp/harbor/new.txt. If you
move the program, keep the folder two-colors.foreign beside it.

The command's form is `two-colors PICTURE OUT`, followed by any options. PICTURE is a PPM file, of
the text kind (P3) or the binary kind (P6). OUT is the folder for the results. The picture and any
color list are read wherever their names lead, through any links.

### Options
| Option | Default | Meaning |
|-|-|-|
| `--colors N` | 16 | How many colors the palette holds, from 2 up |
| `--tile WxH` | 8x8 | A tile's size, in pixels |
| `--edges PERCENT` | 50 | How much tile edges count beside the error, from 0 to 10000 |
| `--lock COLUMN,ROW` | | Keeps a tile's exact colors. Tiles are counted from 0,0 at the top left. It takes ranges, as in `0-9,2-3`, and can be repeated |
| `--bits R,G,B` | | The display has this many bits for each channel, from 1 to 8. Level k of b bits shows k×255/(2^b−1), rounded |
| `--color-list FILE` | | The display has only the colors in this file: 1 to 256 words of six hex digits, parted by blanks or line ends. `;` starts a comment. A line ends with LF, CR LF or CR, in any mix |
| `--border RRGGBB` | | Puts this color at entry 0 of both palettes, which the display paints its frame with. It's six hex digits, in either case |

Without `--bits` or `--color-list`, the display can make any 24-bit color. You can give one of them,
but not both, and each palette then has only *makeable* colors, which are those that the display can
make. A color's *nearest* is the makeable color least different from it, and a tie goes to the lower
RGB number. The old converter runs on each pixel's nearest, while the new one chooses among all
makeable colors. Both are still measured against the true original.

A lock is refused if its tile has more than two colors or one that isn't makeable, or if the locked
tiles have more colors between them than the palette holds.

The *border* is the color of the frame around the picture. It's one of the `--colors` entries, even if
no pixel has it, and tiles may use it like any other. The old converter starts its palette with it,
and the new one chooses the rest around it. It has to be makeable already, and the locked colors have
to leave it an entry, unless it's one of them. The frame isn't drawn in the previews, and adds nothing
to the errors or the edges.

### Results
A run replaces these eight files in OUT, and leaves any others alone.

| File | Contents |
|-|-|
| old.txt, new.txt | A line such as `palette 191428 5ae6dc …`, and then a grid with each pixel's place in that list, from 0. With `--bits` or `--color-list`, a line such as `codes 0 250 …` comes between them |
| old.ppm, new.ppm | A preview of what the display would show |
| old-errors.txt, new-errors.txt | A grid with each pixel's error |
| old-errors.ppm, new-errors.ppm | The same as a heat map, on a fixed scale: black for no error, then red, yellow and white |

A code is the number to load for an entry. With `--bits` it's the three levels packed together, red
highest, so under 3,3,2 ffdbaa is 250. With a list it's the color's first place there, from 0.

A pixel's error is 2r² + 4g² + 3b², where r, g and b are how far its red, green and blue are from the
original's. "Tile edges" adds up, for each two pixels that touch but are in different tiles, how much
more they differ than they did in the original.

### Exit codes
**Only exit code 0 assures you that the files were saved.** After any other, OUT may still hold an
earlier run's files.

| Code | Meaning |
|-|-|
| 0 | The eight files were saved, and the totals were printed. |
| 1 | The picture is damaged, the color list is bad, or the display can't keep a lock or the border. |
| 2 | An option is wrong, a file can't be read or written, or a result would overwrite an input. An OUT that's a file, or lies below one, is refused before converting. |
| 101 | A call to the C module failed, or its answer failed a check, and nothing was saved. You also get this code if the files were saved but the totals couldn't be printed. |
| 141 | The files were saved, but the totals were printed to a closed pipe. |

## Limits
- With the defaults, 320×200 pixels take up to about a second, and 1920×1080 up to about 90 seconds
  and 750 MB. With `--edges 10000`, a run can be about ten times slower.
- Large palettes and tiny tiles are slow, and need 50 to 100 bytes for each pair of colors in each
  tile. At 320×200, 64 colors take 20 seconds, 1x1 tiles take a minute and 800 MB, and 256 colors take
  over six minutes and 1.7 GB. A palette of 1,024 colors can use up the memory, with no warning.
- A P3 file that's cut inside its last number can't be told from a whole one. If a final 255 is cut to
  25, it's read as 25.
- An OUT whose name goes through a link inside itself is refused with exit code 2, after converting.
  For example, if the folder work has a link `pics` to ../art, then `pics/../work` is such a name.
  Allowing it would take the right to edit files outside OUT, so give the folder's plain name.

## What's proved
Here "the C" is the club's module in legacy/, and "the search" is the new converter.
`stet prove --thorough` checks the proofs, and `stet test --thorough --scripts` runs the tests.

The proofs start once the picture, the options and any color list have been read, and end where the
files are handed over to be saved. They don't show that a run finishes, or which exit code it gives.

These hold whatever the C does:
- **Two colors.** In old.txt and new.txt, no tile has more than two colors, and every color is from
  the palette on the first line.
- **The palette.** The search stays within `--colors`, keeps every locked color, and leaves any
  border at entry 0. With `--bits` or `--color-list`, it uses only makeable colors.
- **No repeats.** The search's palette has no color twice, whatever the options. If it holds one
  twice along the way, dropping the repeat changes no pixel's color.
- **Codes.** Each entry's code loads exactly its color. In a list, it's the color's first place.
- **Locks** are refused just when one is outside the picture, a locked tile has an unmakeable color or
  more than two colors, or the locked tiles have more colors than the palette holds.
- **A border** is refused just when it isn't makeable, or other colors that are locked fill the
  palette. After either kind of refusal, nothing is written.
- **A fair comparison.** The old files show the C's own answer, and the new files show the search's,
  for your picture and options. The C is told to start its palette with any border and then the locked
  colors. Without `--bits` or `--color-list`, it's given the picture as it is.
- **The files agree.** Each preview shows the same colors as its grid. Each printed total error is the
  sum of its error grid, and each heat map is black just where that grid has 0.
- **Saving.** The totals are only printed once all eight files are saved. An earlier run's eight are
  all removed before any is saved, and no others are removed.
- **Your original and your color list.** A file is only removed or replaced once it's been found not
  to be one of those, going by the names that you gave. So a picture that you pipe in, or move during
  the run, isn't protected.
- **Reading.** package.stet lets the program read anything, so that links work, but the only files
  whose contents it reads are the picture and the color list.
- **OUT comes before the slow work.** Converting only starts once OUT has been opened as a folder, or
  found to be missing.

A proof can't read C. So these suppose that the C measures by the formula above, which is only tested:
- **The new total error is never more than the old one.**
- **The search leaves every pixel of a locked tile exact,** and its picture passes all the checks below.
- Each number in an error grid is the difference between the original's pixel and the one that's shown.
- With `--bits` or `--color-list`, the old converter is given each pixel's nearest.
- For each tile, the search finds the palette's pair with the least error. It may then use another
  pair, to soften edges.
- If the old converter leaves a picture unchanged, so does the search.

## What's checked on every run
Before anything is written, both pictures are measured by the C and checked as follows. It's proved
that the files are only made from pictures that passed, whatever the C does. Only a fault in the C can
fail a check, and the program would then stop with a panic.
- The palette is no larger than `--colors`.
- No color is listed twice. It's proved that old.txt and new.txt then have no repeat either.
- With `--bits` or `--color-list`, every entry is makeable.
- With `--border`, entry 0 is exactly that color. It's proved that old.txt and new.txt then list it
  first.
- Every pixel of a locked tile has its original color.
- The new picture's total error is no more than the old one's.

## What's only tested
- All of the C is only tested. That covers its measure, its choice of colors, that its own picture
  passes the checks, and that it leaves alone a picture which the display can already show.
- The picture, the options and the color list are read correctly, and a list's line ends make no
  difference.
- Each refusal has the right wording and exit code, and the right one comes first. Exit code 0 means
  that the files were saved.
- Links to the picture, the list or OUT, and endings such as `/.`, make no difference, apart from the
  limit above. Nothing is saved through a link that leads out of OUT.
- When the search ends with a color twice, that keeps its first place, and the other entries keep
  their order.
- The two "tile edges" figures that are printed are right.
- The search ends, and no index or sum goes out of range on the way. Those are guarded, so one that
  did would stop the program before it wrote anything.
- The new picture is better than the old in the cases that were tried. The proofs only show that its
  error is no worse. The search stops when exchanging colors and softening edges no longer gain, so it
  may miss the best palette.
- With `--edges 0` and at most 256 makeable colors, each tile ends on its best pair, and no single
  addition or exchange would lower the error, with the border and locked colors kept. With more colors
  than that, the search tries the makeable ones nearest to its averages, and those one level away from
  each entry.
- The harbor beats a palette that was rounded by hand with bits 2,2,2, 3,3,2 and 4,4,4. Those runs, and
  runs with a list of 256 colors, each take under ten seconds.
- The example above prints those totals, and its files match a recorded digest.
- The same picture and options give the same files. The compiler does check that converting reaches
  nothing but the C.
- The heat map has the right scale, and the files get the right paths. After a disk fault or two runs
  at once, the files in OUT all come from one run.

The old converter, the refusal of locks and the search's parts are compared with slow, plain versions
on generated jobs. Those have up to 9×9 pixels and 20 entries, with near colors, ties and ranges of
locks, and with any bits or a list of up to 24 colors. The two converters are tried with and without a
border. The rules are also checked from the files alone, for those jobs and, by a script, for
full-size pictures.
