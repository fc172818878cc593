# Two Colors per Tile

Fits a picture to a homemade display that has one small palette, and only two colors in each tile.

It converts the picture twice. The club's old C converter, in legacy/, takes the most frequent
colors. The new one starts from that palette, and alternates between exchanging one of its colors
and choosing the best pair for each tile, with a penalty for visible tile edges. Both are judged by
the C module's measure of color difference.

## Running it
The build needs a C compiler. Keep the folder two-colors.foreign beside the program.

    stet build -o tmp/two-colors
    tmp/two-colors demo/harbor.ppm tmp/harbor --lock 37-39,23

That locks the club's badge in the corner, and prints:

    old: total error 149,517,225; tile edges 20,836,425
    new: total error 69,694,671; tile edges 12,299,819

The picture is a PPM file, P3 or P6. The second operand is the folder for the results.

| Option | Default | Meaning |
|-|-|-|
| `--colors N` | 16 | How many colors the palette holds, from 2 up |
| `--tile WxH` | 8x8 | A tile's size, in pixels |
| `--edges PERCENT` | 50 | How much tile edges count beside the error, from 0 to 10000 |
| `--lock COLUMN,ROW` | | Keeps a tile's exact colors. Tiles are counted from 0,0 at the top left. It takes ranges, as in `0-9,2-3`, and can be repeated |

| File | Contents |
|-|-|
| old.txt, new.txt | A line such as `palette 191428 5ae6dc …`, and then a grid with each pixel's place in that list, from 0 |
| old.ppm, new.ppm | What the display would show |
| old-errors.txt, new-errors.txt | A grid with each pixel's error |
| old-errors.ppm, new-errors.ppm | The same as a heat map, on a fixed scale: black for no error, then red, yellow and white |

A pixel's error is 2r² + 4g² + 3b², where r, g and b are how far its red, green and blue are from the
original's. "Tile edges" adds up, for each two pixels that touch across a tile's border, how much
more they differ than they did in the original.

It exits with 1 for a damaged picture or a lock that the display can't keep, and with 2 for a wrong
option or a file that can't be read or written.

With the defaults, 320×200 pixels take about a second, and 1920×1080 about 90 seconds and 750 MB.
Large palettes and tiny tiles are slow: at 320×200, 64 colors take 25 seconds, and 256 take minutes
and over a gigabyte.

## What's proved
- In both pictures, no tile has more than two colors, and every color is from that picture's palette.
- Given the C module's differences, the pair that's found as a tile's best, before edges are weighed,
  has the least error of any in the palette.
- Once the search's own count of the error is within the old converter's total, neither softening
  edges nor exchanging a color takes it over.

## What's checked on every run
Before anything is written, both pictures are checked, and measured again by the C module. It's
proved that the comparison which the files are made from has passed these checks. If one failed, the
program would stop with a panic. That they do pass is only tested.
- The palette is no larger than `--colors`.
- Every pixel of a locked tile has its original color.
- The new picture's total error is no more than the old one's.

## What's only tested
All of the C, reading the picture and the options, refusing locks, choosing exchanges, measuring
edges, and writing the files without overwriting the original. The search's parts are compared with
slow, plain versions on generated pictures, and a script checks the rules from the built program's
files. The search stops when it no longer gains, so it may miss the best palette.
