# Reviews

## 2027-01-09, at 771387e
Two small bugs. No run gave a tile a third color, changed a locked tile, moved the border, or had a
new total above the old one.

### Tried, with the built program
- 6,000 random jobs against a separate model, mixing bits, lists, locks, borders, ties and cut-short
  tiles. It checked refusals, the old picture, palettes, codes, grids, previews, errors and edges.
  On about 750 with `--edges 0`, it also tried every single exchange. Then about 40,000 tiny, dark
  pictures with a border, looking for repeated entries.
- Damaged and odd pictures, lists and options, and the limits of each option.
- Links, pipes and odd names for the picture and the folder, a picture replaced during a run, four
  runs at once (60 times), and 300 runs killed at random moments.
- Five kinds of picture with 15 sets of options each, and sizes up to 4000×3000.

### Bugs
1. **A folder whose name ends in `/.` is refused.**
   - Input: one.ppm holds `P3 1 1 255 0 0 0`. Run `two-colors one.ppm res/.`. It's the same with
     `./.`, `../.` and `"$PWD/."`, which a script gets from `"$top/$(dirname one.ppm)"`.
   - Right answer: the eight files in res, and exit 0. That's an ordinary name for a folder that can be
     written, and `res`, `res/./` and `.` all work.
   - It did: the whole conversion, and then saved nothing. It exited with 2, and said
     `"(an invalid path, such as one with a name that's empty, . or .., or contains a slash)": the path
     or the operation is invalid`. An earlier run's files were left as they were.
2. **A locked border can take two entries of the new palette.** It's rare, and the picture is still
   valid.
   - Input: dup.ppm holds `P3 9 1 255  0 0 0  0 0 0  0 0 0  0 0 0  4 4 4  0 0 0  3 3 3  5 5 5  1 1 1`.
     Run `two-colors dup.ppm out --colors 5 --tile 3x1 --lock 0,0 --border 000000`.
   - Right answer: 000000 is listed once. NOTES.md says "A border that's also a locked color takes
     just one entry."
   - It did: new.txt starts with `palette 000000 000000 020202 040404 050505`. Other colors get
     repeated too, with or without a border, in 2 of the 6,000 random jobs. That was never seen with
     `--bits` or `--color-list`.

### For the owner to decide
Each of these was seen. They follow the documents or fall in a gap that those name, but could hurt.
1. **Should a palette that can't fit in memory be refused?** Large palettes are allowed to be slow, but
   a 320×200 gradient with `--colors 1024` passed 5 GB in 8 seconds, with no warning, and I stopped
   it. By README.md's figures it needs 26 to 52 GB. The harbor has only 174 colors, and with
   `--colors 1024` it hadn't finished after seven minutes.
2. **Should a list with CR line ends, as from an old Mac, be refused even when it has comments?**
   `000000 ; black<CR>ffffff ; white<CR>ff0000 ; red<CR>` is read as black alone, since the first comment
   never ends. The run exits with 0, and the picture is all black. Without comments it's refused.
3. **Should a P3 file have to end with a blank or a line end?** One that's cut inside its last number
   is accepted. `P3 2 1 255 0 0 0 255 255 25` gives ffff19 for what was white, even in a locked tile.
4. **Is it enough to protect the original by the name that was given?** Both
   `cat out/new.ppm | two-colors /dev/stdin out` and moving the picture to out/new.ppm during a run
   overwrite it, with exit 0. Naming it, linking to it or giving it by `<` is refused, as it should be.

NOTES.md's two open questions about the border still stand. Both cases are refused, as it says.

## 2027-01-09, a second look, at f7acb2c
One more small bug, which refuses a good job and loses nothing. No run gave a wrong picture or total.
The code hasn't changed since the review above, so its bugs and questions still stand.

### Tried, where that review didn't
- 2,000 random jobs of up to 40×30 pixels and 24 entries. Without a border, each matched the program
  from before `--border` byte for byte. The 879 with no bits or list also matched the one from before
  those options. The results were the same from a 16-bit P6 or a 10-bit P3, and with the locks
  reversed and repeated.
- Both previews of each accepted job, fed back in with the same options, and with no locks, the same
  locks or every tile locked. All came back unchanged. No heat map was darker for a larger error.
- The old converter's C by itself, on 200,000 random jobs under the address and undefined-behavior
  sanitizers.
- Inputs and links inside OUT, a folder or a pipe at a result's name, files named like temporary ones,
  and options that are repeated or come first.
- The program moved, linked or without its .foreign folder; closed streams; limits on files; signals;
  a pause of 35 seconds; a slow pipe; and the C's process killed during a run.
- 8000×6000, 1×200000 and 200000×1 pixels, 2,000 separate locks, and `--edges` from 0 to 10000.

### Bug
1. **A picture or a color list is refused if it's reached through a link in OUT.** That's easy to
   meet when OUT is `.`, and the pictures are in a linked folder.
   - Input:

         mkdir art work; echo 'P3 1 1 255 0 0 0' > art/one.ppm
         cd work; ln -s ../art pics
         two-colors pics/one.ppm .

     It's the same when the link is to the file itself, when OUT is the link's folder by another name,
     and for `--color-list`. A link that stays inside OUT works.
   - Right answer: the eight files in work, and exit 0. The picture can be read, and isn't one of the
     eight, which is the only clash that NOTES.md gives. Both `two-colors pics/one.ppm out` and
     `two-colors ../art/one.ppm .` work.
   - It did: exited with 2 and saved nothing. It said `Limits: denied a read of "pics/one.ppm", since a
     symbolic link leads it out of its folder`, told the artist to edit package.stet, and ended with
     `two-colors: "pics/one.ppm": access is denied`.

### For the owner to decide
Each of these was seen. None breaks a rule, but they could hurt.
1. **Should "saved, but not printed" have an exit code of its own?** README.md gives 101 only that
   meaning, but a run that fails in calling the C also exits with 101, and saves nothing. That
   happened when the C's process was killed, and for the harbor under `ulimit -f 250`, where the
   message wrongly blames "too many open files". The previous picture's eight files were still in OUT,
   so a script that trusts 101 would show the wrong picture.
2. **Should OUT be checked before converting?** If it names a file, a 1920×1080 picture is converted
   for half a minute and then refused with `it isn't a folder`. Slower options would lose minutes.
3. **Is it all right that a high `--edges` is ten times slower?** README.md only warns of large
   palettes and tiny tiles. With `--edges 10000`, the harbor takes 4 seconds in place of 0.4, and
   repeated to fill 1920×1080 it takes 256 seconds in place of 26.
