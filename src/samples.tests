// Small pictures and jobs for the tests.
import random
import ./bits { Bits }
import ./gamut { Gamut }
import ./job { Job, PaletteSize }
import ./lock { Lock, Span }
import ./model
import ./picture { Color, Picture }
import ./tiling { TileSize }

pub table ink(letter: u8) -> Color {
  'k'  => 0x000000
  'w'  => 0xffffff
  'r'  => 0xff0000
  'g'  => 0x00ff00
  'b'  => 0x0000ff
  'p'  => 0xff2020  // A pink that's close to red.
  else => 0x808080
}

// Has a letter for each pixel, and a space between rows.
pub fn sketch(letters: Str) -> Picture {
  rows = letters.words().list()
  Picture { width: rows[0].size, height: rows.size, pixels: rows.join("").bytes.map(ink) }
}

pub fn lock_at(column: Size, row: Size) -> Lock {
  Lock { columns: Span { first: column, last: column }, rows: Span { first: row, last: row } }
}

// The tiles are 2 by 2.
pub fn sketch_job(
  letters: Str,
  palette_size: PaletteSize,
  locks: [Lock] = [],
  gamut: Gamut = :unlimited,
  border: Color? = none,
) -> Job {
  Job(sketch(letters), TileSize { width: 2, height: 2 }, palette_size, locks, gamut, border)
}

// Where a job's colors are drawn from. The narrow ranges make near colors and ties common.
pub table Shades | varying: Color | fixed: Color {
  scattered      | 0xffffff       | 0x000000
  near_white     | 0x030303       | 0xfcfcfc
  dark_blues     | 0x00001f       | 0x000000
  evenly_spaced  | 0xc040c0       | 0x000000
}

// Moves any color into the range.
pub fn Shades.fit(self, color: Color) -> Color { (color & @varying) | @fixed }

type Side = Int where 1 <= it <= 9
type Few = Int where 1 <= it <= 4
type Entries = Int where 2 <= it <= 20

type ListSize = Int where 1 <= it <= 24

// What a generated test draws to get a display that can't make every color.
pub type Board = with_bits(Bits) | with_list(seed: u32, size: ListSize)

// A list is drawn from the job's own range of colors, so it often has repeats and ties.
pub fn Board.gamut(self, shades: Shades) -> Gamut {
  match self {
    :with_bits(bits) => :bits(bits)
    :with_list(seed, size) => {
      var rng = random.new(seed)
      :listed(List.filled_by(size, _ => shades.fit(u32(rng.below(0x1000000)))))
    }
  }
}

// What a generated test draws to get a job.
pub data Recipe {
  seed: u32,
  width: Side,
  height: Side,
  tile_width: Few,
  tile_height: Few,
  palette_size: Entries,
  shades: Shades,
}

fn random_span(edit rng: random.Rng, count: Int) -> Span {
  first = rng.below(count)
  Span { first, last: first + rng.below(min(count - first, 3)) }
}

// Returns a rectangle of up to 3 by 3 tiles.
pub fn random_lock(edit rng: random.Rng, columns: Int, rows: Int) -> Lock {
  Lock { columns: random_span(edit rng, columns), rows: random_span(edit rng, rows) }
}

// Scatters colors, often more than the palette holds, and locks some rectangles, which may overlap.
pub fn Recipe.job(self, board: Board? = none) -> Job { @paint(board, fits_everywhere: false) }

// The same, but the display can already show the picture.
pub fn Recipe.fitting_job(self, board: Board? = none) -> Job {
  @paint(board, fits_everywhere: true)
}

fn Recipe.paint(self, board: Board?, fits_everywhere: Bool) -> Job {
  gamut = board?.gamut(@shades) else Gamut.unlimited
  var rng = random.new(@seed)
  ink_count = 1 + rng.below(2 * @palette_size + 8)
  inks = List.filled_by(ink_count, _ => @shades.fit(u32(rng.below(0x1000000))))
  columns = @width.ceil_div(@tile_width)
  rows = @height.ceil_div(@tile_height)
  locks = List.filled_by(rng.below(4), _ => random_lock(edit rng, columns, rows))

  // A tile that has to fit takes two of the inks that the palette has room for, made makeable.
  permitted = inks.first_items(@palette_size).map(color => model.nearest_makeable(gamut, color))
  pairs = List.filled_by(columns * rows * 2, _ => permitted[rng.below(permitted.size)])
  pixels = List.filled_by(@width * @height, position => {
    column = position % @width / @tile_width
    row = position / @width / @tile_height
    if fits_everywhere or model.locked_tiles(locks).has((column, row)) {
      pairs[(row * columns + column) * 2 + rng.below(2)]
    } else {
      inks[rng.below(inks.size)]
    }
  })

  picture = Picture { width: @width, height: @height, pixels }
  Job(picture, TileSize { width: @tile_width, height: @tile_height }, @palette_size, locks, gamut)
}

// Gives a job a border that its display can have. It's as often from the picture as not.
pub fn Recipe.with_border(self, job: Job) -> Job {
  var rng = random.new(~@seed)
  pixels = job.picture.pixels
  drawn = [pixels[rng.below(pixels.size)], @shades.fit(u32(rng.below(0x1000000)))]
  border = if job.locked_colors.size == job.palette_size {
    job.locked_colors[rng.below(job.palette_size)]
  } else {
    model.nearest_makeable(job.gamut, drawn[rng.below(2)])
  }

  Job(job.picture, job.tiling.tile, job.palette_size, job.locks, job.gamut, border)
}

// Each kind of job: on a display that makes any color or only some, with no border or with one.
pub fn Recipe.each_job(self, board: Board) -> Job {
  job = each(@job(), @job(board))
  each(job, @with_border(job))
}
