// Small pictures and jobs for the tests.
import random
import ./job { Job, Lock, PaletteSize, Span }
import ./picture { Color, Picture, rgb }
import ./tiling { TileSize }

pub table ink(letter: u8) -> Color {
  'k'  => 0x000000
  'w'  => 0xffffff
  'r'  => 0xff0000
  'g'  => 0x00ff00
  'b'  => 0x0000ff
  'p'  => 0xff2020  // A pink that's close to red.
  else => 0x808080
}

// Has a letter for each pixel, and a space between rows.
pub fn sketch(letters: Str) -> Picture {
  rows = letters.words().list()
  Picture { width: rows[0].size, height: rows.size, pixels: rows.join("").bytes.map(ink) }
}

pub fn lock_at(column: Size, row: Size) -> Lock {
  Lock { columns: Span { first: column, last: column }, rows: Span { first: row, last: row } }
}

// The tiles are 2 by 2.
pub fn sketch_job(letters: Str, palette_size: PaletteSize, locks: [Lock] = []) -> Job {
  Job(sketch(letters), TileSize { width: 2, height: 2 }, palette_size, locks)
}

type Side = Int where 1 <= it <= 9
type Few = Int where 1 <= it <= 4

// What a generated test draws to get a job.
pub data Recipe {
  seed: u32,
  width: Side,
  height: Side,
  tile_width: Few,
  tile_height: Few,
  size: Few,
}

// Scatters up to a dozen colors, and locks about a quarter of the tiles, where the display can.
pub fn Recipe.job(self) -> Job {
  var rng = random.new(@seed)
  inks = List.filled_by(
    1 + rng.below(12),
    _ => rgb(u8(rng.below(256)), u8(rng.below(256)), u8(rng.below(256))),
  )

  pixels = List.filled_by(@width * @height, _ => inks[rng.below(inks.size)])
  picture = Picture { width: @width, height: @height, pixels }
  tile = TileSize { width: @tile_width, height: @tile_height }
  var job = Job(picture, tile, @size + 1, [])
  for _ in 0..=job.tiling.tile_count() / 4 {
    lock = lock_at(rng.below(job.tiling.columns()), rng.below(job.tiling.rows()))
    job = Job(picture, tile, job.palette_size, job.locks + [lock]) catch _ { continue }
  }

  job
}
