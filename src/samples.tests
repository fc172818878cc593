// Small pictures and jobs for the tests.
import ./job { Job, Lock, PaletteSize, Span }
import ./picture { Color, Picture }
import ./tiling { TileSize }

pub table ink(letter: u8) -> Color {
  'k'  => 0x000000
  'w'  => 0xffffff
  'r'  => 0xff0000
  'g'  => 0x00ff00
  'b'  => 0x0000ff
  'p'  => 0xff2020  // A pink that's close to red.
  else => 0x808080
}

// Has a letter for each pixel, and a space between rows.
pub fn sketch(letters: Str) -> Picture {
  rows = letters.words().list()
  Picture { width: rows[0].size, height: rows.size, pixels: rows.join("").bytes.map(ink) }
}

pub fn lock_at(column: Size, row: Size) -> Lock {
  Lock { columns: Span { first: column, last: column }, rows: Span { first: row, last: row } }
}

// The tiles are 2 by 2.
pub fn sketch_job(letters: Str, palette_size: PaletteSize, locks: [Lock] = []) -> Job {
  Job(sketch(letters), TileSize { width: 2, height: 2 }, palette_size, locks)
}
