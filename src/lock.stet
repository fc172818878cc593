// The tiles that the artist locked, and whether the display can keep their colors.
import ./gamut { Gamut, Unmakeable }
import ./job { PaletteSize }
import ./picture { Color, Picture }
import ./tiling { Tiling }

// Columns or rows of tiles, counted from 0. It includes both ends.
pub data Span { first: Size, last: Size } where first <= last

pub fn Span.has(self, number: Int) -> Bool { @first <= number <= @last }

// Reads "3" or "3-5".
fn parse_span(text: Str) -> Span? {
  (start, end) = text.cut('-')
  first = try Size.of(try start.parse_digits(10))
  last = try Size.of(try (end else start).parse_digits(10))
  if first <= last { Span { first, last } } else { none }
}

// A rectangle of tiles that have to keep their colors.
pub data Lock { columns: Span, rows: Span }

pub Lock is Shown {
  fn text(self) -> Text {
    "{@columns.first}-{@columns.last},{@rows.first}-{@rows.last}"
  }
}

pub Lock is FromText {
  misfit = "must be a tile's column and row, such as 3,0, or ranges, such as 0-9,2-3"

  fn read(text: Str) -> Lock? {
    (columns, some(rows)) = text.cut(',') else return none
    Lock { columns: try parse_span(columns), rows: try parse_span(rows) }
  }
}

pub fn is_covered(column: Int, row: Int, locks: [Lock]) -> Bool {
  locks.any(lock => lock.columns.has(column) and lock.rows.has(row))
}

// One of the locks covers the tile that has this number.
pub spec fn is_under(locks: [Lock], tiling: Tiling, number: Int) -> Bool {
  opaque
  any lock in locks {
    lock.columns.first <= number % tiling.columns() <= lock.columns.last
      and lock.rows.first <= number / tiling.columns() <= lock.rows.last
  }
}

// The colors of a tile's pixels, in order.
pub spec fn colors_in(picture: Picture, tiling: Tiling, number: Int) -> [Color] {
  tiling.positions_in(number).map(position => picture.pixels.get(position) else 0)
}

pub spec fn is_locked_color(color: Color, picture: Picture, tiling: Tiling, locks: [Lock]) -> Bool {
  any position, pixel in picture.pixels {
    pixel == color and is_under(locks, tiling, tiling.tile_of(position))
  }
}

spec fn has_three(colors: [Color]) -> Bool {
  any a in colors {
    any b in colors {
      any c in colors { a != b and a != c and b != c }
    }
  }
}

// One of the locks goes past the picture's last column or row.
pub spec fn reach_outside(locks: [Lock], tiling: Tiling) -> Bool {
  any lock in locks {
    lock.columns.last >= tiling.columns() or lock.rows.last >= tiling.rows()
  }
}

// No locked tile has three colors.
pub spec fn fit_their_tiles(locks: [Lock], picture: Picture, tiling: Tiling) -> Bool {
  every number in 0..tiling.tile_count() {
    if is_under(locks, tiling, number) { not has_three(colors_in(picture, tiling, number)) }
  }
}

// These are the colors of the locked tiles, and no others.
pub spec fn are_locked_colors(
  colors: [Color],
  picture: Picture,
  tiling: Tiling,
  locks: [Lock],
) -> Bool {
  (every color in colors { is_locked_color(color, picture, tiling, locks) })
    and every position, color in picture.pixels {
      if is_under(locks, tiling, tiling.tile_of(position)) { colors.has(color) }
    }
}

// Why the display can't keep a set of locks.
pub type BadLock =
  | outside(columns: Int, rows: Int)  // These are how many the picture has.
  | unmakeable(column: Int, row: Int, refusal: Unmakeable)
  | crowded_tile(column: Int, row: Int, colors: Int)
  | crowded_palette(colors: Int)

pub BadLock is Shown {
  fn text(self) -> LogLine {
    match self {
      :outside(columns, rows) =>
        "a lock is outside the picture, whose last tile is {columns - 1},{rows - 1}"
      :unmakeable(column, row, refusal) => refusal.message("tile {column},{row} can't be locked:")
      :crowded_tile(column, row, colors) =>
        "tile {column},{row} can't be locked: it has {colors} colors, and the display allows 2"
      :crowded_palette(colors) =>
        "the locked tiles have {colors} colors, more than the palette holds"
    }
  }
}

pub spec fn BadLock.is_true(
  self,
  locks: [Lock],
  picture: Picture,
  tiling: Tiling,
  palette_size: Int,
  gamut: Gamut,
) -> Bool {
  match self {
    :outside(_, _) => reach_outside(locks, tiling)
    :unmakeable(column, row, refusal) => is_under(locks, tiling, row * tiling.columns() + column)
      and colors_in(picture, tiling, row * tiling.columns() + column).has(refusal.color)
      and refusal.is_true(gamut)
    :crowded_tile(column, row, _) => is_under(locks, tiling, row * tiling.columns() + column)
      and has_three(colors_in(picture, tiling, row * tiling.columns() + column))
    :crowded_palette(count) => count > palette_size and any colors: Set<Color> {
      colors.size == count
        and every color in colors { is_locked_color(color, picture, tiling, locks) }
    }
  }
}

// Returns the colors of the locked tiles, going by rows, or fails if the display can't keep them.
pub fn check_locks(
  locks: [Lock],
  picture: Picture,
  tiling: Tiling,
  palette_size: PaletteSize,
  gamut: Gamut,
) -> Set<Color> {
  proved require tiling.width == picture.width, tiling.height == picture.height

  claim (fails :outside(_, _)) == reach_outside(locks, tiling)
  claim if fails reason { reason.is_true(locks, picture, tiling, palette_size, gamut) }
  claim if succeeds {
    are_locked_colors(result.keys(), picture, tiling, locks)
      and fit_their_tiles(locks, picture, tiling)
      and result.size <= palette_size
      and every color in result { gamut.is_makeable(color) }
  }

  if locks.any(lock => lock.columns.last >= tiling.columns() or lock.rows.last >= tiling.rows()) {
    fail BadLock.outside(tiling.columns(), tiling.rows())
  }

  var locked_colors = Set<Color>()
  for number, positions in tiling.positions_by_tile() {
    invariant every position, color in picture.pixels {
      if tiling.tile_of(position) < number and is_under(locks, tiling, tiling.tile_of(position)) {
        locked_colors.has(color)
      }
    }

    invariant every color in locked_colors { is_locked_color(color, picture, tiling, locks) }
    invariant every color in locked_colors { gamut.is_makeable(color) }
    invariant every done in 0..number {
      if is_under(locks, tiling, done) { not has_three(colors_in(picture, tiling, done)) }
    }

    column = number % tiling.columns()
    row = number / tiling.columns()
    prove is_covered(column, row, locks) == is_under(locks, tiling, number)
    if not is_covered(column, row, locks) { continue }
    locked_colors.add_all(
      check_tile(column, row, positions.map(position => picture.pixels[position]), gamut)
    )
  }

  if locked_colors.size > palette_size { fail BadLock.crowded_palette(locked_colors.size) }
  locked_colors
}

// Returns the one or two colors of a locked tile's pixels, or fails if the display can't show them.
fn check_tile(column: Int, row: Int, pixels: [Color], gamut: Gamut) -> Set<Color> {
  claim if succeeds {
    not has_three(pixels)
      and (every color in pixels { result.has(color) })
      and every color in result { pixels.has(color) and gamut.is_makeable(color) }
  }

  claim if fails reason {
    match reason {
      :unmakeable(x, y, refusal) =>
        (x, y) == (column, row) and pixels.has(refusal.color) and refusal.is_true(gamut)
      :crowded_tile(x, y, _) => (x, y) == (column, row) and has_three(pixels)
      else => false
    }
  }

  colors = Set.of(pixels)
  for color in colors {
    if gamut.refusal(color) is some(refusal) { fail BadLock.unmakeable(column, row, refusal) }
  }

  if colors.size > 2 {
    spec keys = colors.keys()
    proof three_are_found(pixels, keys[0], keys[1], keys[2])
    fail BadLock.crowded_tile(column, row, colors.size)
  }

  colors
}

proof fn three_are_found(colors: [Color], a: Color, b: Color, c: Color) {
  require colors.has(a), colors.has(b), colors.has(c), a != b, a != c, b != c
  claim has_three(colors)
}
