// What both converters are asked to do: a picture, the display's limits, and the artist's locks and
// border.
import ./gamut { Gamut, Unmakeable }
import ./picture { Color, Picture, parse_color }
import ./tiling { TileSize, Tiling }

pub type PaletteSize = Int where it >= 2, "must be at least 2"

// Columns or rows of tiles, counted from 0. It includes both ends.
pub data Span { first: Size, last: Size } where first <= last

pub fn Span.has(self, number: Int) -> Bool { @first <= number <= @last }

// Reads "3" or "3-5".
fn parse_span(text: Str) -> Span? {
  (start, end) = text.cut('-')
  first = try Size.of(try start.parse_digits(10))
  last = try Size.of(try (end else start).parse_digits(10))
  if first <= last { Span { first, last } } else { none }
}

// A rectangle of tiles that have to keep their colors.
pub data Lock { columns: Span, rows: Span }

pub Lock is Shown {
  fn text(self) -> Text {
    "{@columns.first}-{@columns.last},{@rows.first}-{@rows.last}"
  }
}

pub Lock is FromText {
  misfit = "must be a tile's column and row, such as 3,0, or ranges, such as 0-9,2-3"

  fn read(text: Str) -> Lock? {
    (columns, some(rows)) = text.cut(',') else return none
    Lock { columns: try parse_span(columns), rows: try parse_span(rows) }
  }
}

// Why the display can't keep a set of locks.
pub type BadLock =
  | outside(columns: Int, rows: Int)  // These are how many the picture has.
  | unmakeable(column: Int, row: Int, refusal: Unmakeable)
  | crowded_tile(column: Int, row: Int, colors: Int)
  | crowded_palette(colors: Int)

pub BadLock is Shown {
  fn text(self) -> LogLine {
    match self {
      :outside(columns, rows) =>
        "a lock is outside the picture, whose last tile is {columns - 1},{rows - 1}"
      :unmakeable(column, row, refusal) => refusal.message("tile {column},{row} can't be locked:")
      :crowded_tile(column, row, colors) =>
        "tile {column},{row} can't be locked: it has {colors} colors, and the display allows 2"
      :crowded_palette(colors) =>
        "the locked tiles have {colors} colors, more than the palette holds"
    }
  }
}

// The color of the frame around the picture, as the artist gives it.
pub data Border { color: Color }

pub Border is Shown {
  fn text(self) -> Text { Int(@color).hex(6) }
}

pub Border is FromText {
  misfit = "must be six hex digits, such as 000000 or FFaa00"

  fn read(text: Str) -> Border? { Border { color: try parse_color(text) } }
}

// Why the display can't have a border.
pub type BadBorder = unmakeable_border(Unmakeable) | no_room_for_border

pub BadBorder is Shown {
  fn text(self) -> LogLine {
    match self {
      :unmakeable_border(refusal) => refusal.message("--border")
      :no_room_for_border => "the locked colors fill the palette, and leave no entry for --border"
    }
  }
}

pub type Job {
  pub readonly picture: Picture,
  pub readonly tiling: Tiling,
  pub readonly palette_size: PaletteSize,
  pub readonly gamut: Gamut,
  pub readonly locks: List<Lock>,
  pub readonly locked_colors: List<Color>,
  pub readonly border: Color?,  // entry 0, which the display paints its frame with
}
  claim @tiling.width == @picture.width and @tiling.height == @picture.height
  claim @locked_colors.size <= @palette_size

  // The old converter needs its reserved colors to be different from each other.
  claim @locked_colors.all_distinct(color => color)
  claim every color in @locked_colors { is_locked_color(color, @picture, @tiling, @locks) }

  // **Rule 3.** The display can keep the locks: it can make all their colors, the palette has room
  // for them, and no locked tile has three.
  claim every color in @locked_colors { @gamut.is_makeable(color) }
  claim every position, color in @picture.pixels {
    if is_under(@locks, @tiling, @tiling.tile_of(position)) { @locked_colors.has(color) }
  }
  claim every number in 0..@tiling.tile_count() {
    if is_under(@locks, @tiling, number) { not has_three(colors_in(@picture, @tiling, number)) }
  }

  // **Rule 7.** The display can make the border, and the palette has room for it beside the locks.
  claim if @border is some(color) {
    @gamut.is_makeable(color) and (@locked_colors.has(color) or @locked_colors.size < @palette_size)
  }

// One of the locks covers the tile that has this number.
pub spec fn is_under(locks: [Lock], tiling: Tiling, number: Int) -> Bool {
  opaque
  any lock in locks {
    lock.columns.first <= number % tiling.columns() <= lock.columns.last
      and lock.rows.first <= number / tiling.columns() <= lock.rows.last
  }
}

// The colors of a tile's pixels, in order.
pub spec fn colors_in(picture: Picture, tiling: Tiling, number: Int) -> [Color] {
  tiling.positions_in(number).map(position => picture.pixels.get(position) else 0)
}

spec fn is_locked_color(color: Color, picture: Picture, tiling: Tiling, locks: [Lock]) -> Bool {
  any position, pixel in picture.pixels {
    pixel == color and is_under(locks, tiling, tiling.tile_of(position))
  }
}

spec fn has_three(colors: [Color]) -> Bool {
  any a in colors {
    any b in colors {
      any c in colors { a != b and a != c and b != c }
    }
  }
}

proof fn three_are_found(colors: [Color], a: Color, b: Color, c: Color) {
  require colors.has(a), colors.has(b), colors.has(c), a != b, a != c, b != c
  claim has_three(colors)
}

pub fn Job.new(
  take picture: Picture,
  tile: TileSize,
  palette_size: PaletteSize,
  take locks: List<Lock>,
  take gamut: Gamut = :unlimited,
  border: Color? = none,
) -> Job {
  claim if succeeds { result.picture == old picture and result.locks == old locks }
  claim if succeeds { result.border == border }
  claim if succeeds {
    result.tiling.tile == tile and result.palette_size == palette_size and result.gamut == old gamut
  }

  // A refusal's reason is true, so locks and a border that the display can keep are accepted.
  spec cut = Tiling { width: old picture.width, height: old picture.height, tile }
  claim (fails :outside(_, _)) == any lock in locks {
    lock.columns.last >= cut.columns() or lock.rows.last >= cut.rows()
  }

  claim if fails :unmakeable(column, row, refusal) {
    is_under(locks, cut, row * cut.columns() + column)
      and colors_in(picture, cut, row * cut.columns() + column).has(refusal.color)
      and refusal.is_true(gamut)
  }

  claim if fails :crowded_tile(column, row, _) {
    is_under(locks, cut, row * cut.columns() + column)
      and has_three(colors_in(picture, cut, row * cut.columns() + column))
  }

  claim if fails :crowded_palette(count) {
    count > palette_size and any colors: Set<Color> {
      colors.size == count and every color in colors { is_locked_color(color, picture, cut, locks) }
    }
  }

  claim if fails :unmakeable_border(refusal) { border == refusal.color and refusal.is_true(gamut) }

  claim if fails :no_room_for_border {
    border is not none and any colors: Set<Color> {
      colors.size == palette_size and every color in colors {
        border != color and is_locked_color(color, picture, cut, locks)
      }
    }
  }

  tiling = Tiling { width: picture.width, height: picture.height, tile }
  if locks.any(lock => lock.columns.last >= tiling.columns() or lock.rows.last >= tiling.rows()) {
    fail BadLock.outside(tiling.columns(), tiling.rows())
  }

  var locked_colors = Set<Color>()
  for number, positions in tiling.positions_by_tile() {
    invariant every position, color in picture.pixels {
      if tiling.tile_of(position) < number and is_under(locks, tiling, tiling.tile_of(position)) {
        locked_colors.has(color)
      }
    }

    invariant every color in locked_colors { is_locked_color(color, picture, tiling, locks) }
    invariant every color in locked_colors { gamut.is_makeable(color) }
    invariant every done in 0..number {
      if is_under(locks, tiling, done) { not has_three(colors_in(picture, tiling, done)) }
    }

    column = number % tiling.columns()
    row = number / tiling.columns()
    prove is_covered(column, row, locks) == is_under(locks, tiling, number)
    if not is_covered(column, row, locks) { continue }
    colors = Set.of(positions.map(position => picture.pixels[position]))
    prove every color in colors { colors_in(picture, tiling, number).has(color) }
    for color in colors {
      if gamut.refusal(color) is some(refusal) { fail BadLock.unmakeable(column, row, refusal) }
    }

    prove if colors.size > 2 { has_three(colors_in(picture, tiling, number)) } by {
      spec keys = colors.keys()
      three_are_found(colors_in(picture, tiling, number), keys[0], keys[1], keys[2])
    }

    if colors.size > 2 { fail BadLock.crowded_tile(column, row, colors.size) }
    locked_colors.add_all(colors)
  }

  if locked_colors.size > palette_size { fail BadLock.crowded_palette(locked_colors.size) }
  if border is some(color) {
    if gamut.refusal(color) is some(refusal) { fail BadBorder.unmakeable_border(refusal) }
    if locked_colors.size == palette_size and not locked_colors.has(color) {
      fail BadBorder.no_room_for_border
    }
  }

  Job { picture, tiling, palette_size, gamut, locks, locked_colors: locked_colors.keys(), border }
}

fn is_covered(column: Int, row: Int, locks: [Lock]) -> Bool {
  locks.any(lock => lock.columns.has(column) and lock.rows.has(row))
}

// The colors that a palette has to start with: any border, and then the other locked colors.
pub fn Job.reserved_colors(self) -> List<Color> {
  claim if @border is none { result == @locked_colors }
  claim if @border is some(border) { result.first() == border }
  claim every color: Color {
    result.has(color) == (@border == color or @locked_colors.has(color))
  }

  claim result.all_distinct(color => color) and result.size <= @palette_size

  border = @border else return @locked_colors
  [border] + @locked_colors.filter(color => color != border)
}

// Returns whether a pixel is in a locked tile.
pub fn Job.is_locked(self, position: Size) -> Bool {
  claim result == is_under(@locks, @tiling, @tiling.tile_of(position))

  x = position % @picture.width
  y = position / @picture.width
  is_covered(x / @tiling.tile.width, y / @tiling.tile.height, @locks)
}
