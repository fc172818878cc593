// A picture as the display holds it: one palette, two of its entries for each tile, and a bit for
// each pixel. In this form there's no way to give a tile a third color.
import ./job { Job }
import ./legacy { difference }
import ./lock { is_under }
import ./palette_rules
import ./picture { Color, Picture }
import ./tiling { Tiling, sum_by_tiles }

// Two entries of the palette, by number. They may be the same one.
pub data Pair { first: Size, second: Size }

pub data Screen {
  tiling: Tiling,
  palette: List<Color>,
  pairs: List<Pair>,         // one for each tile
  shows_second: List<Bool>,  // one for each pixel
}
  where pairs.size == tiling.tile_count(),
    shows_second.size == tiling.pixel_count(),
    every pair in pairs { pair.first < palette.size and pair.second < palette.size }

// The color that the display shows at a position.
pub spec fn Screen.color_at(self, position: Int) -> Color {
  if not 0 <= position < @shows_second.size { return 0 }
  pair = @pairs[@tiling.tile_of(position)]
  @palette[if @shows_second[position] { pair.second } else { pair.first }]
}

// How far a pixel is from the original's, by the old converter's measure.
pub spec fn Screen.error_at(self, original: Picture, position: Int) -> Int {
  difference(original.pixels.get(position) else 0, @color_at(position))
}

pub spec fn Screen.total_error(self, original: Picture) -> Int {
  range_list(0, original.pixels.size).sum(position => @error_at(original, position))
}

pub spec fn Screen.is_exactly(self, original: Picture) -> Bool {
  every position, color in original.pixels { @color_at(position) == color }
}

pub spec fn Screen.tile_error(self, original: Picture, number: Int) -> Int {
  @tiling.positions_in(number).sum(position => @error_at(original, position))
}

pub proof fn only_an_exact_tile_has_no_error(screen: Screen, original: Picture, number: Int) {
  require original.pixels.size == screen.tiling.pixel_count()
  claim (screen.tile_error(original, number) <= 0)
    == every position in screen.tiling.positions_in(number) {
      screen.color_at(position) == original.pixels[position]
    }
}

pub proof fn tile_errors_add_up(screen: Screen, original: Picture) {
  require original.pixels.size == screen.tiling.pixel_count()
  claim screen.total_error(original)
    == range_list(0, screen.tiling.tile_count()).sum(number => screen.tile_error(original, number))

  sum_by_tiles(screen.tiling, position => screen.error_at(original, position))
}

// Returns the number of the palette entry that a pixel shows.
pub fn Screen.entry_at(self, position: Size) -> Size {
  pair = @pairs[@tiling.tile_at(position)]
  if @shows_second[position] { pair.second } else { pair.first }
}

// Returns the entry that each pixel shows. These are the numbers in a grid.
pub fn Screen.entries(self) -> List<Size> {
  claim result.size == @shows_second.size
  claim every position, entry in result { entry == @entry_at(position) and entry < @palette.size }

  List.filled_by(@shows_second.size, position => @entry_at(position))
}

// Returns what the display shows.
pub fn Screen.picture(self) -> Picture {
  claim result.pixels.size == @shows_second.size
  claim every position, color in result.pixels { color == @palette[@entry_at(position)] }
  claim every position, color in result.pixels { color == @color_at(position) }

  // **Rule 2.** Every color is from the palette.
  claim every color in result.pixels { @palette.has(color) }

  pixels = @entries().map(entry => @palette[entry])
  Picture { width: @tiling.width, height: @tiling.height, pixels }
}

// Returns the same picture with each color listed once. A color keeps its first place, and later
// entries move up.
pub fn Screen.without_repeats(self) -> Screen {
  claim result.tiling == @tiling
  claim every position: Int { result.color_at(position) == @color_at(position) }
  claim every original: Picture { result.total_error(original) == @total_error(original) }
  claim result.palette.all_distinct(color => color) and result.palette.size <= @palette.size
  claim every color: Color { result.palette.has(color) == @palette.has(color) }

  // The entries before the first repeat stay where they are.
  claim result.palette.first() == @palette.first()
  claim every end in 0..=@palette.size {
    if @palette[..end].all_distinct(color => color) { @palette[..end].is_prefix_of(result.palette) }
  }

  var palette = List<Color>()
  for color in @palette { palette.push_unique(color) }
  moved = @palette.map(color => palette.find(color) else panic("a color was lost"))
  pairs = @pairs.map(pair => Pair { first: moved[pair.first], second: moved[pair.second] })
  Screen { ..self, palette, pairs }
}

spec fn share_a_tile(tiling: Tiling, a: Int, b: Int) -> Bool {
  a % tiling.width / tiling.tile.width == b % tiling.width / tiling.tile.width
    and a / tiling.width / tiling.tile.height == b / tiling.width / tiling.tile.height
}

// **Rule 1.** Of any three pixels in a tile, two have the same color.
pub proof fn two_colors_per_tile(screen: Screen, a: Size, b: Size, c: Size) {
  require max(a, max(b, c)) < screen.shows_second.size
  require share_a_tile(screen.tiling, a, b), share_a_tile(screen.tiling, a, c)

  spec pixels = screen.picture().pixels
  claim pixels[a] == pixels[b] or pixels[a] == pixels[c] or pixels[b] == pixels[c]
}

// Every pixel of a locked tile shows its original color.
pub spec fn Screen.keeps_locks(self, job: Job) -> Bool {
  every position, original in job.picture.pixels {
    @color_at(position) == original
      or not is_under(job.locks, job.tiling, job.tiling.tile_of(position))
  }
}

// Returns whether the screen has the job's shape, a palette that's allowed, and the original color
// in every locked pixel.
pub fn Screen.obeys(self, job: Job) -> Bool {
  claim result
    == (@tiling == job.tiling and palette_rules.is_allowed(@palette, job) and @keeps_locks(job))

  if @tiling != job.tiling or not palette_rules.passes_check(@palette, job) { return false }
  shown = @picture().pixels
  every position, original in job.picture.pixels {
    shown[position] == original or not job.is_locked(position)
  }
}

// **Rule 3.** The check above looks at every pixel under every lock.
pub proof fn locks_are_kept(screen: Screen, job: Job, lock: Size, x: Size, y: Size) {
  require lock < job.locks.size, x < job.picture.width, y < job.picture.height
  require job.locks[lock].columns.first <= x / job.tiling.tile.width <= job.locks[lock].columns.last
  require job.locks[lock].rows.first <= y / job.tiling.tile.height <= job.locks[lock].rows.last

  spec position = y * job.picture.width + x
  claim if screen.obeys(job) {
    screen.picture().pixels[position] == job.picture.pixels[position]
  }
}
