// Slow, plain versions of the rules, for the tests. They share no code with the program.
import ./gamut { Gamut }
import ./job { Job }
import ./lock { Lock }
import ./picture { Color }

pub fn difference(a: Color, b: Color) -> Int {
  var sum = 0
  for (place, weight) in [(65536, 2), (256, 4), (1, 3)] {
    sum += weight * (Int(a) / place % 256 - Int(b) / place % 256).pow(2)
  }

  sum
}

pub fn total_error(job: Job, shown: [Color]) -> Int {
  var sum = 0
  for position, color in shown { sum += difference(job.picture.pixels[position], color) }
  sum
}

// Groups a picture's colors by their tiles' columns and rows.
pub fn tiles(job: Job, pixels: [Color]) -> Map<(Int, Int), List<Color>> {
  var groups = Map<(Int, Int), List<Color>>()
  for y in 0..job.picture.height {
    for x in 0..job.picture.width {
      tile = (x / job.tiling.tile.width, y / job.tiling.tile.height)
      groups.get_or_insert(tile, []).push(pixels[y * job.picture.width + x])
    }
  }

  groups
}

// Returns the column and row of each tile that's under a lock.
pub fn locked_tiles(locks: [Lock]) -> Set<(Int, Int)> {
  var found = Set<(Int, Int)>()
  for lock in locks {
    for row in lock.rows.first..=lock.rows.last {
      for column in lock.columns.first..=lock.columns.last { found.add((column, row)) }
    }
  }

  found
}

// Returns the least error that any picture can have with this palette.
pub fn least_error(job: Job, palette: [Color]) -> Int {
  var sum = 0
  for _, colors in tiles(job, job.picture.pixels) {
    var least = Int.max_value()
    for a in palette {
      for b in palette {
        least = min(least, colors.sum(color => min(difference(color, a), difference(color, b))))
      }
    }

    sum += least
  }

  sum
}

// Returns what both palettes start with: any border, and then the locked colors, with none twice.
pub fn reserved(job: Job) -> List<Color> {
  var colors = List<Color>()
  if job.border is some(border) { colors.push(border) }
  for color in job.locked_colors { colors.push_unique(color) }
  colors
}

// Returns the old converter's palette: those, and then the most frequent others.
pub fn old_palette(job: Job) -> List<Color> {
  pixels = job.picture.pixels
  ranked = Set.of(pixels).keys().sorted_by(color => (-pixels.count(pixel => pixel == color), color))
  var palette = reserved(job)
  for color in ranked { palette.push_unique(color) }
  copy palette.first_items(job.palette_size)
}

// Returns the earliest of the options that are nearest to a color.
fn nearest(color: Color, options: [Color]) -> Color {
  options.sorted_by(option => difference(color, option))[0]
}

// Returns what the old converter shows in a tile that has these colors.
pub fn old_tile(colors: [Color], palette: [Color]) -> List<Color> {
  votes = colors.map(color => nearest(color, palette))
  ranked = palette
    .filter(entry => votes.has(entry))
    .sorted_by(entry => { -votes.count(vote => vote == entry) })

  colors.map(color => nearest(color, ranked.first_items(2)))
}

// Adds up the contrast that `shown` adds between neighboring pixels of different tiles.
pub fn edges(job: Job, shown: [Color]) -> Int {
  width = job.picture.width
  tile = job.tiling.tile
  var sum = 0
  for y in 0..job.picture.height {
    for x in 0..width {
      for (next_x, next_y) in [(x + 1, y), (x, y + 1)] {
        if next_x == width or next_y == job.picture.height { continue }
        if x / tile.width == next_x / tile.width and y / tile.height == next_y / tile.height {
          continue
        }

        (a, b) = (y * width + x, next_y * width + next_x)
        original = difference(job.picture.pixels[a], job.picture.pixels[b])
        sum += max(difference(shown[a], shown[b]) - original, 0)
      }
    }
  }

  sum
}

// Returns what each level of a channel shows.
pub fn levels(depth: Int) -> List<Int> {
  top = 2.pow(depth) - 1
  List.filled_by(top + 1, level => (F64(level) * 255.0 / F64(top)).round().to_int_clamped(0, 255))
}

// Returns the color that the display shows for a code, if it's one of its codes.
pub fn loaded(gamut: Gamut, code: Int) -> Color? {
  match gamut {
    :unlimited => Color.of(code)
    :listed(colors) => try colors.get(code)
    :bits(bits) => {
      red = try levels(bits.red).get(code / 2.pow(bits.green + bits.blue))
      green = levels(bits.green)[code / 2.pow(bits.blue) % 2.pow(bits.green)]
      blue = levels(bits.blue)[code % 2.pow(bits.blue)]
      Color.of(red * 65536 + green * 256 + blue)
    }
  }
}

// Returns the color for each code in turn.
pub fn makeable(gamut: Gamut) -> List<Color> {
  var colors = List<Color>()
  while loaded(gamut, colors.size) is some(color) { colors.push(color) }
  colors
}

// Bits can make millions of colors, so of those it only tries each channel's two nearest levels.
pub fn nearest_makeable(gamut: Gamut, color: Color) -> Color {
  var options = List<Color>()
  match gamut {
    :unlimited => options.push(color)
    :listed(colors) => options.extend(colors)
    :bits(bits) => for red in two_nearest(bits.red, Int(color) / 65536) {
      for green in two_nearest(bits.green, Int(color) / 256 % 256) {
        for blue in two_nearest(bits.blue, Int(color) % 256) {
          options.push(u32(red * 65536 + green * 256 + blue))
        }
      }
    }
  }

  nearest(color, options.sorted())
}

fn two_nearest(depth: Int, value: Int) -> List<Int> {
  copy levels(depth).sorted_by(level => (level - value).abs())[..2]
}
