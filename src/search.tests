import ./bits { Bits }
import ./gamut { Gamut }
import ./job { PaletteSize }
import ./legacy { Legacy }
import ./model
import ./picture { Length, Picture, rgb }
import ./samples { Board, Recipe, lock_at, sketch, sketch_job }
import ./tiling { TileSize }

fn improved(job: Job, edge_weight: EdgeWeight = 0) -> Screen {
  improve(job, Conversion.measure(job, legacy.convert(job)), edge_weight)
}

test "a rare color gets an entry when two frequent ones can share" {
  job = sketch_job("rrppb rrppb", 2)
  expect legacy.convert(job).picture() == sketch("rrppp rrppp")
  expect improved(job).picture().pixels[..5] == [0xff1010, 0xff1010, 0xff1010, 0xff1010, 0x0000ff]
}

test "a locked color isn't blended with its neighbor" {
  expect improved(sketch_job("rrppb rrppb", 2, [lock_at(1, 0)])).picture() == sketch("ppppb ppppb")
}

test "the border stays, though no pixel shows it and its entry is needed" {
  job = sketch_job("rrppb rrppb", 2, border: 0x00ff00)
  screen = improved(job)
  expect screen.palette == [0x00ff00, 0xcc0d40] and screen.entries().all(entry => entry == 1)
}

test "tiles use the border without moving it, and the other entries make way" {
  // The old converter's second entry is red, which the border can stand in for.
  job = sketch_job("rrrpb rrrpb", 2, border: 0xff2020)
  expect legacy.convert(job).picture() == sketch("rrrpp rrrpp")
  expect improved(job).picture() == sketch("ppppb ppppb")
}

test "a spare entry takes a blend for a tile that has three colors" {
  expect improved(sketch_job("rp bb", 4)).picture().pixels
    == [0xff1010, 0xff1010, 0x0000ff, 0x0000ff]
}

test "a picture that already fits is unchanged" {
  job = sketch_job(each("k", "kwrgb kwgrb", "rprp prpr"), 5)
  expect improved(job).picture() == job.picture
}

test "a picture that already fits doesn't have its palette weighed again for each entry" {
  // Weighing a palette asks the C once for each entry, and so does measuring its colors. A round
  // then measures each entry's average twice, and the average of each of the picture's five cells.
  job = sketch_job("kkwwrrggbb", 5)
  expect improved(job).picture() == job.picture
  expect Legacy.differences_from.calls.size <= 5 * 5
}

test "a blend is rounded to a color that the display can make" {
  job = sketch_job("rrppb rrppb", 2, gamut: :listed([0xff0000, 0xff2020, 0xff1212, 0x0000ff]))
  expect improved(job).picture().pixels[..5] == [0xff1212, 0xff1212, 0xff1212, 0xff1212, 0x0000ff]
}

// Returns the new picture's total error for a row of grays.
fn error_for_grays(
  grays: [u8],
  tile_width: Length,
  palette_size: PaletteSize,
  edge_weight: EdgeWeight,
  gamut: Gamut,
) -> Int {
  pixels = grays.map(gray => rgb(gray, gray, gray))
  picture = Picture { width: pixels.size, height: 1, pixels }
  job = Job(picture, TileSize { width: tile_width, height: 1 }, palette_size, [], gamut)
  model.total_error(job, improved(job, edge_weight).picture().pixels)
}

test "on an unlimited display, the search may go by way of a repeated color" {
  // If repeats were barred, this would be 99.
  expect error_for_grays([18, 7, 7, 1, 0, 6, 22], 3, 5, 50, :unlimited) == 90
}

test "on a limited display, the search never tries a repeated color" {
  // If repeats were permitted, this would be 144.
  gamut = Gamut.bits(Bits { red: 8, green: 8, blue: 8 })
  expect error_for_grays([1, 18, 2, 15, 30, 16, 23, 24], 3, 6, 10_000, gamut) == 63
}

// Tries every addition and exchange in full.
fn expect_no_better_neighbor(job: Job) {
  screen = improved(job)
  palette = screen.palette
  error = model.total_error(job, screen.picture().pixels)
  expect error == model.least_error(job, palette)
  for color in model.makeable(job.gamut) {
    if palette.size < job.palette_size { expect model.least_error(job, palette + [color]) >= error }
    for leaving in palette.filter(
      entry => job.border != entry and not job.locked_colors.has(entry)
    ) {
      expect model.least_error(job, palette.filter(entry => entry != leaving) + [color]) >= error
    }
  }
}

test "with a list, no one change lowers the error" (recipe: Recipe, seed: u32) {
  small = Recipe { ..recipe, palette_size: 2 + recipe.palette_size % 5 }
  job = small.job(Board.with_list(seed, 12))
  expect_no_better_neighbor(each(job, small.with_border(job)))
}

test "with up to 256 colors from bits, no one change lowers the error" (recipe: Recipe) {
  small = Recipe {
    ..recipe,
    height: min(recipe.height, 3),
    palette_size: 2 + recipe.palette_size % 3,
  }

  bits = each(Bits { red: 1, green: 2, blue: 1 }, Bits { red: 3, green: 3, blue: 2 })
  job = small.job(Board.with_bits(bits))
  expect_no_better_neighbor(each(job, small.with_border(job)))
}

test "with few makeable colors, the search goes on however small the gains are" (blues: [u8; 12]) {
  // No listed color is near white, so its error dwarfs all that the blues can gain.
  listed: List<Color> = List.filled_by(32, blue => u32(blue))
  pixels: List<Color> = blues.map(blue => u32(blue % 32)) + List<Color>.filled(12, 0xffffff)
  picture = Picture { width: 12, height: 2, pixels }
  expect_no_better_neighbor(Job(picture, TileSize { width: 3, height: 1 }, 4, [], :listed(listed)))
}

test "with many makeable colors, a spare entry takes one that's no pixel's nearest" {
  // Pink's nearest is ff2222. So many other pixels are red or pink that no average rounds to a
  // blend.
  gamut = Gamut.bits(Bits { red: 4, green: 4, blue: 4 })
  job = sketch_job("rprrrrpppp bbrrrrpppp", 4, gamut: gamut)
  expect legacy.convert(job).palette == [0xff0000, 0xff2222, 0x0000ff]
  expect improved(job).picture().pixels[..3] == [0xff1111, 0xff1111, 0xff0000]
}
