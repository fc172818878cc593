// These tests call the real C code.
import ./model
import ./picture { Picture }
import ./samples { Board, Recipe, ink, lock_at, sketch, sketch_job }

test "the measure weighs the squares of red, green and blue by 2, 4 and 3" {
  expect Legacy.differences_from(0x101010, [0x1a1010, 0x100610, 0x10101a]) == [200, 400, 300]
  expect Legacy.differences([0x000000], [0xffffff]) == [max_difference]
  expect Legacy.differences([], []) == []
}

// The search relies on all of these.
test "the measure is the same both ways and in both calls, and 0 only for one color" (
  a: Color,
  b: Color,
) {
  difference = Legacy.differences_from(a, [b])[0]
  expect Legacy.differences([a, b, a], [b, a, a]) == [difference, difference, 0]
  expect (difference == 0) == (a == b)
}

// Without this, the claims that suppose it might be about no real run.
test "the C answers as the proofs assume" (a: Color, b: Color, others: List<Color>) {
  (these, those) = ([a] + others, others + [b])
  in_pairs = Legacy.differences(these, those)
  from_one = Legacy.differences_from(a, those)
  claim are_differences(in_pairs, these, those) and are_differences_from(from_one, a, those)
}

test "the C measures every step along each channel as the proofs assume" {
  place = each(0x10000, 0x100, 1)
  ramp: List<Color> = List.filled_by(256, level => u32(level * place))
  for color in ramp {
    found = Legacy.differences_from(color, ramp)
    claim are_differences_from(found, color, ramp)
  }
}

test "the palette is the most frequent colors, and a tie goes to the lower number" {
  expect convert(sketch_job("wwrg wbrk", 3)).palette == "wrk".bytes.map(ink)
  expect convert(sketch_job("wwr", 1 << 60)).palette == "wr".bytes.map(ink)
}

test "locked colors come first, however rare they are" {
  screen = convert(sketch_job("wwwrg wwwrb", 3, [lock_at(2, 0)]))
  expect screen.palette == "gbw".bytes.map(ink)
}

test "the border comes before the locked colors, and is never taken twice" {
  // These borders are a color of no pixel, the most frequent color, and a locked one.
  palette = each("kgbw", "wgbr", "bgwr").bytes.map(ink)
  job = sketch_job("wwwrg wwwrb", 4, [lock_at(2, 0)], border: palette[0])
  expect convert(job).palette == palette
}

test "reserved colors that no pixel has can make the palette longer than the picture" {
  job = sketch_job("rb", 1000)
  reserved: List<Color> = List.filled_by(each(1, 2, 500), green => u32(green * 0x100))
  screen = Legacy.convert(job.tiling, job.picture.pixels, job.palette_size, reserved)
  expect screen.palette == reserved + "br".bytes.map(ink) and screen.picture() == job.picture
}

test "a tile takes the two entries that most of its pixels are nearest to" {
  // In the first tile, pink votes for red. Black and white tie, and white is the earlier entry.
  expect convert(sketch_job("rpwwrk kwwwrk", 3)).picture() == sketch("rrwwrk rwwwrk")
}

test "the old converter obeys every job" (recipe: Recipe) {
  job = each(recipe.job(), recipe.with_border(recipe.job()))
  expect convert(job).obeys(job)
}

test "the old converter matches the model" (recipe: Recipe) {
  job = each(recipe.job(), recipe.with_border(recipe.job()))
  screen = convert(job)
  expect screen.palette == model.old_palette(job)

  shown = model.tiles(job, screen.picture().pixels)
  for tile, colors in model.tiles(job, job.picture.pixels) {
    expect shown.get(tile) == model.old_tile(colors, screen.palette)
  }
}

test "on a limited display, the old converter treats each pixel's nearest as any picture" (
  recipe: Recipe,
  board: Board,
) {
  job = each(recipe.job(board), recipe.with_border(recipe.job(board)))
  pixels = job.picture.pixels.map(color => model.nearest_makeable(job.gamut, color))
  picture = Picture { ..job.picture, pixels }
  rounded = Job(picture, job.tiling.tile, job.palette_size, job.locks, border: job.border)
  expect convert(job) == convert(rounded) and convert(job).obeys(job)
}
