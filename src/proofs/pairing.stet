// Why the search's sums, which are over swatches and indexes, say something about real pictures.
part of pairing

// A tile's error if each of its pixels takes the nearer of two colors.
spec fn pair_error(canvas: Canvas, number: Int, a: Color, b: Color) -> Int {
  canvas.tiling.positions_in(number).sum(position => nearer_error(canvas, position, a, b))
}

spec fn nearer_error(canvas: Canvas, position: Int, a: Color, b: Color) -> Int {
  original = canvas.job.picture.pixels.get(position) else 0
  min(difference(original, a), difference(original, b))
}

proof fn swatches_give_pair_error(canvas: Canvas, number: Int, a: Swatch, b: Swatch) {
  require 0 <= number < canvas.tiles.size, canvas.is_true(a), canvas.is_true(b)
  claim exact_error(canvas.tiles[number], a, b) == pair_error(canvas, number, a.color, b.color)
}

// A choice's error is what its tile has on the screen.
pub proof fn drawn_tile_error(
  screen: Screen,
  canvas: Canvas,
  palette: Palette,
  number: Int,
  choice: Choice,
) {
  require is_true(palette, canvas), is_drawn(screen, canvas, palette)
  require 0 <= number < canvas.tiles.size
  require is_accurate(choice, canvas.tiles[number], palette), screen.pairs[number] == choice.pair
  claim screen.tile_error(canvas.job.picture, number) == choice.error

  swatches_give_pair_error(
    canvas,
    number,
    palette[choice.pair.first].value,
    palette[choice.pair.second].value,
  )
}

// No screen beats a tile's best pair, if the palette has the colors that it shows there, at the
// same entries.
pub proof fn best_is_unbeaten(pairing: Pairing, canvas: Canvas, number: Int, rival: Screen) {
  require pairing.is_for(canvas), is_true(pairing.palette, canvas), 0 <= number < canvas.tiles.size
  require rival.tiling == canvas.tiling, rival.palette.size <= pairing.palette.size
  require every entry, color in rival.palette {
    pairing.palette[entry].color == color
      or every position in canvas.tiling.positions_in(number) { rival.color_at(position) != color }
  }

  claim pairing.tiles[number].best.error <= rival.tile_error(canvas.job.picture, number)

  spec pair = rival.pairs[number]
  spec a = pairing.palette[min(pair.first, pair.second)].value
  spec b = pairing.palette[max(pair.first, pair.second)].value
  swatches_give_pair_error(canvas, number, a, b)
  sum_le(
    canvas.tiling.positions_in(number),
    position => nearer_error(canvas, position, a.color, b.color),
    position => rival.error_at(canvas.job.picture, position),
  )
}
