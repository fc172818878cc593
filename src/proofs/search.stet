part of search

proof fn old_palette_is_no_worse(start: Pairing, canvas: Canvas, baseline: Screen) {
  require start.is_for(canvas), is_true(start.palette, canvas)
  require baseline.tiling == canvas.tiling,
    start.palette.map(swatch => swatch.color) == baseline.palette
  claim start.error <= baseline.total_error(canvas.job.picture)

  prove every number, tile in start.tiles {
    tile.best.error <= baseline.tile_error(canvas.job.picture, number)
  } by {
    best_is_unbeaten(start, canvas, number, baseline)
  }

  tile_errors_add_up(baseline, canvas.job.picture)
}
