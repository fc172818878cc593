import sim
import tasks
import ./legacy { Legacy }
import ./model
import ./samples { Board, Recipe, sketch_job }

test "both pictures keep every rule" (recipe: Recipe, board: Board, edge_weight: EdgeWeight) {
  job = recipe.each_job(board)
  comparison = Comparison(job, edge_weight)
  originals = model.tiles(job, job.picture.pixels)
  reserved = model.reserved(job)

  // The old converter only sees each pixel's nearest makeable color.
  rounded = job.picture.pixels.map(color => model.nearest_makeable(job.gamut, color))
  given = [(comparison.baseline, model.tiles(job, rounded)), (comparison.improved, originals)]
  for (conversion, seen) in given {
    shown = conversion.screen.picture().pixels
    expect conversion.screen.palette.size <= job.palette_size
    expect conversion.screen.palette.first_items(reserved.size) == reserved
    for color in conversion.screen.palette {
      expect model.nearest_makeable(job.gamut, color) == color
      expect conversion.screen.palette.count(other => other == color) == 1
    }

    expect shown.all(color => conversion.screen.palette.has(color))
    expect conversion.total_error() == model.total_error(job, shown)
    expect conversion.added_edges == model.edges(job, shown)

    tiles = model.tiles(job, shown)
    expect tiles.all((_, colors) => Set.of(colors).size <= 2)
    for tile, colors in tiles {
      for at, original in seen[tile] {
        nearest = colors.map(color => model.difference(original, color)).min()
        expect model.difference(original, colors[at]) == nearest
      }
    }

    for tile in model.locked_tiles(job.locks) { expect tiles.get(tile) == originals.get(tile) }
  }

  expect comparison.improved.total_error() <= comparison.baseline.total_error()
}

test "a picture that the display can already show comes back unchanged" (
  recipe: Recipe,
  board: Board,
  edge_weight: EdgeWeight,
) {
  job = each(recipe.fitting_job(), recipe.fitting_job(board))
  comparison = Comparison(job, edge_weight)
  expect comparison.baseline.screen.picture() == job.picture
  expect comparison.improved.screen.picture() == job.picture
}

test "a picture that the display can show beside its border comes back unchanged" (
  recipe: Recipe,
  board: Board,
  edge_weight: EdgeWeight,
) {
  job = recipe.with_border(each(recipe.fitting_job(), recipe.fitting_job(board)))
  colors = Set.of(job.picture.pixels + model.reserved(job))
  if colors.size > job.palette_size { return }
  comparison = Comparison(job, edge_weight)
  expect comparison.baseline.screen.picture() == job.picture
  expect comparison.improved.screen.picture() == job.picture
}

test "a new picture that measures worse is never accepted" {
  // The first measurement is the old picture's.
  Legacy.differences.answer_next([0, 0, 0, 0])
  sim.allow_panics(1)
  expect tasks.isolated(() => Comparison(sketch_job("rg bk", 2), 0)) fails tasks.StopReport { .. }
}
