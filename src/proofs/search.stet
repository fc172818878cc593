// Why the search can do as well as the old converter, in the whole picture and in locked tiles.
part of search

// With the old palette, no tile's best pair is worse than the pair that the old converter gave it.
proof fn old_palette_is_no_worse(start: Pairing, canvas: Canvas, baseline: Screen) {
  require start.is_for(canvas), is_true(start.palette, canvas)
  require baseline.tiling == canvas.tiling, colors_of(start.palette) == baseline.palette
  claim start.error <= baseline.total_error(canvas.job.picture)

  prove every number, tile in start.tiles {
    tile.best.error <= baseline.tile_error(canvas.job.picture, number)
  } by {
    best_is_unbeaten(start, canvas, number, baseline)
  }

  tile_errors_add_up(baseline, canvas.job.picture)
}

// The old picture has each locked tile exactly, in colors that the search has kept. So that tile's
// best pair has no error.
proof fn locked_tiles_are_exact(search: Search, screen: Screen, baseline: Screen) {
  spec canvas = search.canvas
  spec job = canvas.job
  spec pairing = search.best.pairing

  require search.has_true_palette(), search.first_colors == baseline.palette
  require baseline.tiling == job.tiling, baseline.keeps_locks(job), screen.tiling == job.tiling
  require every number, tile in canvas.tiles {
    if tile.is_locked {
      screen.tile_error(job.picture, number) == pairing.tiles[number].best.error
    }
  }

  claim screen.keeps_locks(job)

  prove every number, tile in canvas.tiles {
    if tile.is_locked {
      every position in job.tiling.positions_in(number) {
        screen.color_at(position) == job.picture.pixels[position]
      }
    }
  } by {
    best_is_unbeaten(pairing, canvas, number, baseline)
    only_an_exact_tile_has_no_error(baseline, job.picture, number)
    only_an_exact_tile_has_no_error(screen, job.picture, number)
  }
}

// The reserved colors are the border and the locked ones. The old palette has them all, and the
// search never moves them.
proof fn reserved_colors_stay(palette: [Color], baseline: Screen, job: Job) {
  require baseline.obeys(job), is_allowed_in_search(palette, baseline.palette, job)

  spec reserved = job.reserved_colors()
  claim every color in reserved { palette.has(color) }
  claim if reserved.is_prefix_of(baseline.palette) {
    reserved.is_prefix_of(palette) and palette[..reserved.size].all_distinct(color => color)
  }
}
