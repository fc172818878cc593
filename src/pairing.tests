import ./job { Job }
import ./model
import ./samples { Recipe, ink, sketch, sketch_job }

pub fn pairing_of(canvas: Canvas, colors: [Color]) -> Pairing {
  Pairing(canvas, colors.map(color => canvas.swatch(color)))
}

fn best_screen(job: Job, colors: [Color]) -> Screen {
  canvas = Canvas(job)
  pairing = pairing_of(canvas, colors)
  pairing.screen(canvas, pairing.tiles.map(tile => tile.best.pair))
}

test "a rare color wins a place if the frequent ones are alike" {
  screen = best_screen(sketch_job("rp rw", 3), "rpw".bytes.map(ink))
  expect screen.picture() == sketch("rr rw")
}

test "the best pairs give the least error that a palette allows" (
  recipe: Recipe,
  drawn: [Color; 4],
) {
  job = recipe.job()
  colors = drawn.map(color => recipe.shades.fit(color))
  shown = best_screen(job, colors).picture().pixels
  expect model.total_error(job, shown) == model.least_error(job, colors)
}
