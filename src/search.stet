// The new converter. It alternates between exchanging one of the palette's colors and choosing
// every tile's pair again.
import ./candidates { averages, cell_averages }
import ./canvas { Canvas }
import ./conversion { Conversion }
import ./exchange { best_exchange }
import ./job { Job }
import ./pairing { Pairing }
import ./screen { Screen }

// The search ends after a round that gains no more than one part in this many.
const least_gain = 1000

// It starts from the old converter's palette. Each tile's old pair is then among those that it
// tries, so no tile can come out worse.
pub fn improve(job: Job, baseline: Conversion) -> Screen {
  canvas = Canvas(job)
  var best = Pairing(canvas, baseline.screen.palette.map(color => canvas.swatch(color)))
  loop {
    before = best.error

    // The average of the pixels that an entry stands for is often a slightly better color for it.
    refinements = averages(job.picture.pixels, best_screen(canvas, best).entries())
    for color in refinements + cell_averages(job.picture) {
      newcomer = canvas.swatch(color)
      exchange = best_exchange(job, canvas, best, newcomer.value) else continue
      best = Pairing(canvas, exchange.apply(best.palette, newcomer))
    }

    if before - best.error <= before / least_gain { return best_screen(canvas, best) }
  }
}

fn best_screen(canvas: Canvas, pairing: Pairing) -> Screen {
  pairing.screen(canvas, pairing.tiles.map(tile => tile.best.pair))
}
