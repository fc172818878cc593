// The new converter.
import ./canvas { Canvas }
import ./conversion { Conversion }
import ./job { Job }
import ./pairing { Pairing }
import ./screen { Screen }

// It starts from the old converter's palette. Each tile's old pair is then among those that it
// tries, so no tile can come out worse.
pub fn improve(job: Job, baseline: Conversion) -> Screen {
  canvas = Canvas(job)
  pairing = Pairing(canvas, baseline.screen.palette.map(color => canvas.swatch(color)))
  pairing.screen(canvas, pairing.tiles.map(tile => tile.best.pair))
}
