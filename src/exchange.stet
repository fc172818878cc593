// Finds the best place in a palette for a new color.
import ./canvas { Canvas, Swatch, Tile }
import ./job { Job }
import ./pairing { Pairing, Palette, tile_error }

// The entry to replace, and the picture's error afterward if each tile takes its best pair. An
// entry just past the end adds to the palette.
pub data Exchange { entry: Size, error: Int }

// Returns the exchange that lowers the error most, or none if none lowers it. It only tries the
// pairs that have the new color, since `pairing` has tried the others.
pub fn best_exchange(job: Job, canvas: Canvas, pairing: Pairing, newcomer: Swatch) -> Exchange? {
  claim if result is some(exchange) { is_open(job, pairing.palette, exchange.entry) }

  var errors = List.filled(pairing.palette.size + 1, 0)
  for number, tile in canvas.tiles {
    partners = rank_partners(tile, newcomer, pairing.palette)
    for entry, edit error in errors {
      with_newcomer = partners.least_without(entry)
      error += match pairing.tiles[number].least_without(entry) {
        some(with_others) => min(with_newcomer, with_others)
        none => with_newcomer
      }
    }
  }

  var best: Exchange? = none
  for entry, error in errors {
    if is_open(job, pairing.palette, entry) and error < (best?.error else pairing.error) {
      best = Exchange { entry, error }
    }
  }

  best
}

// The border and locked colors have to stay, and the palette can only grow to the display's limit.
pub fn is_open(job: Job, palette: Palette, entry: Size) -> Bool {
  if entry == 0 and job.border is not none { return false }
  match palette.get(entry) {
    some(swatch) => not job.locked_colors.has(swatch.color)
    none => palette.size < job.palette_size
  }
}

// A tile's two least errors with the new color, and the entry that it's paired with in the first.
// That's none if the new color does as well alone.
data Partners { best: Size?, least: Int, next_least: Int }

fn rank_partners(tile: Tile, newcomer: Swatch, palette: Palette) -> Partners {
  alone = tile_error(tile, newcomer, newcomer)
  var partners = Partners { best: none, least: alone, next_least: alone }
  for entry, swatch in palette {
    error = tile_error(tile, newcomer, swatch.value)
    if error < partners.least {
      partners = Partners { best: entry, least: error, next_least: partners.least }
    } else {
      partners.next_least = min(partners.next_least, error)
    }
  }

  partners
}

fn Partners.least_without(self, entry: Size) -> Int {
  if @best == entry { @next_least } else { @least }
}

pub fn exchanged(take palette: Palette, entry: Size, take newcomer: Frozen<Swatch>) -> Palette {
  if entry == palette.size { palette.push(newcomer) } else { palette[entry] = newcomer }
  palette
}
