import ./model
import ./pairing { pairing_of }
import ./picture { Color }
import ./samples { Recipe, ink, lock_at, sketch_job }

fn exchange_for(job: Job, colors: [Color], newcomer: Color) -> Exchange? {
  canvas = Canvas(job)
  pairing = pairing_of(canvas, colors)
  best_exchange(job, canvas, pairing, canvas.swatch(newcomer).value)
}

test "a near duplicate makes way, unless it's locked" {
  colors = "rp".bytes.map(ink)
  expect exchange_for(sketch_job("rrppb", 2), colors, ink('b'))?.entry == 0
  expect exchange_for(sketch_job("rrppb", 2, [lock_at(0, 0)]), colors, ink('b'))?.entry == 1
  expect exchange_for(sketch_job("rpb", 2, [lock_at(0, 0)]), colors, ink('b')) is none
}

test "a palette with room grows" {
  expect exchange_for(sketch_job("rrppb", 3), "rp".bytes.map(ink), ink('b'))
    == Exchange { entry: 2, error: 0 }
}

test "the best exchange is the one that trying each in full would find" (
  recipe: Recipe,
  drawn: [Color; 8],
  count: u8,
  drawn_newcomer: Color,
) {
  job = recipe.job()
  extra = drawn.map(color => recipe.shades.fit(color))
  newcomer = recipe.shades.fit(drawn_newcomer)
  colors = copy (job.locked_colors + extra).first_items(1 + Int(count) % job.palette_size)

  var expected: Exchange? = none, least = model.least_error(job, colors)
  for entry in 0..min(colors.size + 1, job.palette_size) {
    if entry < colors.size and job.locked_colors.has(colors[entry]) { continue }
    others = colors[..entry] + colors[min(entry + 1, colors.size)..]
    error = model.least_error(job, others + [newcomer])
    if error < least {
      expected = Exchange { entry, error }
      least = error
    }
  }

  expect exchange_for(job, colors, newcomer) == expected
}
