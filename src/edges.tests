import ./legacy
import ./model
import ./samples { Recipe, sketch, sketch_job }

fn edges_of(original: Str, shown: Str) -> Int {
  total(sketch_job(original, 2).tiling, sketch(original).pixels, sketch(shown).pixels)
}

test "only contrast that's added between tiles counts" {
  expect edges_of("kkkk", "kkww") == legacy.max_difference
  expect edges_of("k k k", "k k w") == legacy.max_difference
  expect edges_of("kkkk", "wkkw") == 0
  expect edges_of("kkww", each("kkww", "kkkk")) == 0
}

test "the total of the tile edges matches the model" (recipe: Recipe) {
  job = recipe.job()
  shown = job.picture.pixels.reversed()
  expect total(job.tiling, job.picture.pixels, shown) == model.edges(job, shown)
}
