import sim
import tasks
import ./legacy
import ./samples { lock_at, sketch_job }

test "each pixel's error is its difference from the original" {
  job = sketch_job("rp kk", 2)
  conversion = Conversion.measure(job, legacy.convert(job))
  expect conversion.errors == [0, 7 * 32 * 32, 0, 0]
  expect conversion.total_error() == 7 * 32 * 32
}

test "a screen that changes a locked tile is never accepted" {
  job = sketch_job("kkwwr", 2, [lock_at(2, 0)])
  careless = legacy.convert(sketch_job("kkwwr", 2))
  sim.allow_panics(1)
  expect tasks.isolated(() => Conversion.measure(job, careless)) fails tasks.StopReport { .. }
}

test "a screen that has the border at another entry is never accepted" {
  job = sketch_job("kkw", 2, border: 0xffffff)
  careless = legacy.convert(sketch_job("kkw", 2))
  sim.allow_panics(1)
  expect tasks.isolated(() => Conversion.measure(job, careless)) fails tasks.StopReport { .. }
}
