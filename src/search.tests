import ./legacy
import ./picture { Picture }
import ./samples { lock_at, sketch, sketch_job }

fn improved(job: Job) -> Picture {
  improve(job, Conversion.measure(job, legacy.convert(job)), 0).picture()
}

test "a rare color gets an entry when two frequent ones can share" {
  job = sketch_job("rrppb rrppb", 2)
  expect legacy.convert(job).picture() == sketch("rrppp rrppp")
  expect improved(job).pixels[..5] == [0xff1010, 0xff1010, 0xff1010, 0xff1010, 0x0000ff]
}

test "a locked color isn't blended with its neighbor" {
  expect improved(sketch_job("rrppb rrppb", 2, [lock_at(1, 0)])) == sketch("ppppb ppppb")
}

test "a spare entry takes a blend for a tile that has three colors" {
  expect improved(sketch_job("rp bb", 4)).pixels == [0xff1010, 0xff1010, 0x0000ff, 0x0000ff]
}

test "a picture that already fits is unchanged" {
  job = sketch_job(each("k", "kwrgb kwgrb", "rprp prpr"), 5)
  expect improved(job) == job.picture
}
