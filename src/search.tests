import ./legacy { Legacy }
import ./picture { Picture }
import ./samples { lock_at, sketch, sketch_job }

fn improved(job: Job) -> Picture {
  improve(job, Conversion.measure(job, legacy.convert(job)), 0).picture()
}

test "a rare color gets an entry when two frequent ones can share" {
  job = sketch_job("rrppb rrppb", 2)
  expect legacy.convert(job).picture() == sketch("rrppp rrppp")
  expect improved(job).pixels[..5] == [0xff1010, 0xff1010, 0xff1010, 0xff1010, 0x0000ff]
}

test "a locked color isn't blended with its neighbor" {
  expect improved(sketch_job("rrppb rrppb", 2, [lock_at(1, 0)])) == sketch("ppppb ppppb")
}

test "a spare entry takes a blend for a tile that has three colors" {
  expect improved(sketch_job("rp bb", 4)).pixels == [0xff1010, 0xff1010, 0x0000ff, 0x0000ff]
}

test "a picture that already fits is unchanged" {
  job = sketch_job(each("k", "kwrgb kwgrb", "rprp prpr"), 5)
  expect improved(job) == job.picture
}

test "a picture that already fits doesn't have its palette weighed again for each entry" {
  // Weighing a palette asks the C once for each entry, and so does measuring its colors. A round
  // then measures each entry's average twice, and the average of each of the picture's five cells.
  job = sketch_job("kkwwrrggbb", 5)
  expect improved(job) == job.picture
  expect Legacy.differences_from.calls.size <= 5 * 5
}

test "a blend is rounded to a color that the display can make" {
  job = sketch_job("rrppb rrppb", 2, gamut: :listed([0xff0000, 0xff2020, 0xff1212, 0x0000ff]))
  expect improved(job).pixels[..5] == [0xff1212, 0xff1212, 0xff1212, 0xff1212, 0x0000ff]
}
