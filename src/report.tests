import ./legacy
import ./samples { sketch, sketch_job }

test "a conversion is written as a grid, a picture and two maps of its errors" {
  job = sketch_job("rpk kkr", 2)
  files = files_for("old", Conversion.measure(job, legacy.convert(job)), job.gamut)
  expect files.map(file => file.name) == ["old.txt", "old.ppm", "old-errors.txt", "old-errors.ppm"]
  expect files[0].contents.utf8() == "palette 000000 ff0000\n1 1 0\n0 0 1\n"
  expect ppm.decode(files[1].contents) == sketch("rrk kkr")
  expect files[2].contents.utf8() == "   0 7168    0\n   0    0    0\n"
  expect ppm.decode(files[3].contents).pixels == [0, 0xd60000, 0, 0, 0, 0]
}

test "a limited display's grid has each entry's code on its second line" {
  job = sketch_job("rpk kkr", 2, gamut: :listed(List<Color>.filled(10, 0xff0000) + [0x000001]))
  files = files_for("old", Conversion.measure(job, legacy.convert(job)), job.gamut)
  expect files[0].contents.utf8() == "palette 000001 ff0000\ncodes 10 0\n1 1 0\n0 0 1\n"
}

test "the heat map goes from black through red and yellow to white" {
  expect heat(0) == 0x000000 and heat(2) == 0x020000
  expect heat(100 * 100) == 0xff0000 and heat(300 * 300) == 0xffff00
  expect heat(legacy.max_difference) == 0xffffff
}

test "a larger error is never darker" (a: Difference, b: Difference) {
  expect heat(min(a, b)) <= heat(max(a, b))
}
