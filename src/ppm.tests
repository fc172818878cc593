fn row_of(take pixels: List<Color>) -> Picture { Picture { width: pixels.size, height: 1, pixels } }

test "a plain picture may have comments and any blanks" {
  expect decode("P3 # by Ann\r2\t1#wide\n255\r\n255 0 0\n\n0 16 255 # end")
    == row_of([0xff0000, 0x0010ff])
}

test "a binary pixel may look like a blank or a comment" {
  expect decode("P6 1 1 255\n\n# ") == row_of([0x0a2320])
  expect decode("P6 1 1 255# by Ann\nabc\n") == row_of([0x616263])
}

test "a line end may follow a binary picture" {
  expect decode(concat(["P6 1 1 255\na# ", each("\n", "\r\n")])) == row_of([0x612320])
}

test "samples are scaled to the nearest byte" {
  expect decode("P3 1 1 2 0 1 2") == row_of([0x0080ff])
  expect decode(concat(["P6 1 1 65535\n", [0xff, 0xff, 0x01, 0x00, 0x00, 0x80]]))
    == row_of([0xff0100])
}

test "each kind of damage is refused" {
  expect decode(each("", "P", "P5 1 1 255\na")) fails :not_ppm
  expect decode(each("P3 0 1 9", "P3 1 -1 9", "P3 1 1 0", "P3 1 1 65536")) fails :bad_header
  expect decode(each("P3 2147483648 1 9", "P3 99999999999999999999 1 9")) fails :bad_header
  expect decode(each("P3 1 1 9 0 0 10", "P3 1 1 9 0 0 1x", "P6 1 1 9\nabc")) fails :bad_sample
  expect decode(each("P3 1", "P3 1 1 9 0 0", "P6 1 1 255", "P6 1 1 255\nab")) fails :cut_short
  expect decode("P6 2147483647 2147483647 255\nabc") fails :cut_short
  expect decode(each("P3 1 1 9 0 0 0 0", "P6 1 1 255\nabcd")) fails :extra_data
}

test "a binary picture's last samples aren't dropped as blanks or a comment" {
  // The header has a blank too many, so each sample would be taken for the next channel.
  red_and_gray: [u8; 6] = [0xff, 0x00, 0x00, 0x20, 0x20, 0x20]
  expect decode(concat(["P6\r\n2 1\r\n255\r\n", red_and_gray])) fails :extra_data

  // The header has a row too few.
  red_and_teal: [u8; 6] = [0xff, 0x00, 0x00, 0x23, 0x80, 0x80]
  expect decode(concat(["P6\n1 1\n255\n", red_and_teal])) fails :extra_data
}

test "a picture reads back as it was written" (first: Color, rest: List<Color>) {
  row = [first] + rest
  image = Picture { width: row.size, height: 2, pixels: row + row.reversed() }
  expect decode(encode(image)) == image
}

// Most of these could be mistaken for part of a header.
table Sample  | byte: u8 {
  line_feed   | '\n'
  line_return | '\r'
  space       | ' '
  hash        | '#'
  digit       | '7'
  bright      | 0xff
}

type FewPixels = List<[Sample; 3]> where 1 <= it.size <= 3

test "a binary picture is read as it was drawn, or refused if its file has a flaw" (
  drawn: FewPixels,
) {
  pixels = drawn.map(pixel => rgb(pixel[0].byte, pixel[1].byte, pixel[2].byte))
  samples = drawn.flat_map(pixel => pixel.map(sample => sample.byte))
  height = each(1..=drawn.size)
  gap = each("\n", "\r", " ", "\r\n", " \n", "\n\n\n", "#\r\n", "\n#\n", "\n# by Ann\n")
  ending = each("", "\n", "\r\n", " ", "# end")

  picture = decode(concat(["P6 1 {height} 255{gap}", samples, ending])) catch _ {
    expect height != drawn.size or gap.size > 1 or ending != ""
    return
  }

  expect picture == Picture { width: 1, height: pixels.size, pixels }
}

test "a changed or cut file is read or refused, without a panic" (position: u8, new_byte: u8?) {
  var bytes = copy each("P3 # a\n2 1\n255\n1 2 3 40 50 255\n", "P6 1 1 999\n\0a\0b\0c").bytes
  at = Int(position) % bytes.size
  if new_byte is some(byte) { bytes[at] = byte } else { bytes.truncate(at) }
  _ = decode(bytes) catch _ { return }
}
