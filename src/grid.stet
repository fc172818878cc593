// The number grids. A screen's is what goes to the display, so the claims here say what someone who
// reads the text will find in it.
part proofs/grid

import codec
import ./gamut { Gamut }
import ./picture { Color, channels }
import ./screen { Screen }
import ./tiling { Tiling }

spec fn words(line: [u8]) -> [[u8]] { line.parts(' ').filter(word => word.size > 0) }

// The line has these numbers in decimal, and nothing else.
spec fn is_row(line: [u8], numbers: [Int]) -> Bool {
  words(line) == numbers.map(number => signed_decimal(number))
}

// There's a line for each row and a word for each pixel, and nothing after the last line's end.
spec fn has_shape(lines: [[u8]], tiling: Tiling) -> Bool {
  lines.size == tiling.height + 1
    and lines[tiling.height].size == 0
    and every y in 0..tiling.height { words(lines[y]).size == tiling.width }
}

// The text has a line for each row of pixels, and those lines have these numbers.
pub spec fn has_numbers(text: [u8], numbers: [Int], tiling: Tiling) -> Bool {
  lines = text.parts('\n')
  numbers.size == tiling.pixel_count()
    and has_shape(lines, tiling)
    and every y in 0..tiling.height {
      is_row(lines[y], numbers[y * tiling.width..(y + 1) * tiling.width])
    }
}

// Writes a line for each row, with the columns lined up.
pub fn of_numbers(numbers: [Int], tiling: Tiling) -> Text {
  require numbers.size == tiling.pixel_count()
  claim has_numbers(result, numbers, tiling)

  digits = "{numbers.max() else 0}".size
  var text = ""
  for y in 0..tiling.height {
    spec lines = text.bytes.parts('\n')

    invariant lines.size == y + 1 and lines[y].size == 0
    invariant every done in 0..y {
      is_row(lines[done], numbers[done * tiling.width..(done + 1) * tiling.width])
    }

    line = row(numbers[y * tiling.width..(y + 1) * tiling.width], digits)
    proof one_more_line(text, line)
    text.add(line)
    text.add("\n")
  }

  text
}

fn row(numbers: [Int], digits: Int) -> Text {
  claim is_row(result, numbers) and not result.bytes.has('\n')

  cells = numbers.map(number => "{number}".pad_start(digits))
  prove every at, cell in cells { is_cell(cell, signed_decimal(numbers[at])) } by {
    number_is_a_cell(numbers[at], digits - signed_decimal(numbers[at]).char_count())
  }

  proof cells_join(cells, numbers.map(number => signed_decimal(number)))
  cells.join(" ")
}

// The colors that a grid's first line lists after the word "palette".
pub spec fn palette_in(text: [u8]) -> [Int?] {
  listed = words(text.parts('\n')[0])
  if listed.size == 0 or listed[0] != "palette" { return [] }
  listed[1..].map(word => color_named(word))
}

spec fn color_named(word: [u8]) -> Int? {
  some([red, green, blue]) = codec.hex_decoded(word) else return none
  Int(red) * 0x10000 + Int(green) * 0x100 + Int(blue)
}

// **Rule 2.** The line is the word "codes", and then the code for each of the palette's entries, in
// order.
spec fn has_codes(line: [u8], palette: [Color], gamut: Gamut) -> Bool {
  listed = words(line)
  listed.size == palette.size + 1 and listed[0] == "codes" and every entry, color in palette {
    parsed_int(listed[entry + 1]) is some(code) and gamut.is_code_for(code, color)
  }
}

// How many lines come before the rows. Only a limited display's grid has a line of codes.
spec fn header_size(gamut: Gamut) -> Int {
  if gamut is :unlimited { 1 } else { 2 }
}

// The color that the display finds for a pixel, by looking its number up in the palette.
pub spec fn color_in(text: [u8], gamut: Gamut, x: Int, y: Int) -> Int? {
  line = try text.parts('\n').get(y + header_size(gamut))
  entry = try parsed_int(try words(line).get(x))
  try palette_in(text).get(entry)
}

// The text has the screen's palette, any codes, and a line for each row that gives each pixel its
// color.
pub spec fn shows(text: [u8], screen: Screen, gamut: Gamut) -> Bool {
  tiling = screen.tiling
  lines = text.parts('\n')
  palette_in(text) == screen.palette.map(color => some(Int(color)))
    and lines.size > header_size(gamut)
    and (gamut is :unlimited or has_codes(lines[1], screen.palette, gamut))
    and has_shape(lines[header_size(gamut)..], tiling)
    and every y in 0..tiling.height {
      every x in 0..tiling.width {
        color_in(text, gamut, x, y) == Int(screen.color_at(y * tiling.width + x))
      }
    }
}

// The palette is in the same file as its grid, so that the two can't be mismatched.
pub fn of_screen(screen: Screen, gamut: Gamut) -> Text {
  claim shows(result, screen, gamut)

  var header = palette_line(screen.palette)
  if gamut is not :unlimited { header.add("\n{codes_line(screen.palette, gamut)}") }
  entries = screen.entries()
  rows = of_numbers(entries, screen.tiling)
  proof header_and_rows_show(header, rows, entries, screen, gamut)
  "{header}\n{rows}"
}

fn palette_line(palette: [Color]) -> Text {
  claim palette_in(result) == palette.map(color => some(Int(color))) and not result.bytes.has('\n')

  names = palette.map(color => name_of(color))
  proof names_make_a_palette(names, palette)
  "palette {names.join(" ")}"
}

fn codes_line(palette: [Color], gamut: Gamut) -> Text {
  claim has_codes(result, palette, gamut) and not result.bytes.has('\n')

  codes = palette.map(color => gamut.code_of(color) else panic("an entry isn't makeable"))
  "codes {row(codes, digits: 1)}"
}

fn name_of(color: Color) -> Text {
  claim is_cell(result, result) and color_named(result) == Int(color)

  codec.hex(channels(color))
}

// **Rules 1 and 2,** as the display reads them. Of any three pixels in a tile, two have the same
// color, and it's one that the first line lists.
pub proof fn text_has_two_colors_per_tile(
  text: [u8],
  screen: Screen,
  gamut: Gamut,
  xs: [Size; 3],
  ys: [Size; 3],
) {
  spec tiling = screen.tiling

  require shows(text, screen, gamut)
  require every x in xs {
    x < tiling.width and x / tiling.tile.width == xs[0] / tiling.tile.width
  }

  require every y in ys {
    y < tiling.height and y / tiling.tile.height == ys[0] / tiling.tile.height
  }

  spec a = color_in(text, gamut, xs[0], ys[0])
  spec b = color_in(text, gamut, xs[1], ys[1])
  spec c = color_in(text, gamut, xs[2], ys[2])
  claim a == b or a == c or b == c
  claim a is not none and palette_in(text).has(a)
}
