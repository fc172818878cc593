// The number grids. A screen's is what goes to the display, so the claims here say what someone who
// reads the text will find in it.
part proofs/grid

import ./screen { Screen }
import ./tiling { Tiling }

spec fn words(line: [u8]) -> [[u8]] { line.parts(' ').filter(word => word.size > 0) }

// The line has these numbers in decimal, and nothing else.
spec fn is_row(line: [u8], numbers: [Int]) -> Bool {
  words(line) == numbers.map(number => signed_decimal(number))
}

// The text has a line for each row of pixels, and those lines have these numbers.
pub spec fn has_numbers(text: [u8], numbers: [Int], tiling: Tiling) -> Bool {
  lines = text.parts('\n')
  numbers.size == tiling.pixel_count()
    and lines.size == tiling.height + 1
    and lines[tiling.height].size == 0
    and every y in 0..tiling.height {
      is_row(lines[y], numbers[y * tiling.width..(y + 1) * tiling.width])
    }
}

// Writes a line for each row, with the columns lined up.
pub fn of_numbers(numbers: [Int], tiling: Tiling) -> Text {
  require numbers.size == tiling.pixel_count()
  claim has_numbers(result, numbers, tiling)

  digits = "{numbers.max() else 0}".size
  var text = ""
  for y in 0..tiling.height {
    spec lines = text.bytes.parts('\n')

    invariant lines.size == y + 1 and lines[y].size == 0
    invariant every done in 0..y {
      is_row(lines[done], numbers[done * tiling.width..(done + 1) * tiling.width])
    }

    line = row(numbers[y * tiling.width..(y + 1) * tiling.width], digits)
    proof one_more_line(text, line)
    text.add(line)
    text.add("\n")
  }

  text
}

fn row(numbers: [Int], digits: Int) -> Text {
  claim is_row(result, numbers) and not result.bytes.has('\n')

  cells = numbers.map(number => "{number}".pad_start(digits))
  prove every at, cell in cells { is_cell(cell, signed_decimal(numbers[at])) } by {
    number_is_a_cell(numbers[at], digits - signed_decimal(numbers[at]).char_count())
  }

  proof cells_join(cells, numbers.map(number => signed_decimal(number)))
  cells.join(" ")
}

// The palette is in the same file as its grid, so that the two can't be mismatched.
pub fn of_screen(screen: Screen) -> Text {
  palette = screen.palette.map(color => Int(color).hex(6)).join(" ")
  "palette {palette}\n{of_numbers(screen.entries(), screen.tiling)}"
}
