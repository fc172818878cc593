// Why joined text splits back into its lines and words.
part of grid

// It has just this word, and can't end a line.
spec fn is_cell(cell: [u8], word: [u8]) -> Bool { words(cell) == [word] and not cell.has('\n') }

proof fn words_join(a: [u8], b: [u8]) { claim words(a + [' '] + b) == words(a) + words(b) }

proof fn padded_word_is_a_cell(word: [u8], padding: Int) {
  require word.size > 0, not word.has(' '), not word.has('\n')
  claim is_cell(repeated_byte(' ', padding) + word, word)

  if padding > 0 {
    padded_word_is_a_cell(word, padding - 1)
    words_join([], repeated_byte(' ', padding - 1) + word)
  }
}

proof fn number_is_a_cell(number: Int, padding: Int) {
  claim is_cell(repeated_byte(' ', padding) + signed_decimal(number), signed_decimal(number))

  padded_word_is_a_cell(signed_decimal(number), padding)
}

proof fn cells_join(cells: [[u8]], contents: [[u8]]) {
  require cells.size == contents.size, every at, cell in cells { is_cell(cell, contents[at]) }
  claim words(cells.join(" ")) == contents and not cells.join(" ").has('\n')

  if cells.size > 1 {
    spec last = cells.size - 1
    cells_join(cells[..last], contents[..last])
    words_join(cells[..last].join(" "), cells[last])
  }
}

proof fn one_more_line(text: [u8], line: [u8]) {
  spec lines = text.parts('\n')

  require lines[lines.size - 1].size == 0, not line.has('\n')

  claim (text + line + ['\n']).parts('\n') == lines[..lines.size - 1] + [line, []]
}

proof fn names_make_a_palette(names: [[u8]], palette: [Color]) {
  require names.size == palette.size
  require every at, name in names {
    is_cell(name, name) and color_named(name) == Int(palette[at])
  }

  spec line = "palette ".bytes + names.join(" ")
  claim palette_in(line) == palette.map(color => some(Int(color))) and not line.has('\n')

  cells_join(names, names)
  parts_one(line, '\n')
}

proof fn header_and_rows_show(
  header: [u8],
  rows: [u8],
  entries: [Int],
  screen: Screen,
  gamut: Gamut,
) {
  spec tiling = screen.tiling
  spec text = header + ['\n'] + rows

  require palette_in(header) == screen.palette.map(color => some(Int(color)))
  require header.parts('\n').size == header_size(gamut)
  require gamut is :unlimited or has_codes(header.parts('\n')[1], screen.palette, gamut)
  require has_numbers(rows, entries, tiling)
  require every position, entry in entries {
    screen.palette.get(entry) == screen.color_at(position)
  }

  claim shows(text, screen, gamut)

  prove every y in 0..tiling.height {
    every x in 0..tiling.width {
      color_in(text, gamut, x, y) == Int(screen.color_at(y * tiling.width + x))
    }
  } by {
    prove words(rows.parts('\n')[y])[x] == signed_decimal(entries[y * tiling.width + x])
  }
}
