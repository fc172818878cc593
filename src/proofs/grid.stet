// Why joined text splits back into its lines and words.
part of grid

// It has just this word, and can't end a line.
spec fn is_cell(cell: [u8], word: [u8]) -> Bool { words(cell) == [word] and not cell.has('\n') }

proof fn words_join(a: [u8], b: [u8]) {
  claim words(a + [' '] + b) == words(a) + words(b)

  parts_join(a, ' ', b)
}

proof fn padded_word_is_a_cell(word: [u8], padding: Int) {
  require word.size > 0, not word.has(' '), not word.has('\n')
  claim is_cell(repeated_byte(' ', padding) + word, word)

  if padding > 0 {
    padded_word_is_a_cell(word, padding - 1)
    words_join([], repeated_byte(' ', padding - 1) + word)
    prove repeated_byte(' ', padding) + word == [' '] + (repeated_byte(' ', padding - 1) + word)
  } else {
    parts_one(word, ' ')
  }
}

proof fn number_is_a_cell(number: Int, padding: Int) {
  claim is_cell(repeated_byte(' ', padding) + signed_decimal(number), signed_decimal(number))

  padded_word_is_a_cell(signed_decimal(number), padding)
}

proof fn cells_join(cells: [[u8]], contents: [[u8]]) {
  require cells.size == contents.size, every at, cell in cells { is_cell(cell, contents[at]) }
  claim words(cells.join(" ")) == contents and not cells.join(" ").has('\n')

  if cells.size > 1 {
    spec last = cells.size - 1
    cells_join(cells[..last], contents[..last])
    words_join(cells[..last].join(" "), cells[last])
  }
}

proof fn one_more_line(text: [u8], line: [u8]) {
  spec lines = text.parts('\n')

  require lines[lines.size - 1].size == 0, not line.has('\n')

  claim (text + line + ['\n']).parts('\n') == lines[..lines.size - 1] + [line, []]
}
