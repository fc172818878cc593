// Reads the file that lists a display's colors.
import ./picture { Color, parse_color }

const max_words = 256

// The colors in the file's order, with any repeats, since a color's place is its code.
pub type ColorList = List<Color> where 1 <= it.size <= max_words

pub type BadList = bad_word(word: Text, line: Int) | bad_count(words: Int)

pub BadList is Shown {
  fn text(self) -> LogLine {
    match self {
      :bad_word(word, line) => "line {line} of the color list: {word} isn't six hex digits"
      :bad_count(words) => "the color list has {words} colors, and needs from 1 to {max_words}"
    }
  }
}

const blanks = ascii_set(" \t")

pub fn decode(bytes: [u8]) -> ColorList {
  // A CR by itself ends a line too, as on an old Mac, but `lines` only knows LF and CR LF.
  text = bytes.replace("\r\n", "\n").replace("\r", "\n")
  var colors = List<Color>()
  for index, line in text.lines() {
    (words, _comment) = line.cut(';')
    for word in words.split_where(byte => blanks.has(byte)) {
      if word.is_empty() { continue }
      colors.push(parse_color(word) else fail BadList.bad_word(word.utf8_lossy(), index + 1))
    }
  }

  count = colors.size
  ColorList.of(colors) else fail BadList.bad_count(count)
}
