test "words are parted by blanks and line ends, and may repeat" {
  expect decode("; the gray board\r\n000000 646464\r\n000000 ; black again\r\n323232\tFFffFF")
    == [0x000000, 0x646464, 0x000000, 0x323232, 0xffffff]
  expect decode("\n \t123abc  \n\n") == [0x123abc]
}

test "a comment may touch a word, and hold any bytes" {
  expect decode(concat(["000001;000002 ; ", [0xff, 0], "\n000003;"])) == [1, 3]
}

test "a bad word is named with its line" {
  word = each("12345g", "12345", "1234567", "#12345", "0x1234", "+12345", "12_345", "000000,ffffff")
  expect decode("; first\r\n\n000000 {word} nor this\n") fails :bad_word(word, 3)
}

test "a CR by itself ends a line, and any comment on it" {
  expect decode("000000\rffffff\n") == [0x000000, 0xffffff]
  expect decode("000000 ; black\rffffff ; white\rff0000 ; red\r") == [0x000000, 0xffffff, 0xff0000]
}

test "each line end counts once, even beside another" {
  ends = each("\r\r", "\r\r\n", "\r\n\r", "\r\n\n", "\n\r", "\n\r\n")
  expect decode("{ends}x") fails :bad_word("x", 3)
}

test "a list has from 1 to 256 words, counting repeats" {
  expect decode(each("", " \r\n", "; 000000\n")) fails :bad_count(0)
  expect decode("00000a ".repeat(256)).size == 256
  expect decode("00000a ".repeat(257)) fails :bad_count(257)
}

test "a list reads back as it was written" (colors: ColorList) {
  gap = each(" ", "\t", "\n", "\r\n", ";\n")
  expect decode(colors.map(color => Int(color).hex(6)).join(gap)) == colors
}

table LineEnd | text: Str {
  lf          | "\n"
  cr_lf       | "\r\n"
  cr          | "\r"
}

type FewColors = List<Color> where it.size <= 3
data Line { colors: FewColors, comment: Text?, end: LineEnd }

fn Line.text(self) -> Text {
  words = @colors.map(color => Int(color).hex(6)).join(" ")
  comment = @comment.map(text => ";" + text.replace("\r", "").replace("\n", "")) else ""
  words + comment + @end.text
}

test "whichever ends the lines have, every color is read and every line is counted" (
  lines: List<Line>,
) {
  var text = ""
  for line in lines {
    // Without this blank, a CR and then an empty line's LF would be one line end.
    if text.ends_with("\r") and line.text() == "\n" { text.add(" ") }
    text.add(line.text())
  }

  colors = lines.flat_map(line => line.colors)
  if 1 <= colors.size <= 256 {
    expect decode(text) == colors
  } else {
    expect decode(text) fails :bad_count(colors.size)
  }

  expect decode("{text}x") fails :bad_word("x", lines.size + 1)
}
