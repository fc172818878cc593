// Reads and writes Netpbm's PPM format, which most paint programs can export.
import ./picture { Color, Length, Picture, channels, rgb }

pub table Damage | message: LogLine {
  not_ppm        | "it isn't a PPM picture, which starts with P3 or P6"
  bad_header     | "its header needs a width, a height, and a maximum value from 1 to 65535"
  bad_sample     | "a pixel's value isn't a number from 0 to the header's maximum"
  cut_short      | "it ends before its last pixel"
  extra_data     | "it goes on after its last pixel"
}

// P3 spells out its samples in decimal, and P6 holds them as bytes.
type Encoding = plain | binary

// The sample value that stands for full brightness.
type Maximum = Int where 1 <= it <= 65535

const blanks = ascii_set(" \t\n\r\x0b\x0c")
const line_ends = ascii_set("\n\r")
const word_bytes = ascii_set_where(byte => not blanks.has(byte) and byte != '#')

type Reader { rest: [u8] }

// Skips a comment if one comes next, but not the line end that closes it.
fn Reader.skip_comment(edit self) {
  if @rest.starts_with("#") { @rest = @rest[(@rest.find_in(line_ends) else @rest.size)..] }
}

fn Reader.skip_blanks_and_comments(edit self) {
  while @rest.first() is some(byte) and (blanks.has(byte) or byte == '#') {
    @skip_comment()
    @rest = @rest[@rest.skip(0, blanks)..]
  }
}

fn Reader.skip_line_end(edit self) {
  @rest = @rest.strip_prefix("\r\n") else @rest.strip_prefix("\n") else @rest
}

// Returns none if the next word isn't a number.
fn Reader.number(edit self) -> Int? {
  @skip_blanks_and_comments()
  if @rest.is_empty() { fail Damage.cut_short }
  end = @rest.skip(0, word_bytes)
  number = @rest[..end].parse_digits(10)
  @rest = @rest[end..]
  Int.of(try number)
}

fn Reader.byte(edit self) -> u8 {
  byte = @rest.first() else fail Damage.cut_short
  @rest = @rest[1..]
  byte
}

fn Reader.header_number(edit self) -> Int { @number() else fail Damage.bad_header }

// Reads one sample, and scales it to the nearest of 0 to 255.
fn Reader.channel(edit self, encoding: Encoding, maximum: Maximum) -> u8 {
  sample = match encoding {
    :plain => @number() else fail Damage.bad_sample
    :binary if maximum <= 255 => Int(@byte())
    :binary => Int(@byte()) * 256 + Int(@byte())
  }

  if sample > maximum { fail Damage.bad_sample }
  u8((sample * 255 + maximum / 2) / maximum)
}

pub fn decode(bytes: [u8]) -> Picture {
  encoding: Encoding = match bytes {
    ['P', '3', ..] => :plain
    ['P', '6', ..] => :binary
    else => fail Damage.not_ppm
  }

  var reader = Reader { rest: bytes[2..] }
  width = Length.of(reader.header_number()) else fail Damage.bad_header
  height = Length.of(reader.header_number()) else fail Damage.bad_header
  maximum = Maximum.of(reader.header_number()) else fail Damage.bad_header

  // Just one blank ends the header, since a binary sample may look like another.
  reader.skip_comment()
  _ = reader.byte()
  samples = reader.rest

  // The list grows as pixels are read, so a header can't ask for more memory than its file fills.
  var pixels = List<Color>()
  for _ in 0..width * height {
    red = reader.channel(encoding, maximum)
    green = reader.channel(encoding, maximum)
    blue = reader.channel(encoding, maximum)
    pixels.push(rgb(red, green, blue))
  }

  match encoding {
    :plain => reader.skip_blanks_and_comments()
    // Binary samples can look like blanks or a comment, so only a line end may follow them. Even
    // that could be the last sample, if the first might be more of the header, as after a CR LF.
    :binary => if word_bytes.has(samples[0]) { reader.skip_line_end() }
  }

  if not reader.rest.is_empty() { fail Damage.extra_data }
  Picture { width, height, pixels }
}

spec fn header(width: Int, height: Int) -> [u8] { "P6\n{width} {height}\n255\n" }

// The bytes are a binary picture of this size, with a byte for each sample.
pub spec fn has_size(bytes: [u8], width: Int, height: Int) -> Bool {
  header(width, height).is_prefix_of(bytes)
    and bytes.size == header(width, height).size + 3 * (width * height)
}

// The color at a position in such a picture.
pub spec fn color_in(bytes: [u8], width: Int, height: Int, position: Int) -> Int? {
  at = header(width, height).size + 3 * position
  Int(try bytes.get(at)) * 0x10000 + Int(try bytes.get(at + 1)) * 0x100 + Int(try bytes.get(at + 2))
}

pub fn encode(image: Picture) -> List<u8> {
  claim has_size(result, image.width, image.height)
  claim every position, color in image.pixels {
    color_in(result, image.width, image.height, position) == Int(color)
  }

  var bytes = "P6\n{image.width} {image.height}\n255\n".into_bytes()
  for done, color in image.pixels {
    // Adding a pixel leaves the earlier ones as they were.
    invariant every position in 0..done {
      color_in(bytes, image.width, image.height, position) == Int(image.pixels[position])
    }

    bytes.extend(channels(color))
  }

  bytes
}
