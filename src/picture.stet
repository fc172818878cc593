// A picture in full color, as the artist drew it.

// Red, green and blue, a byte each, as 0xRRGGBB. A list of plain numbers crosses to C quickly.
pub type Color = u32 where it <= 0xffffff

pub fn rgb(red: u8, green: u8, blue: u8) -> Color {
  u32(red) * 0x10000 + u32(green) * 0x100 + u32(blue)
}

// Returns the color's red, green and blue.
pub fn channels(color: Color) -> [u8; 3] {
  claim rgb(result[0], result[1], result[2]) == color

  [u8(color / 0x10000), u8(color / 0x100 % 0x100), u8(color % 0x100)]
}

// Reads six hex digits, in either case.
pub fn parse_color(word: [u8]) -> Color? {
  if word.size != 6 { return none }
  Color.of(try word.parse_digits(16))
}

// A width or a height, in pixels. The bound keeps a count of pixels within an Int.
pub type Length = Int where 1 <= it <= 0x7fffffff

// The pixels run left to right, and then top to bottom. A pixel's position is its place in the
// list.
pub data Picture { width: Length, height: Length, pixels: List<Color> }
  where pixels.size == width * height

expect rgb(0x12, 0x34, 0x56) == 0x123456
expect channels(0x123456) == [0x12, 0x34, 0x56]
