// The colors of a display that has a few bits for each channel.
part proofs/bits

import ./legacy { difference, wins }
import ./picture { Color, channels, rgb }

// How many bits a channel has.
pub type Depth = Int where 1 <= it <= 8

pub data Bits { red: Depth, green: Depth, blue: Depth }

pub Bits is Shown {
  fn text(self) -> Text { "{@red},{@green},{@blue}" }
}

pub Bits is FromText {
  misfit = "must be the bits for red, green and blue, each from 1 to 8, such as 3,3,2"

  fn read(text: Str) -> Bits? {
    [red, green, blue] = text.split(',').list() else return none
    Bits { red: try parse_depth(red), green: try parse_depth(green), blue: try parse_depth(blue) }
  }
}

fn parse_depth(text: Str) -> Depth? { Depth.of(try text.parse_digits(10)) }

spec fn red_of(color: Color) -> Int { Int(color) / 0x10000 }
spec fn green_of(color: Color) -> Int { Int(color) / 0x100 % 0x100 }
spec fn blue_of(color: Color) -> Int { Int(color) % 0x100 }

spec fn top_level(depth: Depth) -> Int { 2.pow(depth) - 1 }

// Level k shows k × 255 / the top level, rounded. So the value is within a half of that.
spec fn shows(depth: Depth, level: Int, value: Int) -> Bool {
  top = top_level(depth)
  0 <= level <= top and -top < 2 * (value * top - level * 255) < top
}

spec fn has_level_for(depth: Depth, value: Int) -> Bool {
  any level in 0..=top_level(depth) { shows(depth, level, value) }
}

pub spec fn Bits.is_makeable(self, color: Color) -> Bool {
  has_level_for(@red, red_of(color))
    and has_level_for(@green, green_of(color))
    and has_level_for(@blue, blue_of(color))
}

// The display unpacks this code into levels that show this color.
pub spec fn Bits.loads(self, code: Int, color: Color) -> Bool {
  code >= 0
    and shows(@red, code / 2.pow(@blue) / 2.pow(@green), red_of(color))
    and shows(@green, code / 2.pow(@blue) % 2.pow(@green), green_of(color))
    and shows(@blue, code % 2.pow(@blue), blue_of(color))
}

fn level_count(depth: Depth) -> Int {
  claim result == 2.pow(depth)

  1 << depth
}

// Returns what a level shows, from 0 to 255.
fn brightness(depth: Depth, level: Int) -> u8 {
  require 0 <= level < level_count(depth)
  claim shows(depth, level, result)

  top = level_count(depth) - 1
  u8((level * 255 + top / 2) / top)
}

spec fn is_closer(found: Int, rival: Int, value: Int) -> Bool {
  (found - value).abs() < (rival - value).abs()
    or ((found - value).abs() == (rival - value).abs() and found <= rival)
}

// A tie goes to the lower level. Rounding `value * top / 255` wouldn't do, since what a level shows
// has been rounded too: with three bits, 164 is as near to 146 as to 182.
fn nearest_level(depth: Depth, value: u8) -> Int {
  claim 0 <= result <= top_level(depth)
  claim if has_level_for(depth, value) { shows(depth, result, value) }
  claim every other in 0..256 {
    if has_level_for(depth, other) { is_closer(brightness(depth, result), other, value) }
  }

  top = level_count(depth) - 1
  below = Int(value) * top / 255
  if below == top { return top }
  under = Int(value) - brightness(depth, below)
  over = Int(brightness(depth, below + 1)) - value
  if over < under { below + 1 } else { below }
}

// Returns the nearest levels of red, green and blue.
fn Bits.levels_near(self, color: Color) -> [Int; 3] {
  [red, green, blue] = channels(color)
  [nearest_level(@red, red), nearest_level(@green, green), nearest_level(@blue, blue)]
}

fn Bits.color_at(self, levels: [Int; 3]) -> Color {
  rgb(brightness(@red, levels[0]), brightness(@green, levels[1]), brightness(@blue, levels[2]))
}

// The measure adds up a term for each channel, so each can be rounded by itself.
pub fn Bits.nearest(self, color: Color) -> Color {
  claim @is_makeable(result)
  claim every rival: Color {
    if @is_makeable(rival) { wins(result, rival, color) }
  }

  found = @color_at(@levels_near(color))
  prove every rival: Color {
    if @is_makeable(rival) { wins(found, rival, color) }
  } by {
    closer_channels_win(found, rival, color)
  }

  found
}

// Packs the color's levels, with red highest. Returns none if the display can't make it.
pub fn Bits.code_of(self, color: Color) -> Int? {
  claim (result is not none) == @is_makeable(color)
  claim if result is some(code) { @loads(code, color) }

  if @nearest(color) != color { return none }
  [red, green, blue] = @levels_near(color)
  (red * level_count(@green) + green) * level_count(@blue) + blue
}

pub fn Bits.color_count(self) -> Int {
  level_count(@red) * level_count(@green) * level_count(@blue)
}

// Returns every color that the display can make.
pub fn Bits.colors(self) -> List<Color> {
  var colors = List<Color>()
  for red in 0..level_count(@red) {
    for green in 0..level_count(@green) {
      for blue in 0..level_count(@blue) { colors.push(@color_at([red, green, blue])) }
    }
  }

  colors
}

// Returns the colors that are one level up or down from a makeable one, in one channel.
pub fn Bits.neighbors(self, color: Color) -> List<Color> {
  var found = List<Color>()
  for channel, depth in [@red, @green, @blue] {
    for step in [-1, 1] {
      var levels = @levels_near(color)
      levels[channel] += step
      if 0 <= levels[channel] < level_count(depth) { found.push(@color_at(levels)) }
    }
  }

  found
}
