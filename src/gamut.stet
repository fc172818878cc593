// Which colors the display can make, and the code that loads each one.
import ./bits { Bits }
import ./color_list { ColorList }
import ./legacy { Legacy, difference, has_measured_truly, wins }
import ./picture { Color }

pub type Gamut =
  | unlimited  // any 24-bit color
  | bits(Bits)
  | listed(ColorList)

pub spec fn Gamut.is_makeable(self, color: Color) -> Bool {
  match self {
    :unlimited => true
    :bits(bits) => bits.is_makeable(color)
    :listed(listed) => listed.has(color)
  }
}

pub spec fn Gamut.is_nearest(self, found: Color, color: Color) -> Bool {
  @is_makeable(found) and every rival: Color {
    if @is_makeable(rival) { wins(found, rival, color) }
  }
}

pub spec fn Gamut.are_nearest(self, found: [Color], colors: [Color]) -> Bool {
  found.size == colors.size and every at, color in colors { @is_nearest(found[at], color) }
}

// The code loads exactly this color. In a list, it's the first that does.
pub spec fn Gamut.is_code_for(self, code: Int, color: Color) -> Bool {
  match self {
    :unlimited => code == color
    :bits(bits) => bits.loads(code, color)
    :listed(listed) => listed.get(code) == color and not listed[..code].has(color)
  }
}

// Returns the number to load for a color, or none if the display can't make it.
pub fn Gamut.code_of(self, color: Color) -> Int? {
  claim (result is not none) == @is_makeable(color)
  claim if result is some(code) { @is_code_for(code, color) }

  match self {
    :unlimited => Int(color)
    :bits(bits) => bits.code_of(color)
    :listed(listed) => listed.find(color)
  }
}

pub fn Gamut.can_make(self, color: Color) -> Bool {
  claim result == @is_makeable(color)

  @code_of(color) is not none
}

// A color that the artist asked for and the display can't make, and the nearest that it can.
pub data Unmakeable { color: Color, nearest: Color }

// `subject` says what the color was wanted for.
pub fn Unmakeable.message(self, subject: LogLine) -> LogLine {
  (wanted, offered) = (Int(@color).hex(6), Int(@nearest).hex(6))
  "{subject} {wanted} isn't makeable, and its nearest is {offered}"
}

pub spec fn Unmakeable.is_true(self, gamut: Gamut) -> Bool {
  not gamut.is_makeable(@color) and if has_measured_truly() { gamut.is_nearest(@nearest, @color) }
}

// Returns none if the display can make the color.
pub fn Gamut.refusal(self, color: Color) -> Unmakeable? {
  claim (result is none) == @is_makeable(color)
  claim if result is some(refusal) { refusal.color == color and refusal.is_true(self) }

  if @can_make(color) { return none }
  Unmakeable { color, nearest: @nearest([color])[0] }
}

// Returns all the makeable colors, if there are no more than 256.
pub fn Gamut.few_colors(self) -> List<Color>? {
  match self {
    :unlimited => none
    :bits(bits) => if bits.color_count() <= 256 { bits.colors() } else { none }
    :listed(listed) => listed
  }
}

// Returns each color's nearest makeable one. A tie goes to the lower RGB number.
pub fn Gamut.nearest(self, colors: [Color]) -> List<Color> {
  claim if self is :unlimited { result == colors }
  claim if has_measured_truly() { @are_nearest(result, colors) }

  match self {
    :unlimited => copy colors
    :bits(bits) => colors.map(color => bits.nearest(color))
    :listed(listed) => nearest_listed(listed, colors)
  }
}

// This asks the C once for each listed color, and not once for each of a picture's pixels.
fn nearest_listed(listed: ColorList, colors: [Color]) -> List<Color> {
  claim result.size == colors.size and every color in result { listed.has(color) }
  claim if has_measured_truly() {
    every at, color in colors {
      every rival in listed { wins(result[at], rival, color) }
    }
  }

  var nearest = List<Color>.filled(colors.size, listed[0])
  var least = Legacy.differences_from(listed[0], colors)
  for done, rival in listed[1..] {
    invariant if has_measured_truly() {
      every at, color in colors { leads(nearest[at], least[at], listed[..done + 1], color) }
    }

    for at, found in Legacy.differences_from(rival, colors) {
      invariant if has_measured_truly() {
        every index, color in colors {
          leads(
            nearest[index],
            least[index],
            listed[..done + if index < at { 2 } else { 1 }],
            color,
          )
        }
      }

      if found < least[at] or (found == least[at] and rival < nearest[at]) {
        nearest[at] = rival
        least[at] = found
      }
    }
  }

  nearest
}

// `found` has this difference from the color, and none of the rivals beats it.
spec fn leads(found: Color, least: Int, rivals: [Color], color: Color) -> Bool {
  least == difference(color, found) and every rival in rivals { wins(found, rival, color) }
}
