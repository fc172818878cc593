// The color of the frame around the picture, and whether the display can have it.
import ./gamut { Gamut, Unmakeable }
import ./job { PaletteSize }
import ./picture { Color, parse_color }

// The color as the artist gives it.
pub data Border { color: Color }

pub Border is Shown {
  fn text(self) -> Text { Int(@color).hex(6) }
}

pub Border is FromText {
  misfit = "must be six hex digits, such as 000000 or FFaa00"

  fn read(text: Str) -> Border? { Border { color: try parse_color(text) } }
}

// Why the display can't have a border.
pub type BadBorder = unmakeable_border(Unmakeable) | no_room_for_border

pub BadBorder is Shown {
  fn text(self) -> LogLine {
    match self {
      :unmakeable_border(refusal) => refusal.message("--border")
      :no_room_for_border => "the locked colors fill the palette, and leave no entry for --border"
    }
  }
}

// Fails unless the display can make the border, and the locked colors leave it an entry.
pub fn check_border(
  border: Color,
  locked_colors: Set<Color>,
  palette_size: PaletteSize,
  gamut: Gamut,
) {
  if gamut.refusal(border) is some(refusal) { fail BadBorder.unmakeable_border(refusal) }
  if locked_colors.size == palette_size and not locked_colors.has(border) {
    fail BadBorder.no_room_for_border
  }
}
