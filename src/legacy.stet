// The club's old C module, in legacy/. legacy.c is the glue.
import ./job { Job }
import ./picture { Color }
import ./screen { Screen }
import ./tiling { Tiling }

// The shared measure of how far apart two colors look. It's 0 only if they're the same, and it's
// greatest for black and white.
pub const max_difference = 9 * 255 * 255
pub type Difference = u32 where it <= max_difference

pub port Legacy {
  // Compares two lists, color by color.
  differences(these: [Color], those: [Color]) readonly -> List<Difference>
    require these.size == those.size
    guarded claim result.size == these.size

  // Compares each color in a list with one color.
  differences_from(color: Color, others: [Color]) readonly -> List<Difference>
    guarded claim result.size == others.size

  // Takes the most frequent colors, for the palette and then for each tile.
  convert(tiling: Tiling, pixels: [Color], palette_size: Int, reserved: [Color]) readonly -> Screen
    require pixels.size == tiling.pixel_count()
    require palette_size >= 1, reserved.size <= palette_size
}

// The measure, as README.md gives it. This never runs. A proof can't read C, so it stands in for
// the C there, and the proofs only use what's claimed of it here.
pub spec fn difference(a: Color, b: Color) -> Int {
  opaque

  claim result >= 0 and (result == 0) == (a == b)

  red = Int(a) / 0x10000 - Int(b) / 0x10000
  green = Int(a) / 0x100 % 0x100 - Int(b) / 0x100 % 0x100
  blue = Int(a) % 0x100 - Int(b) % 0x100
  2 * red * red + 4 * green * green + 3 * blue * blue
}

// `found` is nearer to the color than its rival is, or it's as near and its number isn't higher.
pub spec fn wins(found: Color, rival: Color, color: Color) -> Bool {
  difference(color, found) < difference(color, rival)
    or (difference(color, found) == difference(color, rival) and found <= rival)
}

// Each of `found` is the difference between the colors at its place in the two lists.
pub spec fn are_differences(found: [Difference], these: [Color], those: [Color]) -> Bool {
  found.size == these.size == those.size
    and every at in 0..found.size { found[at] == difference(these[at], those[at]) }
}

// Each of `found` is the difference between the color at its place in the list and one color.
pub spec fn are_differences_from(found: [Difference], color: Color, others: [Color]) -> Bool {
  found.size == others.size
    and every at in 0..found.size { found[at] == difference(others[at], color) }
}

// The C has answered by that measure so far. This is the one thing that proofs assume of it, and
// each claim that needs it has it as a condition.
pub spec fn has_measured_truly() -> Bool {
  (every Legacy.differences(these, those) returned found { are_differences(found, these, those) })
    and every Legacy.differences_from(color, others) returned found {
      are_differences_from(found, color, others)
    }
}

// Returns the old converter's picture. The C knows nothing of what the display can make, so it's
// given each pixel's nearest.
pub fn convert(job: Job) -> Screen {
  claim any Legacy.convert(tiling, pixels, palette_size, reserved) returned screen {
    screen == result
      and tiling == job.tiling
      and palette_size == job.palette_size
      and reserved == job.reserved_colors()
      and (job.gamut is not :unlimited or pixels == job.picture.pixels)
      and if has_measured_truly() { job.gamut.are_nearest(pixels, job.picture.pixels) }
  }

  pixels = job.gamut.nearest(job.picture.pixels)
  Legacy.convert(job.tiling, pixels, job.palette_size, job.reserved_colors())
}
