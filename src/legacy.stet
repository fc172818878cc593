// The club's old C module, in legacy/. legacy.c is the glue.
import ./job { Job }
import ./picture { Color }
import ./screen { Screen }
import ./tiling { Tiling }

// The shared measure of how far apart two colors look. It's 0 only if they're the same, and it's
// greatest for black and white.
pub const max_difference = 9 * 255 * 255
pub type Difference = u32 where it <= max_difference

pub port Legacy {
  // Compares two lists, color by color.
  differences(these: [Color], those: [Color]) readonly -> List<Difference>
    require these.size == those.size
    guarded claim result.size == these.size

  // Compares each color in a list with one color.
  differences_from(color: Color, others: [Color]) readonly -> List<Difference>
    guarded claim result.size == others.size

  // Takes the most frequent colors, for the palette and then for each tile.
  convert(tiling: Tiling, pixels: [Color], palette_size: Int, reserved: [Color]) readonly -> Screen
    require pixels.size == tiling.pixel_count()
    require palette_size >= 1, reserved.size <= min(palette_size, pixels.size)
}

// Returns the old converter's picture.
pub fn convert(job: Job) -> Screen {
  Legacy.convert(job.tiling, job.picture.pixels, job.palette_size, job.locked_colors)
}
