// The club's old C module, in legacy/. legacy.c is the glue.
import ./picture { Color }

// The shared measure of how far apart two colors look. It's 0 only if they're the same, and it's
// greatest for black and white.
pub const max_difference = 9 * 255 * 255
pub type Difference = u32 where it <= max_difference

pub port Legacy {
  // Compares two lists, color by color.
  differences(these: [Color], those: [Color]) readonly -> List<Difference>
    require these.size == those.size
    guarded claim result.size == these.size

  // Compares each color in a list with one color.
  differences_from(color: Color, others: [Color]) readonly -> List<Difference>
    guarded claim result.size == others.size
}
