// How visible the edges between tiles are.
import ./legacy { Difference, Legacy }
import ./picture { Color }
import ./tiling { Tiling }

// The positions of two pixels that touch, and are in different tiles.
pub data Seam { before: Size, after: Size }

pub fn seams(tiling: Tiling) -> List<Seam> {
  var found = List<Seam>()
  for position in 0..tiling.pixel_count() {
    x = position % tiling.width
    y = position / tiling.width
    if x > 0 and x % tiling.tile.width == 0 {
      found.push(Seam { before: position - 1, after: position })
    }

    if y > 0 and y % tiling.tile.height == 0 {
      found.push(Seam { before: position - tiling.width, after: position })
    }
  }

  found
}

// Returns the difference across each seam.
pub fn contrasts(pixels: [Color], across: [Seam]) -> List<Difference> {
  Legacy.differences(
    across.map(seam => pixels[seam.before]),
    across.map(seam => pixels[seam.after]),
  )
}

// An edge that the artist drew isn't a fault, so only the contrast that a conversion adds counts.
pub fn added_contrast(original: Difference, shown: Difference) -> Int {
  max(Int(shown) - Int(original), 0)
}

pub fn total(tiling: Tiling, original: [Color], shown: [Color]) -> Int {
  across = seams(tiling)
  originals = contrasts(original, across)
  var sum = 0
  for at, contrast in contrasts(shown, across) { sum += added_contrast(originals[at], contrast) }
  sum
}
