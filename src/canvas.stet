// A job's pixels, rearranged for the search so that each tile's are side by side. A pixel's place
// in this order is its index, as opposed to its position in the picture.
import ./edges
import ./job { Job }
import ./legacy { Difference, Legacy }
import ./picture { Color }
import ./tiling { Tiling }

// The indexes of a pixel in a tile and of its neighbor in another, and how much they differ.
pub data Seam { inside: Size, outside: Size, original: Difference }

// Its pixels have the indexes `start..end`.
pub data Tile { start: Size, end: Size, is_locked: Bool, seams: List<Seam> = [] } where start <= end

pub type Canvas {
  pub readonly tiling: Tiling,
  pub readonly tiles: List<Tile>,
  pub readonly pixels: List<Color>,
  pub readonly indexes: List<Size>,  // by position
}

pub fn Canvas.new(job: Job) -> Canvas {
  var tiles = List<Tile>(), pixels = List<Color>()
  var indexes = List<Size>.filled(job.picture.pixels.size, 0)
  for positions in job.tiling.positions_by_tile() {
    start = pixels.size
    for position in positions {
      indexes[position] = pixels.size
      pixels.push(job.picture.pixels[position])
    }

    tiles.push(Tile { start, end: pixels.size, is_locked: job.is_locked(positions[0]) })
  }

  borders = edges.borders(job.tiling)
  for at, original in edges.contrasts(job.picture.pixels, borders) {
    border = borders[at]
    for (inside, outside) in [(border.before, border.after), (border.after, border.before)] {
      seam = Seam { inside: indexes[inside], outside: indexes[outside], original }
      tiles[job.tiling.tile_at(inside)].seams.push(seam)
    }
  }

  Canvas { tiling: job.tiling, tiles, pixels, indexes }
}

// A color, and its difference from each pixel. The search does all its sums on these, so it has no
// copy of the C module's formula.
pub data Swatch { color: Color, differences: List<Difference> }

// It's frozen so that palettes which differ by one color can share the rest.
pub fn Canvas.swatch(self, color: Color) -> Frozen<Swatch> {
  Frozen.of(Swatch { color, differences: Legacy.differences_from(color, @pixels) })
}
