// A job's pixels, rearranged for the search so that each tile's are side by side. A pixel's place
// in this order is its index, as opposed to its position in the picture.
import ./edges
import ./job { Job }
import ./legacy { Difference, Legacy, are_differences_from, has_measured_truly }
import ./lock { is_under }
import ./picture { Color }
import ./tiling { Tiling }

// A seam as one of its two tiles sees it: the indexes of that tile's pixel and of the other's, and
// how much they differ in the original.
pub data SeamSide { inside: Size, outside: Size, original: Difference }

// Its pixels have the indexes `start..end`.
pub data Tile { start: Size, end: Size, is_locked: Bool, seam_sides: List<SeamSide> = [] }
  where start <= end

pub type Canvas {
  pub readonly tiling: Tiling,
  pub readonly tiles: List<Tile>,
  pub readonly pixels: List<Color>,
  pub readonly indexes: List<Size>,  // by position
  pub readonly job: ProofOnly<Job>,  // what it was made from, which only claims read
}
  claim @tiling == @job.tiling and @tiles.size == @tiling.tile_count()
  claim @indexes.size == @tiling.pixel_count()
  claim every number, tile in @tiles { stands_for(tile, number, @job, @pixels, @indexes) }
  claim every position, index in @indexes {
    index < @pixels.size and @pixels[index] == @job.picture.pixels[position]
  }

// The tile has the job's pixels and its lock, and `indexes` leads to those pixels.
spec fn stands_for(tile: Tile, number: Int, job: Job, pixels: [Color], indexes: [Size]) -> Bool {
  positions = job.tiling.positions_in(number)
  tile.is_locked == is_under(job.locks, job.tiling, number)
    and tile.start + positions.size == tile.end <= pixels.size
    and every at, position in positions {
      indexes.get(position) == tile.start + at
        and pixels[tile.start + at] == job.picture.pixels[position]
    }
}

pub fn Canvas.new(job: Job) -> Canvas {
  claim result.job == job

  var tiles = List<Tile>(), pixels = List<Color>()
  var indexes = List<Size>.filled(job.picture.pixels.size, 0)
  for positions in job.tiling.positions_by_tile() {
    invariant every number, tile in tiles { stands_for(tile, number, job, pixels, indexes) }

    start = pixels.size
    for done, position in positions {
      invariant every number, tile in tiles { stands_for(tile, number, job, pixels, indexes) }
      invariant pixels.size == start + done
      invariant every at in 0..done {
        indexes.get(positions[at]) == start + at
          and pixels[start + at] == job.picture.pixels[positions[at]]
      }

      indexes[position] = pixels.size
      pixels.push(job.picture.pixels[position])
    }

    tiles.push(Tile { start, end: pixels.size, is_locked: job.is_locked(positions[0]) })
  }

  seams = edges.seams(job.tiling)
  for at, original in edges.contrasts(job.picture.pixels, seams) {
    seam = seams[at]
    for (inside, outside) in [(seam.before, seam.after), (seam.after, seam.before)] {
      side = SeamSide { inside: indexes[inside], outside: indexes[outside], original }
      tiles[job.tiling.tile_at(inside)].seam_sides.push(side)
    }
  }

  Canvas { tiling: job.tiling, tiles, pixels, indexes, job: proof_only(job) }
}

// A color, and its difference from each pixel. The search does all its sums on these, so it has no
// copy of the C module's formula.
pub data Swatch { color: Color, differences: List<Difference> }

// The swatch has its own color's differences from this canvas's pixels.
pub spec fn Canvas.is_true(self, swatch: Swatch) -> Bool {
  are_differences_from(swatch.differences, swatch.color, @pixels)
}

// It's frozen so that palettes which differ by one color can share the rest.
pub fn Canvas.swatch(self, color: Color) -> Frozen<Swatch> {
  claim result.color == color
  claim if has_measured_truly() { @is_true(result.value) }

  Frozen.of(Swatch { color, differences: Legacy.differences_from(color, @pixels) })
}
