// What both converters are asked to do: a picture, the display's limits, and the artist's locks and
// border.
import ./border { check_border }
import ./gamut { Gamut }
import ./lock {
  BadLock, Lock, are_locked_colors, check_locks, fit_their_tiles, is_covered, is_locked_color,
  is_under, reach_outside,
}
import ./picture { Color, Picture }
import ./tiling { TileSize, Tiling }

pub type PaletteSize = Int where it >= 2, "must be at least 2"

pub type Job {
  pub readonly picture: Picture,
  pub readonly tiling: Tiling,
  pub readonly palette_size: PaletteSize,
  pub readonly gamut: Gamut,
  pub readonly locks: List<Lock>,
  pub readonly locked_colors: List<Color>,
  pub readonly border: Color?,  // entry 0, which the display paints its frame with
}
  claim @tiling.width == @picture.width and @tiling.height == @picture.height
  claim are_locked_colors(@locked_colors, @picture, @tiling, @locks)

  // The old converter needs its reserved colors to be different from each other.
  claim @locked_colors.all_distinct(color => color)

  // **Rule 3.** The display can keep the locks: it can make all their colors, the palette has room
  // for them, and no locked tile has three.
  claim every color in @locked_colors { @gamut.is_makeable(color) }
  claim @locked_colors.size <= @palette_size
  claim fit_their_tiles(@locks, @picture, @tiling)

  // **Rule 7.** The display can make the border, and the palette has room for it beside the locks.
  claim if @border is some(color) {
    @gamut.is_makeable(color) and (@locked_colors.has(color) or @locked_colors.size < @palette_size)
  }

pub fn Job.new(
  take picture: Picture,
  tile: TileSize,
  palette_size: PaletteSize,
  take locks: List<Lock>,
  take gamut: Gamut = :unlimited,
  border: Color? = none,
) -> Job {
  claim if succeeds { result.picture == old picture and result.locks == old locks }
  claim if succeeds { result.border == border }
  claim if succeeds {
    result.tiling.tile == tile and result.palette_size == palette_size and result.gamut == old gamut
  }

  // A refusal's reason is true, so locks and a border that the display can keep are accepted.
  spec cut = Tiling { width: old picture.width, height: old picture.height, tile }
  claim (fails :outside(_, _)) == reach_outside(locks, cut)
  claim if fails BadLock(reason) { reason.is_true(locks, picture, cut, palette_size, gamut) }
  claim if fails :unmakeable_border(refusal) { border == refusal.color and refusal.is_true(gamut) }
  claim if fails :no_room_for_border {
    border is not none and any colors: Set<Color> {
      colors.size == palette_size and every color in colors {
        border != color and is_locked_color(color, picture, cut, locks)
      }
    }
  }

  tiling = Tiling { width: picture.width, height: picture.height, tile }
  locked_colors = check_locks(locks, picture, tiling, palette_size, gamut)
  if border is some(color) { check_border(color, locked_colors, palette_size, gamut) }
  Job { picture, tiling, palette_size, gamut, locks, locked_colors: locked_colors.keys(), border }
}

// The colors that a palette has to start with: any border, and then the other locked colors.
pub fn Job.reserved_colors(self) -> List<Color> {
  claim if @border is none { result == @locked_colors }
  claim if @border is some(border) { result.first() == border }
  claim every color: Color {
    result.has(color) == (@border == color or @locked_colors.has(color))
  }

  claim result.all_distinct(color => color) and result.size <= @palette_size

  border = @border else return @locked_colors
  [border] + @locked_colors.filter(color => color != border)
}

// Returns whether a pixel is in a locked tile.
pub fn Job.is_locked(self, position: Size) -> Bool {
  claim result == is_under(@locks, @tiling, @tiling.tile_of(position))

  x = position % @picture.width
  y = position / @picture.width
  is_covered(x / @tiling.tile.width, y / @tiling.tile.height, @locks)
}
