// What a palette may hold, once it's finished and while the search is still changing it.
import ./gamut { Gamut }
import ./job { Job }
import ./picture { Color }

// **Rules 2 and 7.** A finished palette fits the display, has only makeable colors, lists none
// twice, and starts with any border.
pub spec fn is_allowed(palette: [Color], job: Job) -> Bool {
  palette.size <= job.palette_size
    and (every color in palette { job.gamut.is_makeable(color) })
    and palette.all_distinct(color => color)
    and (job.border is none or palette.first() == job.border)
}

pub fn passes_check(palette: [Color], job: Job) -> Bool {
  claim result == is_allowed(palette, job)

  palette.size <= job.palette_size
    and palette.all(color => job.gamut.can_make(color))
    and Set.of(palette).size == palette.size
    and (job.border is none or palette.first() == job.border)
}

// The palette has the border and the locked colors. If an earlier one started with them, as the old
// converter's does, they're still at those entries.
pub spec fn keeps_reserved_colors(palette: [Color], earlier: [Color], job: Job) -> Bool {
  reserved = job.reserved_colors()
  if reserved.is_prefix_of(earlier) {
    reserved.is_prefix_of(palette)
  } else {
    every color in reserved { palette.has(color) }
  }
}

// What holds at each step of the search, which started from the palette `first`. The border and the
// locked colors haven't moved, and only an unlimited display may have a repeat.
pub spec fn is_allowed_in_search(palette: [Color], first: [Color], job: Job) -> Bool {
  first.size <= palette.size <= job.palette_size
    and (every color in palette { job.gamut.is_makeable(color) })
    and (job.gamut is :unlimited or palette.all_distinct(color => color))
    and every entry, color in first {
      is_border = entry == 0 and job.border is not none
      palette[entry] == color or not (is_border or job.locked_colors.has(color))
    }
}

// Returns whether the search may try a color in this palette.
//
// Rule 2 only needs a repeat to be gone at the end, so it could be barred here or permitted. But a
// palette with a repeat can score better, since softening edges doesn't always find the best pairs,
// and the search takes another path from there. So either choice, if it were made for all displays,
// would change some pictures and their totals. That's the only reason why the displays differ.
pub fn may_try(color: Color, palette: [Color], gamut: Gamut) -> Bool {
  gamut is :unlimited or (gamut.can_make(color) and not palette.has(color))
}
