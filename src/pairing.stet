// Tries every pair of a palette's colors in every tile.
part proofs/pairing

import ./canvas { Canvas, Swatch, Tile }
import ./legacy { Difference, difference }
import ./picture { Color }
import ./screen { Pair, Screen }

pub type Palette = List<Frozen<Swatch>>

pub spec fn colors_of(palette: Palette) -> [Color] { palette.map(swatch => swatch.color) }

// A pair for a tile, and the error that the tile would have with it.
pub data Choice { pair: Pair, error: Int }

spec fn lesser_sum(these: [Difference], those: [Difference]) -> Int {
  range_list(0, these.size).sum(at => min(these.get(at) else 0, those.get(at) else 0))
}

// Adds up the lesser of each two differences. The search spends most of its time here.
simd fn sum_of_lesser(these: [Difference], those: [Difference]) -> Int {
  require these.size == those.size
  claim result == lesser_sum(these, those)

  var sum = 0
  for at in 0..these.size { sum += min(these[at], those[at]) }

  sum
}

spec fn exact_error(tile: Tile, first: Swatch, second: Swatch) -> Int {
  if tile.end > min(first.differences.size, second.differences.size) { return 0 }
  lesser_sum(first.differences[tile.start..tile.end], second.differences[tile.start..tile.end])
}

// The pair is from the palette, and the error is that pair's.
pub spec fn is_accurate(choice: Choice, tile: Tile, palette: Palette) -> Bool {
  choice.pair.first <= choice.pair.second < palette.size
    and choice.error
      == exact_error(tile, palette[choice.pair.first].value, palette[choice.pair.second].value)
}

// No two of the palette's colors would give the tile less error.
pub spec fn is_best(choice: Choice, tile: Tile, palette: Palette) -> Bool {
  is_accurate(choice, tile, palette) and every b in 0..palette.size {
    every a in 0..=b {
      choice.error <= exact_error(tile, palette[a].value, palette[b].value)
    }
  }
}

spec fn lists(choices: [Choice], first: Int, second: Int) -> Bool {
  any choice in choices { choice.pair.first == first and choice.pair.second == second }
}

// Returns a tile's error if each pixel takes the nearer of two colors.
pub fn tile_error(tile: Tile, first: Swatch, second: Swatch) -> Int {
  claim result == exact_error(tile, first, second)

  sum_of_lesser(first.differences[tile.start..tile.end], second.differences[tile.start..tile.end])
}

// Lists each pair once. A color is paired with itself too, for a tile of one color.
fn choices_for(tile: Tile, palette: Palette) -> List<Choice> {
  claim every choice in result { is_accurate(choice, tile, palette) }
  claim every b in 0..palette.size {
    every a in 0..=b { lists(result, a, b) }
  }

  var choices = List<Choice>()
  for second in 0..palette.size {
    for first in 0..second + 1 {
      invariant every b in 0..second {
        every a in 0..=b { lists(choices, a, b) }
      }

      error = tile_error(tile, palette[first].value, palette[second].value)
      choices.push(Choice { pair: Pair { first, second }, error })
    }
  }

  choices
}

// Returns the least error among the choices that don't use an entry, if there are any.
fn least_error_without(entry: Size, choices: [Choice]) -> Int? {
  var least: Int? = none
  for choice in choices {
    if choice.pair.first != entry and choice.pair.second != entry {
      least = min(choice.error, least else choice.error)
    }
  }

  least
}

pub type TilePairs {
  pub readonly all: List<Choice>,
  pub readonly best: Choice,

  // What the tile would fall back on, if either of its best pair's entries were exchanged.
  without_first: Int?,
  without_second: Int?,
}

fn TilePairs.new(tile: Tile, palette: Palette) -> TilePairs {
  claim is_best(result.best, tile, palette)
  claim every choice in result.all { is_accurate(choice, tile, palette) }

  all = choices_for(tile, palette)
  best = all.min_by(choice => choice.error) else panic("a palette has at least one color")
  without_first = least_error_without(best.pair.first, all)
  without_second = least_error_without(best.pair.second, all)
  TilePairs { all, best, without_first, without_second }
}

// Returns the least error that the tile can have without an entry, or none if there's no other.
pub fn TilePairs.least_without(self, entry: Size) -> Int? {
  if entry == @best.pair.first { return @without_first }
  if entry == @best.pair.second { return @without_second }
  @best.error
}

pub type Pairing {
  pub readonly palette: Palette,
  pub readonly tiles: List<TilePairs>,
  pub readonly error: Int,  // if each tile takes its best pair
}
  claim @error == @tiles.sum(tile => tile.best.error)

// Each of the canvas's tiles has its best pair, and every pair that's listed has its own error.
pub spec fn Pairing.is_for(self, canvas: Canvas) -> Bool {
  @tiles.size == canvas.tiles.size and every number, tile in canvas.tiles {
    is_best(@tiles[number].best, tile, @palette)
      and every choice in @tiles[number].all { is_accurate(choice, tile, @palette) }
  }
}

pub spec fn is_true(palette: Palette, canvas: Canvas) -> Bool {
  every swatch in palette { canvas.is_true(swatch.value) }
}

// The screen has this palette, and each pixel shows the nearer of its tile's two colors.
pub spec fn is_drawn(screen: Screen, canvas: Canvas, palette: Palette) -> Bool {
  screen.tiling == canvas.tiling
    and screen.palette == colors_of(palette)
    and every position, original in canvas.job.picture.pixels {
      pair = screen.pairs[screen.tiling.tile_of(position)]
      screen.shows_second[position]
        == (difference(original, screen.palette[pair.second])
          < difference(original, screen.palette[pair.first]))
    }
}

pub fn Pairing.new(canvas: Canvas, take palette: Palette) -> Pairing {
  claim result.palette == old palette and result.is_for(canvas)

  tiles = canvas.tiles.map(tile => TilePairs(tile, palette))
  error = tiles.sum(tile => tile.best.error)
  Pairing { palette, tiles, error }
}

// Returns the entry of the pair that's nearer to a pixel.
pub fn Pairing.nearer(self, pair: Pair, index: Size) -> Size {
  first = @palette[pair.first].differences[index]
  second = @palette[pair.second].differences[index]
  if second < first { pair.second } else { pair.first }
}

// Draws each tile with the given pair.
pub fn Pairing.screen(self, canvas: Canvas, take pairs: List<Pair>) -> Screen {
  claim result.tiling == canvas.tiling
    and result.palette == colors_of(@palette)
    and result.pairs == old pairs
  claim if is_true(@palette, canvas) { is_drawn(result, canvas, @palette) }

  shows_second = List.filled_by(canvas.indexes.size, position => {
    pair = pairs[canvas.tiling.tile_at(position)]
    @nearer(pair, canvas.indexes[position]) != pair.first
  })

  palette = @palette.map(swatch => swatch.color)
  Screen { tiling: canvas.tiling, palette, pairs, shows_second }
}
