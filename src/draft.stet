// Chooses the tiles' pairs for one palette, accepting a little more error for less visible edges.
import ./canvas { Canvas, SeamSide, Tile }
import ./edges { added_contrast }
import ./legacy { Difference, Legacy }
import ./pairing { Choice, Pairing, colors_of, drawn_tile_error, is_accurate, is_drawn, is_true }
import ./screen { Screen, tile_errors_add_up }

// How much the edges count beside the error, in percent. The bound keeps scores within an Int, for
// pictures of up to 700 million pixels.
pub type EdgeWeight = Int where 0 <= it <= 10_000, "must be from 0 to 10000"

// The search lowers the score, and never lets the error rise above the ceiling.
pub data Goal { edge_weight: EdgeWeight, ceiling: Int }

fn Goal.score(self, error: Int, edges: Int) -> Int { 100 * error + @edge_weight * edges }

pub type Draft {
  pub readonly pairing: Pairing,
  choices: List<Choice>,              // by tile
  entries: List<Size>,                // what each pixel shows, by index
  contrasts: List<List<Difference>>,  // between each two entries
}

pub fn Draft.error(self) -> Int {
  claim result == @counted_error()

  @choices.sum(choice => choice.error)
}

// The search's own count of the error.
pub spec fn Draft.counted_error(self) -> Int { @choices.sum(choice => choice.error) }

// Each tile has a pair from the palette, with that pair's error, and a locked tile has its best.
pub spec fn Draft.is_for(self, canvas: Canvas) -> Bool {
  @pairing.is_for(canvas)
    and @choices.size == canvas.tiles.size
    and every number, tile in canvas.tiles {
      is_accurate(@choices[number], tile, @pairing.palette)
        and (not tile.is_locked or @choices[number] == @pairing.tiles[number].best)
    }
}

// Starts each tile on its best pair, and then reconsiders them in turn until none changes. That has
// to happen, since each change lowers the whole picture's score.
pub fn Draft.new(canvas: Canvas, take pairing: Pairing, goal: Goal) -> Draft {
  proved require pairing.is_for(canvas)
  claim result.pairing == old pairing and result.is_for(canvas)
  claim if old pairing.error <= goal.ceiling { result.counted_error() <= goal.ceiling }

  colors = pairing.palette.map(swatch => swatch.color)
  contrasts = colors.map(color => Legacy.differences_from(color, colors))
  choices = pairing.tiles.map(tile => tile.best)
  entries = List<Size>.filled(canvas.pixels.size, 0)
  var draft = Draft { pairing, choices, entries, contrasts }
  for number, tile in canvas.tiles { draft.paint(number, tile) }

  while draft.soften_edges(canvas, goal) {}

  draft
}

// Goes once through the unlocked tiles, and returns whether any changed.
fn Draft.soften_edges(edit self, canvas: Canvas, goal: Goal) -> Bool {
  proved require @is_for(canvas)
  claim @pairing == old @pairing and @is_for(canvas)
  claim if old @counted_error() <= goal.ceiling { @counted_error() <= goal.ceiling }

  var has_changed = false, spare_error = goal.ceiling - @error()
  for number, tile in canvas.tiles {
    invariant spare_error == goal.ceiling - @choices.sum(choice => choice.error)

    if tile.is_locked { continue }
    current = @choices[number]
    choice = @better_choice(number, tile, goal, current.error + spare_error) else continue
    spare_error -= choice.error - current.error
    @choices[number] = choice
    @paint(number, tile)
    has_changed = true
  }

  has_changed
}

// Returns the pair that scores best beside the tile's neighbors, unless it has that one already.
fn Draft.better_choice(self, number: Size, tile: Tile, goal: Goal, max_error: Int) -> Choice? {
  claim if result is some(choice) {
    choice.error <= max_error and @pairing.tiles[number].all.has(choice)
  }

  var better: Choice? = none, least = @tile_score(tile, @choices[number], goal)
  for choice in @pairing.tiles[number].all {
    // Most pairs lose by their error alone, which saves adding up their edges.
    if choice.error > max_error or goal.score(choice.error, 0) >= least { continue }
    score = @tile_score(tile, choice, goal)
    if score < least {
      better = choice
      least = score
    }
  }

  better
}

fn Draft.tile_score(self, tile: Tile, choice: Choice, goal: Goal) -> Int {
  edges = tile.seam_sides.sum(side => @edge_at(side, @pairing.nearer(choice.pair, side.inside)))
  goal.score(choice.error, edges)
}

// Returns the contrast that's added at a seam if its inside pixel shows this entry.
fn Draft.edge_at(self, side: SeamSide, entry: Size) -> Int {
  added_contrast(side.original, @contrasts[entry][@entries[side.outside]])
}

fn Draft.paint(edit self, number: Size, tile: Tile) {
  pair = @choices[number].pair
  for index in tile.start..tile.end { @entries[index] = @pairing.nearer(pair, index) }
}

pub fn Draft.score(self, canvas: Canvas, goal: Goal) -> Int {
  // Each seam is counted from both its sides.
  edges_twice = canvas.tiles.sum(tile => {
    tile.seam_sides.sum(side => @edge_at(side, @entries[side.inside]))
  })

  goal.score(@error(), edges_twice / 2)
}

pub fn Draft.screen(self, canvas: Canvas) -> Screen {
  proved require @is_for(canvas)

  claim result.tiling == canvas.tiling and result.palette == colors_of(@pairing.palette)

  // A locked tile has the least error that the palette allows.
  claim if is_true(@pairing.palette, canvas) {
    every number, tile in canvas.tiles {
      if tile.is_locked {
        result.tile_error(canvas.job.picture, number) == @pairing.tiles[number].best.error
      }
    }
  }

  // The search's count of the error is the error of the screen that it draws.
  claim if is_true(@pairing.palette, canvas) {
    is_drawn(result, canvas, @pairing.palette)
      and result.total_error(canvas.job.picture) == @counted_error()
  }

  screen = @pairing.screen(canvas, @choices.map(choice => choice.pair))
  proof if is_true(@pairing.palette, canvas) {
    prove every number, choice in @choices {
      screen.tile_error(canvas.job.picture, number) == choice.error
    } by {
      drawn_tile_error(screen, canvas, @pairing.palette, number, choice)
    }

    tile_errors_add_up(screen, canvas.job.picture)
  }

  screen
}
