import sim
import ./job { Job }
import ./model
import ./pairing { pairing_of }
import ./picture { Color, Picture }
import ./samples { Recipe, lock_at }
import ./tiling { TileSize }

fn draft_for(canvas: Canvas, colors: [Color], goal: Goal) -> Draft {
  Draft(canvas, pairing_of(canvas, colors), goal)
}

// Three tiles of one pixel each, in shades of blue. The middle one is just nearer to 20 than to 0.
fn blues(goal: Goal) -> List<Color> {
  picture = Picture { width: 3, height: 1, pixels: [2, 11, 2] }
  canvas = Canvas(Job(picture, TileSize { width: 1, height: 1 }, 2, []))
  draft_for(canvas, [0, 20], goal).screen(canvas).picture().pixels
}

test "a tile gives up a little error to match its neighbors" {
  expect blues(Goal { edge_weight: 0, ceiling: 9999 }) == [0, 20, 0]
  expect blues(Goal { edge_weight: 10, ceiling: 9999 }) == [0, 0, 0]
}

test "softening edges stops exactly at the ceiling" {
  ceiling = 3 * (2 * 2 + 11 * 11 + 2 * 2)
  expect blues(Goal { edge_weight: 10, ceiling }) == [0, 0, 0]
  expect blues(Goal { edge_weight: 10, ceiling: ceiling - 1 }) == [0, 20, 0]
}

test "a locked tile doesn't yield to a neighbor, at any weight" {
  picture = Picture { width: 2, height: 1, pixels: [8, 12] }
  canvas = Canvas(Job(picture, TileSize { width: 1, height: 1 }, 2, [lock_at(0, 0)]))
  draft = draft_for(canvas, [8, 14], Goal { edge_weight: 10_000, ceiling: 9999 })
  expect draft.screen(canvas).picture().pixels == [8, 8]
}

test "the score is the picture's, and no unlocked tile could lower it with another pair" (
  recipe: Recipe,
  drawn: [Color; 3],
  edge_weight: EdgeWeight,
  spare_error: u16,
) {
  job = recipe.job()
  colors = drawn.map(color => recipe.shades.fit(color))
  canvas = Canvas(job)
  goal = Goal { edge_weight, ceiling: model.least_error(job, colors) + 16 * Int(spare_error) }
  draft = draft_for(canvas, colors, goal)
  screen = draft.screen(canvas)
  score = draft.score(canvas, goal)
  expect draft.error() == model.total_error(job, screen.picture().pixels)
  expect draft.error() <= goal.ceiling
  expect score == 100 * draft.error() + edge_weight * model.edges(job, screen.picture().pixels)

  number = Sim.below(canvas.tiles.size)
  if canvas.tiles[number].is_locked { return }
  for choice in draft.pairing.tiles[number].all {
    var pairs = screen.pairs
    pairs[number] = choice.pair
    shown = draft.pairing.screen(canvas, pairs).picture().pixels
    error = model.total_error(job, shown)
    expect error > goal.ceiling or 100 * error + edge_weight * model.edges(job, shown) >= score
  }
}
