// The new converter. It alternates between exchanging one of the palette's colors and choosing
// every tile's pair again, and keeps the result if the error and the edges together are less.
part proofs/search

import ./candidates { averages, offers }
import ./canvas { Canvas, Swatch }
import ./conversion { Conversion }
import ./draft { Draft, EdgeWeight, Goal }
import ./exchange { best_exchange, exchanged, is_open }
import ./job { Job }
import ./legacy { has_measured_truly }
import ./pairing { Pairing, best_is_unbeaten, colors_of, is_true }
import ./palette_rules { is_allowed, is_allowed_in_search, keeps_reserved_colors, may_try }
import ./picture { Color }
import ./screen { Screen, only_an_exact_tile_has_no_error, tile_errors_add_up }

// The search usually ends after a round that gains no more than one part in this many.
const least_gain = 1000

// If only the error counts and each round offers every makeable color, the search goes on until a
// round gains nothing. Then no single addition or exchange can lower the error.
fn is_last_round(job: Job, edge_weight: EdgeWeight, before: Int, after: Int) -> Bool {
  is_exhaustive = edge_weight == 0 and job.gamut.few_colors() is not none
  before - after <= if is_exhaustive { 0 } else { before / least_gain }
}

pub fn improve(job: Job, baseline: Conversion, edge_weight: EdgeWeight) -> Screen {
  proved require baseline.screen.obeys(job)

  claim result.tiling == job.tiling

  // **Rules 2 and 7.**
  claim is_allowed(result.palette, job)
  claim keeps_reserved_colors(result.palette, baseline.screen.palette, job)

  // **Rule 3.** Every locked pixel is exact.
  claim if has_measured_truly() { result.keeps_locks(job) }

  // **Rule 4.** The total error is no more than the old picture's.
  claim if has_measured_truly() and baseline.has_errors_against(job.picture) {
    result.total_error(job.picture) <= baseline.screen.total_error(job.picture)
  }

  claim before Search.new(_, _, goal) { goal.edge_weight == edge_weight }

  canvas = Canvas(job)
  goal = Goal { edge_weight, ceiling: baseline.total_error() }

  // With the old palette, each tile's old pair is among those that are tried. So the search starts
  // at or under the ceiling.
  start = Pairing(canvas, baseline.screen.palette.map(color => canvas.swatch(color)))
  proof if has_measured_truly() { old_palette_is_no_worse(start, canvas, baseline.screen) }
  var search = Search(canvas, start, goal)
  loop {
    invariant if has_measured_truly() { search.has_true_palette() }
    invariant if has_measured_truly() and baseline.has_errors_against(job.picture) {
      search.best.counted_error() <= goal.ceiling
    }

    before = search.score
    search.refine_entries(job)
    search.offer_colors(job)
    if is_last_round(job, edge_weight, before, search.score) { break }
  }

  screen = search.screen()
  proof if has_measured_truly() { locked_tiles_are_exact(search, screen, baseline.screen) }
  proof reserved_colors_stay(screen.palette, baseline.screen, job)

  // `may_try` lets a repeat in on an unlimited display.
  finished = screen.without_repeats()
  prove every color in finished.palette {
    screen.palette.has(color) and job.gamut.is_makeable(color)
  }

  finished
}

type Search {
  canvas: Canvas,
  goal: Goal,
  best: Draft,
  score: Int,
  first_colors: ProofOnly<List<Color>>,  // the palette that it started from
}
  claim is_allowed_in_search(colors_of(@best.pairing.palette), @first_colors, @canvas.job)
  claim @best.is_for(@canvas)
  claim every method {
    @canvas == old @canvas
      and @first_colors == old @first_colors
      and @goal == old @goal
      and @score <= old @score
      and if old @best.counted_error() <= @goal.ceiling { @best.counted_error() <= @goal.ceiling }
  }

spec fn Search.has_true_palette(self) -> Bool { is_true(@best.pairing.palette, @canvas) }

fn Search.new(take canvas: Canvas, take start: Pairing, goal: Goal) -> Search {
  proved require start.is_for(canvas), is_allowed(colors_of(start.palette), canvas.job)
  claim result.first_colors == colors_of(old start.palette)
  claim result.canvas == old canvas and result.goal == goal and result.best.pairing == old start
  claim if old start.error <= goal.ceiling { result.best.counted_error() <= goal.ceiling }

  best = Draft(canvas, start, goal)
  score = best.score(canvas, goal)
  Search { canvas, goal, best, score, first_colors: proof_only(colors_of(old start.palette)) }
}

fn Search.screen(self) -> Screen { @best.screen(@canvas) }

// Tries each entry as the average of the pixels that show it, or the makeable color nearest to
// that. This is how the palette follows the pairs that were chosen for their edges.
fn Search.refine_entries(edit self, job: Job) {
  proved require job == @canvas.job
  claim if has_measured_truly() and old @has_true_palette() { @has_true_palette() }

  blends = averages(job.picture.pixels, @screen().entries())
  for at, color in job.gamut.nearest(blends.map(average => average.color)) {
    entry = blends[at].group
    if is_open(job, @best.pairing.palette, entry) {
      @try_exchange(job, entry, @canvas.swatch(color))
    }
  }
}

// Edges are slow to weigh, so each color is only tried where it would lower the error most.
fn Search.offer_colors(edit self, job: Job) {
  proved require job == @canvas.job
  claim if has_measured_truly() and old @has_true_palette() { @has_true_palette() }

  for color in offers(job, @screen()) {
    newcomer = @canvas.swatch(color)
    exchange = best_exchange(job, @canvas, @best.pairing, newcomer.value) else continue
    @try_exchange(job, exchange.entry, newcomer)
  }
}

fn Search.try_exchange(edit self, job: Job, entry: Size, take newcomer: Frozen<Swatch>) {
  proved require job == @canvas.job, is_open(job, @best.pairing.palette, entry)
  claim if old @has_true_palette() and @canvas.is_true(newcomer.value) { @has_true_palette() }

  // Trying every pair in every tile is slow, so it's only done for a palette that would be a
  // change.
  claim before Pairing.new(_, palette) {
    colors_of(palette) != colors_of(old @best.pairing.palette)
  }

  if @best.pairing.palette.get(entry)?.color == newcomer.color { return }
  colors = @best.pairing.palette.map(swatch => swatch.color)
  if not may_try(newcomer.color, colors, job.gamut) { return }
  pairing = Pairing(@canvas, exchanged(@best.pairing.palette, entry, newcomer))
  trial = Draft(@canvas, pairing, @goal)
  score = trial.score(@canvas, @goal)
  if score < @score and trial.error() <= @goal.ceiling {
    @best = trial
    @score = score
  }
}
