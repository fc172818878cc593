import random
import ./border { BadBorder }
import ./job { Job }
import ./model
import ./samples { Board, Recipe, ink, lock_at, random_lock, sketch_job }

test "a lock is read as a column and a row, or ranges of them" {
  expect Lock.read("3,0") == lock_at(3, 0)
  expect Lock.read("0-39,7")
    == Lock { columns: Span { first: 0, last: 39 }, rows: Span { first: 7, last: 7 } }
  expect Lock.read(each("", "3", "3,", "-3,0", "2-1,0", "1,2,3", "1-2-3,0")) is none
}

test "a lock reads back as it's shown" (lock: Lock) { expect Lock.read("{lock}") == lock }

test "each color of the locked tiles is listed once" {
  job = sketch_job("kwrgwb kwbgww", 3, [lock_at(0, 0), lock_at(2, 0), lock_at(0, 0)])
  expect job.locked_colors == "kwb".bytes.map(ink)
}

test "a lock covers a rectangle of tiles" {
  lock = Lock { columns: Span { first: 1, last: 2 }, rows: Span { first: 1, last: 1 } }
  job = sketch_job("kkkkk kkkkk kkkkk", 2, [lock])
  position = each(0..15)
  expect job.is_locked(position) == (position >= 12)
}

test "a lock that the display can't keep is refused" {
  expect sketch_job("kkk kkk", 2, [each(lock_at(2, 0), lock_at(0, 1))]) fails :outside(2, 1)
  expect sketch_job("kkrg kkbb", 8, [lock_at(1, 0)]) fails :crowded_tile(1, 0, 3)
  expect sketch_job("kwrk", 2, [lock_at(0, 0), lock_at(1, 0)]) fails :crowded_palette(3)
}

test "a locked color has to be makeable, and other colors don't" {
  gamut = Gamut.listed("krw".bytes.map(ink))
  expect sketch_job("kpkr kpkr", 2, [lock_at(1, 0)], gamut).locked_colors == "kr".bytes.map(ink)
  pink = Unmakeable { color: 0xff2020, nearest: 0xff0000 }
  expect sketch_job("kk kk kp", 2, [lock_at(0, 1)], gamut) fails :unmakeable(0, 1, pink)
  expect sketch_job("kr wp", 4, [lock_at(0, 0)], gamut) fails :unmakeable(0, 0, pink)
}

test "locks are refused just when the display can't keep them" (
  recipe: Recipe,
  board: Board,
  seed: u32,
) {
  // These locks weren't planned for the picture, and may reach one tile past its edges.
  planned = each(recipe.job(), recipe.fitting_job(), recipe.job(board), recipe.fitting_job(board))
  gamut = planned.gamut
  (columns, rows) = (planned.tiling.columns(), planned.tiling.rows())
  var rng = random.new(seed)
  locks = List.filled_by(1 + rng.below(2), _ => random_lock(edit rng, columns + 1, rows + 1))
  palette_size = 2 + rng.below(4)

  tiles = model.tiles(planned, planned.picture.pixels)
  covered = model.locked_tiles(locks)
  locked = tiles.filter_map((tile, colors) => if covered.has(tile) { some(colors) } else { none })
  colors = Set.of(locked.flat_map(tile => tile))
  job = Job(planned.picture, planned.tiling.tile, palette_size, locks, gamut) catch reason {
    match reason {
      :outside(_, _) => expect locked.size < covered.size
      :unmakeable(column, row, Unmakeable { color, nearest }) => {
        expect covered.has((column, row)) and tiles[(column, row)].has(color)
        expect nearest != color and nearest == model.nearest_makeable(gamut, color)
      }
      :crowded_tile(column, row, count) => {
        expect covered.has((column, row)) and count > 2
        expect Set.of(tiles[(column, row)]).size == count
      }
      :crowded_palette(count) => expect count == colors.size and count > palette_size
      BadBorder(_) => panic("no border was given")
    }

    return
  }

  expect locked.size == covered.size and locked.all(tile => Set.of(tile).size <= 2)
  expect job.locked_colors == colors.keys() and colors.size <= palette_size
  expect colors.all(color => model.nearest_makeable(gamut, color) == color)
}
