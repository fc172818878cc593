// Why sums over tiles and sums over pixels agree.
part of tiling

// Each pixel is in just one tile, so a sum over the pixels can be taken tile by tile.
pub proof fn sum_by_tiles(tiling: Tiling, term: fn(Int) -> Int) {
  spec positions = range_list(0, tiling.pixel_count())
  spec numbers = range_list(0, tiling.tile_count())
  claim positions.sum(term) == numbers.sum(number => tiling.positions_in(number).sum(term))

  // Both sides add up a table with a row for each pixel and a column for each tile.
  prove every number in numbers {
    tiling.positions_in(number).sum(term)
      == positions.sum(position => share(number, tiling.tile_of(position), term(position)))
  } by {
    unfold tiling.positions_in(number)
    filter_sum(positions, position => tiling.tile_of(position) == number, term)
  }

  prove every position in positions {
    term(position) == numbers.sum(number => share(number, tiling.tile_of(position), term(position)))
  } by {
    shares_add_up(tiling.tile_count(), tiling.tile_of(position), term(position))
  }

  sum_by_rows_or_columns(
    positions,
    numbers,
    (position, number) => share(number, tiling.tile_of(position), term(position)),
    term,
    number => tiling.positions_in(number).sum(term),
  )
}

// What a tile gets of a value that belongs to the tile `owner`.
spec fn share(number: Int, owner: Int, value: Int) -> Int {
  if owner == number { value } else { 0 }
}

proof fn shares_add_up(count: Int, owner: Int, value: Int) {
  claim range_list(0, count).sum(number => share(number, owner, value))
    == if 0 <= owner < count { value } else { 0 }
}
