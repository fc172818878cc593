// How the display cuts a picture into tiles.
part proofs/tiling

import ./picture { Length }

pub data TileSize { width: Length, height: Length }

pub TileSize is Shown {
  fn text(self) -> Text { "{@width}x{@height}" }
}

pub TileSize is FromText {
  misfit = "must be a width and a height, such as 8x8"

  fn read(text: Str) -> TileSize? {
    (width, some(height)) = text.cut('x') else return none
    TileSize {
      width: try Length.of(try width.parse_digits(10)),
      height: try Length.of(try height.parse_digits(10)),
    }
  }
}

// Tiles start at the top left, so those at the right and the bottom may be cut short. They're
// numbered in the same order as pixels.
pub data Tiling { width: Length, height: Length, tile: TileSize }

pub fn Tiling.columns(self) -> Int {
  claim result == (@width - 1) / @tile.width + 1  // The last column has the last pixel.

  @width.ceil_div(@tile.width)
}

pub fn Tiling.rows(self) -> Int {
  claim result == (@height - 1) / @tile.height + 1

  @height.ceil_div(@tile.height)
}

pub fn Tiling.tile_count(self) -> Int { @columns() * @rows() }
pub fn Tiling.pixel_count(self) -> Int { @width * @height }

pub spec fn Tiling.column_of(self, position: Int) -> Int { position % @width / @tile.width }
pub spec fn Tiling.row_of(self, position: Int) -> Int { position / @width / @tile.height }

pub spec fn Tiling.tile_of(self, position: Int) -> Int {
  opaque

  claim if 0 <= position < @pixel_count() { 0 <= result < @tile_count() }
  claim if position >= 0 {
    result % @columns() == @column_of(position) and result / @columns() == @row_of(position)
  }

  @row_of(position) * @columns() + @column_of(position)
}

// Returns the number of the tile that a pixel is in.
pub fn Tiling.tile_at(self, position: Size) -> Size {
  claim result == @tile_of(position)

  position / @width / @tile.height * @columns() + position % @width / @tile.width
}

// The positions of a tile's pixels, in order.
pub spec fn Tiling.positions_in(self, number: Int) -> [Int] {
  opaque

  claim every position in result {
    0 <= position < @pixel_count() and @tile_of(position) == number
  }

  claim every position in 0..@pixel_count() {
    if @tile_of(position) == number { result.has(position) }
  }

  claim every later in 0..result.size {
    every earlier in 0..later { result[earlier] < result[later] }
  }

  range_list(0, @pixel_count()).filter(position => @tile_of(position) == number)
}

// Returns the positions of each tile's pixels.
pub fn Tiling.positions_by_tile(self) -> List<List<Size>> {
  claim result.size == @tile_count()
  claim every number, positions in result { positions == @positions_in(number) }

  var tiles = List.filled(@tile_count(), List<Size>())
  for position in 0..@pixel_count() {
    invariant every number, positions in tiles {
      positions == range_list(0, position).filter(earlier => @tile_of(earlier) == number)
    }

    tiles[@tile_at(position)].push(position)
  }

  tiles
}

test "tiles at the right and the bottom are cut short" {
  tiling = Tiling { width: 4, height: 3, tile: TileSize { width: 3, height: 2 } }
  expect tiling.positions_by_tile() == [[0, 1, 2, 4, 5, 6], [3, 7], [8, 9, 10], [11]]
}

test "a tile may be larger than the picture" {
  tiling = Tiling { width: 2, height: 1, tile: TileSize { width: 8, height: 8 } }
  expect tiling.positions_by_tile() == [[0, 1]]
}

expect TileSize.read("4x8") == TileSize { width: 4, height: 8 }
expect TileSize.read(each("", "8", "8x", "0x8", "8x-8", "8x8x8")) is none
