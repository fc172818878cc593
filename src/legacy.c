// The C side of legacy.stet.
// files: legacy
// cc: -Ilegacy legacy/oldconv.c
#include <stdlib.h>
#include "oldconv.h"
#include "stet.h"

static U32List new_list(size_t size) {
  return (U32List){stet_allocate(size * sizeof(uint32_t)), size};
}

static U32List legacy_differences(U32List these, U32List those) {
  U32List result = new_list(these.size);
  for (size_t i = 0; i < these.size; i++) {
    result.data[i] = oldconv_difference(these.data[i], those.data[i]);
  }
  return result;
}

static U32List legacy_differences_from(uint32_t color, U32List others) {
  U32List result = new_list(others.size);
  for (size_t i = 0; i < others.size; i++) {
    result.data[i] = oldconv_difference(color, others.data[i]);
  }
  return result;
}

static size_t tiles_along(int64_t length, int64_t tile_length) {
  return (length + tile_length - 1) / tile_length;
}

static Screen legacy_convert(Tiling tiling, U32List pixels, int64_t palette_size, U32List reserved) {
  size_t tile_count =
      tiles_along(tiling.width, tiling.tile.width) * tiles_along(tiling.height, tiling.tile.height);
  size_t most_colors = reserved.size + pixels.size;
  size_t palette_room = (size_t)palette_size < most_colors ? (size_t)palette_size : most_colors;

  OldconvJob job = {
      .pixels = pixels.data,
      .width = tiling.width,
      .height = tiling.height,
      .tile_width = tiling.tile.width,
      .tile_height = tiling.tile.height,
      .max_colors = palette_size,
      .reserved = reserved.data,
      .reserved_count = reserved.size,
  };
  OldconvScreen old = {
      .palette = stet_allocate(palette_room * sizeof *old.palette),
      .pairs = stet_allocate(tile_count * sizeof *old.pairs),
      .shows_second = stet_allocate(pixels.size * sizeof *old.shows_second),
  };
  if (!oldconv_convert(&job, &old)) abort();  // Memory ran out.

  PairList pairs = {0};
  for (size_t tile = 0; tile < tile_count; tile++) {
    stet_push(&pairs, (Pair){old.pairs[tile][0], old.pairs[tile][1]});
  }
  return (Screen){tiling, {old.palette, old.palette_size}, pairs, {old.shows_second, pixels.size}};
}
