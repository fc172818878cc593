/* The club's old converter. It's plain C, and knows nothing of the program that calls it.
   A color is 0xRRGGBB. */
#ifndef OLDCONV_H
#define OLDCONV_H

#include <stdbool.h>
#include <stddef.h>
#include <stdint.h>

/* Returns how far apart two colors look, from 0 to 585225. It's 0 only for equal colors, and
   doesn't depend on their order. */
uint32_t oldconv_difference(uint32_t a, uint32_t b);

typedef struct {
  const uint32_t *pixels; /* left to right, and then top to bottom */
  size_t width, height;
  size_t tile_width, tile_height;
  size_t max_colors;
  const uint32_t *reserved; /* different colors, which no pixel need have, and at most max_colors */
  size_t reserved_count;
} OldconvJob;

/* The caller provides the three arrays. */
typedef struct {
  /* It needs room for max_colors, or for the reserved colors and one per pixel if that's less. */
  uint32_t *palette;
  size_t palette_size;
  size_t (*pairs)[2]; /* two entries of the palette for each tile */
  bool *shows_second; /* which of its tile's two each pixel shows */
} OldconvScreen;

/* The palette is the reserved colors and then the most frequent ones. Each pixel votes for its
   nearest entry, and each tile takes the two with the most votes. So a tile that has just one or
   two colors, all reserved, is unchanged. Returns false if memory runs out. */
bool oldconv_convert(const OldconvJob *job, OldconvScreen *screen);

#endif
