#include "oldconv.h"

#include <stdlib.h>
#include <string.h>

uint32_t oldconv_difference(uint32_t a, uint32_t b) {
  int red = (int)(a >> 16 & 0xff) - (int)(b >> 16 & 0xff);
  int green = (int)(a >> 8 & 0xff) - (int)(b >> 8 & 0xff);
  int blue = (int)(a & 0xff) - (int)(b & 0xff);

  /* The eye is most sensitive to green. */
  return (uint32_t)(2 * red * red + 4 * green * green + 3 * blue * blue);
}

typedef struct {
  uint32_t color;
  size_t count;
} Tally;

/* It includes its left and top, but not its right and bottom. */
typedef struct {
  size_t left, top, right, bottom;
} Area;

static size_t smaller(size_t a, size_t b) { return a < b ? a : b; }

static int by_color(const void *a, const void *b) {
  const Tally *x = a, *y = b;
  return (x->color > y->color) - (x->color < y->color);
}

static int most_frequent_first(const void *a, const void *b) {
  const Tally *x = a, *y = b;
  if (x->count != y->count) return x->count > y->count ? -1 : 1;
  return by_color(a, b);
}

static bool is_reserved(const OldconvJob *job, uint32_t color) {
  for (size_t i = 0; i < job->reserved_count; i++) {
    if (job->reserved[i] == color) return true;
  }
  return false;
}

static bool choose_palette(const OldconvJob *job, OldconvScreen *screen) {
  size_t pixel_count = job->width * job->height;
  Tally *tallies = calloc(pixel_count, sizeof *tallies);
  if (!tallies) return false;

  /* Sorting brings each color's pixels together, to be merged into one tally. */
  for (size_t i = 0; i < pixel_count; i++) tallies[i] = (Tally){job->pixels[i], 1};
  qsort(tallies, pixel_count, sizeof *tallies, by_color);
  size_t color_count = 1;
  for (size_t i = 1; i < pixel_count; i++) {
    if (tallies[i].color == tallies[color_count - 1].color) {
      tallies[color_count - 1].count++;
    } else {
      tallies[color_count++] = tallies[i];
    }
  }
  qsort(tallies, color_count, sizeof *tallies, most_frequent_first);

  size_t size = 0;
  for (size_t i = 0; i < job->reserved_count; i++) screen->palette[size++] = job->reserved[i];
  for (size_t i = 0; i < color_count && size < job->max_colors; i++) {
    if (!is_reserved(job, tallies[i].color)) screen->palette[size++] = tallies[i].color;
  }
  screen->palette_size = size;
  free(tallies);
  return true;
}

static size_t nearest_entry(const OldconvScreen *screen, uint32_t color) {
  size_t nearest = 0;
  uint32_t least = UINT32_MAX;
  for (size_t entry = 0; entry < screen->palette_size; entry++) {
    uint32_t difference = oldconv_difference(color, screen->palette[entry]);
    if (difference < least) {
      nearest = entry;
      least = difference;
    }
  }
  return nearest;
}

/* Returns the first entry that has the most votes, and clears them so that it can't win twice. */
static size_t take_winner(size_t *votes, size_t count) {
  size_t winner = 0;
  for (size_t entry = 1; entry < count; entry++) {
    if (votes[entry] > votes[winner]) winner = entry;
  }
  votes[winner] = 0;
  return winner;
}

static void convert_tile(const OldconvJob *job, OldconvScreen *screen, size_t tile, Area area,
                         size_t *votes) {
  memset(votes, 0, screen->palette_size * sizeof *votes);
  for (size_t y = area.top; y < area.bottom; y++) {
    for (size_t x = area.left; x < area.right; x++) {
      votes[nearest_entry(screen, job->pixels[y * job->width + x])]++;
    }
  }

  size_t *pair = screen->pairs[tile];
  pair[0] = take_winner(votes, screen->palette_size);
  pair[1] = take_winner(votes, screen->palette_size);

  uint32_t first = screen->palette[pair[0]], second = screen->palette[pair[1]];
  for (size_t y = area.top; y < area.bottom; y++) {
    for (size_t x = area.left; x < area.right; x++) {
      size_t position = y * job->width + x;
      uint32_t color = job->pixels[position];
      screen->shows_second[position] =
          oldconv_difference(color, second) < oldconv_difference(color, first);
    }
  }
}

bool oldconv_convert(const OldconvJob *job, OldconvScreen *screen) {
  if (!choose_palette(job, screen)) return false;
  size_t *votes = calloc(screen->palette_size, sizeof *votes);
  if (!votes) return false;

  size_t tile = 0;
  for (size_t top = 0; top < job->height; top += job->tile_height) {
    for (size_t left = 0; left < job->width; left += job->tile_width) {
      Area area = {left, top, smaller(left + job->tile_width, job->width),
                   smaller(top + job->tile_height, job->height)};
      convert_tile(job, screen, tile++, area, votes);
    }
  }
  free(votes);
  return true;
}
