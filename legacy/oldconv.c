#include "oldconv.h"

uint32_t oldconv_difference(uint32_t a, uint32_t b) {
  int red = (int)(a >> 16 & 0xff) - (int)(b >> 16 & 0xff);
  int green = (int)(a >> 8 & 0xff) - (int)(b >> 8 & 0xff);
  int blue = (int)(a & 0xff) - (int)(b & 0xff);

  /* The eye is most sensitive to green. */
  return (uint32_t)(2 * red * red + 4 * green * green + 3 * blue * blue);
}
