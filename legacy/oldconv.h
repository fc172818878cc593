/* The club's old converter. It's plain C, and knows nothing of the program that calls it.
   A color is 0xRRGGBB. */
#ifndef OLDCONV_H
#define OLDCONV_H

#include <stddef.h>
#include <stdint.h>

/* Returns how far apart two colors look, from 0 to 585225. It's 0 only for equal colors, and
   doesn't depend on their order. */
uint32_t oldconv_difference(uint32_t a, uint32_t b);

#endif
