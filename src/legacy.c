// The C side of legacy.stet.
// files: legacy
// cc: -Ilegacy legacy/oldconv.c
#include "oldconv.h"
#include "stet.h"

static U32List new_list(size_t size) {
  return (U32List){stet_allocate(size * sizeof(uint32_t)), size};
}

static U32List legacy_differences(U32List these, U32List those) {
  U32List result = new_list(these.size);
  for (size_t i = 0; i < these.size; i++) {
    result.data[i] = oldconv_difference(these.data[i], those.data[i]);
  }
  return result;
}

static U32List legacy_differences_from(uint32_t color, U32List others) {
  U32List result = new_list(others.size);
  for (size_t i = 0; i < others.size; i++) {
    result.data[i] = oldconv_difference(color, others.data[i]);
  }
  return result;
}
