// These tests call the real C code.

test "the measure weighs the squares of red, green and blue by 2, 4 and 3" {
  expect Legacy.differences_from(0x101010, [0x1a1010, 0x100610, 0x10101a]) == [200, 400, 300]
  expect Legacy.differences([0x000000], [0xffffff]) == [max_difference]
  expect Legacy.differences([], []) == []
}

// The search relies on all of these.
test "the measure is the same both ways and in both calls, and 0 only for one color" (
  a: Color,
  b: Color,
) {
  difference = Legacy.differences_from(a, [b])[0]
  expect Legacy.differences([a, b, a], [b, a, a]) == [difference, difference, 0]
  expect (difference == 0) == (a == b)
}
