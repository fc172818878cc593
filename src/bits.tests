import ./model

const three_three_two = Bits { red: 3, green: 3, blue: 2 }

test "bits are read as three numbers from 1 to 8" {
  expect Bits.read("3,3,2") == three_three_two
  expect Bits.read(each("", "3", "3,3", "3,3,", "3,3,2,", "3,3,2,1", "3, 3,2", "+3,3,2")) is none
  expect Bits.read(each("0,3,2", "3,9,2", "3,3,-2", "3,3,99999999999999999999")) is none
}

test "bits read back as they're shown" (bits: Bits) { expect Bits.read("{bits}") == bits }

test "three bits show eight evenly spaced levels" {
  expect List.filled_by(8, level => brightness(3, level)) == [0, 36, 73, 109, 146, 182, 219, 255]
}

test "a tie goes to the lower level" {
  expect three_three_two.nearest(0x12a400) == 0x009200
  expect three_three_two.nearest(0x13a52b) == 0x24b655
}

test "every value of every depth gets its nearest level" {
  depth = each(1..9)
  shown = model.levels(depth)
  for value in 0..256 {
    expected = shown.find_min_by(level => (level - value).abs())
    expect nearest_level(depth, u8(value)) == expected
  }
}

test "a code has red highest and blue lowest" {
  expect three_three_two.code_of(0xffdbaa) == 250
  expect Bits { red: 1, green: 2, blue: 4 }.code_of(0xff5511) == 0b1_01_0001
  expect Bits { red: 8, green: 8, blue: 8 }.code_of(0x123456) == 0x123456
  expect three_three_two.code_of(0xffdbab) is none
}

test "the colors are listed in the order of their codes" {
  bits = each(three_three_two, Bits { red: 1, green: 2, blue: 4 })
  expect bits.colors() == model.makeable(:bits(bits)) and bits.colors().size == bits.color_count()
}

test "a color's neighbors stop at the ends of each channel" {
  expect three_three_two.neighbors(0x0049ff) == [0x2449ff, 0x0024ff, 0x006dff, 0x0049aa]
}
