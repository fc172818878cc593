import ./model
import ./samples { Board, Shades }

test "a listed color's code is its first place" {
  grays = Gamut.listed([0x000000, 0x646464, 0x000000, 0x323232])
  expect [0x000000, 0x646464, 0x323232, 0x323233].map(color => grays.code_of(u32(color)))
    == [0, 1, 3, none]
}

test "the nearest is by the shared measure, in which green counts most" {
  expect Gamut.listed([0x000a00, 0x0c0000]).nearest([0x000000]) == [0x0c0000]
}

test "a tie goes to the lower number, wherever it's listed" {
  expect Gamut.listed([0x000014, 0x000000]).nearest([0x00000a, 0x00000b]) == [0x000000, 0x000014]
  expect Gamut.listed([0x000000, 0x000014]).nearest([0x00000a, 0x00000b]) == [0x000000, 0x000014]
}

test "rounding each channel gives the nearest of all the colors that the bits make" (color: Color) {
  bits = Gamut.bits(Bits { red: each(1, 3), green: each(2, 3), blue: each(1, 2) })
  expect bits.nearest([color]) == Gamut.listed(model.makeable(bits)).nearest([color])
}

test "nearest colors and codes match the model" (board: Board, shades: Shades, drawn: [Color; 8]) {
  gamut = board.gamut(shades)
  colors = drawn.map(color => shades.fit(color))
  nearest = gamut.nearest(colors)
  expect nearest == colors.map(color => model.nearest_makeable(gamut, color))
  for at, color in colors {
    expect gamut.can_make(color) == (nearest[at] == color)
    code = gamut.code_of(nearest[at]) else panic("a nearest color has no code")
    expect model.loaded(gamut, code) == nearest[at]
  }
}
