// Why rounding each channel by itself gives the nearest color.
part of bits

proof fn closer_has_lesser_square(found: Int, rival: Int, value: Int) {
  require is_closer(found, rival, value)

  spec near = value - found
  spec far = value - rival
  claim near * near < far * far or (near * near == far * far and found <= rival)
}

proof fn closer_channels_win(found: Color, rival: Color, color: Color) {
  require is_closer(red_of(found), red_of(rival), red_of(color))
  require is_closer(green_of(found), green_of(rival), green_of(color))
  require is_closer(blue_of(found), blue_of(rival), blue_of(color))
  claim wins(found, rival, color)

  closer_has_lesser_square(red_of(found), red_of(rival), red_of(color))
  closer_has_lesser_square(green_of(found), green_of(rival), green_of(color))
  closer_has_lesser_square(blue_of(found), blue_of(rival), blue_of(color))
}
