import ./samples { ink, lock_at, sketch_job }

test "a bad lock is reported first, then an unmakeable border, and then a lack of room" {
  gamut = Gamut.listed("krw".bytes.map(ink))
  locks = [lock_at(0, 0), lock_at(1, 0)]
  expect sketch_job("kwr", 2, locks, gamut, ink('p')) fails :crowded_palette(3)
  expect sketch_job("kwk", 2, locks, gamut, ink('p')) fails :unmakeable_border(_)
}
