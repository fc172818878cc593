import ./samples { ink, lock_at, sketch_job }

test "a border is read as six hex digits, in either case" {
  expect Border.read("FFaa09") == Border { color: 0xffaa09 }
  expect Border.read(each("", "fff", "0000000", "00000g", "#00000", "#000000")) is none
  expect Border.read(each("0x0000", "+00000", "-00000", " 00000", "00000 ", "00_000", "0000é"))
    is none
}

test "a border reads back as it's shown" (border: Border) {
  expect Border.read("{border}") == border
}

test "a border has to be makeable" {
  gamut = Gamut.listed("krw".bytes.map(ink))
  expect sketch_job("kp", 2, [], gamut, ink('w')).border == ink('w')
  pink = Unmakeable { color: 0xff2020, nearest: 0xff0000 }
  expect sketch_job("kp", 2, [], gamut, ink('p')) fails :unmakeable_border(pink)
}

test "a border needs an entry of its own, unless it's a locked color" {
  locks = [lock_at(0, 0)]
  expect sketch_job("kwr", 2, locks, border: ink(each('r', 'g'))) fails :no_room_for_border
  expect sketch_job("kwr", 2, locks, border: ink('w')).border == ink('w')
  expect sketch_job("kwr", 3, locks, border: ink('g')).border == ink('g')
}
