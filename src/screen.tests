import ./gamut { Gamut }
import ./samples { ink, lock_at, sketch, sketch_job }

fn flag() -> Screen {
  Screen {
    tiling: sketch_job("kkk kkk", 2).tiling,
    palette: "rwb".bytes.map(ink),
    pairs: [Pair { first: 0, second: 1 }, Pair { first: 2, second: 0 }],
    shows_second: [false, true, false, true, true, true],
  }
}

test "each pixel shows one of its tile's two entries" {
  expect flag().entries() == [0, 1, 2, 1, 1, 0]
  expect flag().picture() == sketch("rwb wwr")
}

test "a screen obeys a job even if its unlocked tiles differ" {
  expect flag().obeys(sketch_job("kkb ggr", 3, [lock_at(1, 0)]))
}

test "a changed locked pixel, a large palette or another shape breaks the job" {
  expect not flag().obeys(sketch_job("kkb ggb", 3, [lock_at(1, 0)]))
  expect not flag().obeys(sketch_job("rwb wwr", 2))
  expect not flag().obeys(sketch_job("rw bw wr", 3))
}

fn flag_with(letters: Str) -> Screen { Screen { ..flag(), palette: letters.bytes.map(ink) } }

test "a repeated entry breaks the job on any display, even if no pixel shows it" {
  job = sketch_job("rwb wwr", 4, gamut: each(Gamut.unlimited, Gamut.listed("rwbk".bytes.map(ink))))
  expect flag_with("rwbk").obeys(job)
  expect not flag_with("rwbw").obeys(job)
}

test "an unmakeable entry breaks the job, even if no pixel shows it" {
  job = sketch_job("rwb wwr", 4, gamut: :listed("rwbk".bytes.map(ink)))
  expect not flag_with("rwbg").obeys(job)
}

test "without repeats, each color has its first place, and the picture is the same" (
  drawn: [u8; 6],
  picks: [(u8, u8); 2],
) {
  palette: List<Color> = drawn.map(number => u32(number % 4))
  pairs = picks.map(((first, second)) => Pair { first: first % 6, second: second % 6 })
  screen = Screen { ..flag(), palette, pairs }
  expect screen.without_repeats().palette == Set.of(palette).keys()
  expect screen.without_repeats().picture() == screen.picture()
}
