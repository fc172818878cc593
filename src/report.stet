// What the command writes and prints.
import ./comparison { Comparison }
import ./conversion { Conversion }
import ./gamut { Gamut }
import ./grid
import ./legacy { Difference }
import ./picture { Color, Picture, rgb }
import ./ppm

pub data Output { name: Text, contents: List<u8> }

// The line gives the sum of the conversion's errors as its total.
spec fn totals(label: [u8], conversion: Conversion) -> [u8] {
  label
    + ": total error "
    + decimal_with_commas(conversion.errors.sum())
    + "; tile edges "
    + decimal_with_commas(conversion.added_edges)
}

pub fn summary(comparison: Comparison) -> Text {
  claim result == totals("old", comparison.baseline) + "\n" + totals("new", comparison.improved)

  summary_line("old", comparison.baseline) + "\n" + summary_line("new", comparison.improved)
}

fn summary_line(label: Str, conversion: Conversion) -> Text {
  error = conversion.total_error().with_commas()
  "{label}: total error {error}; tile edges {conversion.added_edges.with_commas()}"
}

// **Rule 5.** The grid and the preview both show the conversion's screen. One map has its errors,
// and the other is black just where there's none.
spec fn describe(files: [Output], prefix: [u8], conversion: Conversion, gamut: Gamut) -> Bool {
  [text, preview, errors, map] = files else return false
  screen = conversion.screen
  (width, height) = (screen.tiling.width, screen.tiling.height)
  text.name == prefix + ".txt"
    and preview.name == prefix + ".ppm"
    and errors.name == prefix + "-errors.txt"
    and map.name == prefix + "-errors.ppm"
    and grid.shows(text.contents, screen, gamut)
    and grid.has_numbers(errors.contents, conversion.errors.map(error => Int(error)), screen.tiling)
    and ppm.has_size(preview.contents, width, height)
    and ppm.has_size(map.contents, width, height)
    and every position, error in conversion.errors {
      ppm.color_in(preview.contents, width, height, position) == Int(screen.color_at(position))
        and (ppm.color_in(map.contents, width, height, position) == 0) == (error == 0)
    }
}

pub fn outputs(comparison: Comparison) -> List<Output> {
  claim result.size == 8
  claim describe(result[..4], "old", comparison.baseline, comparison.job.gamut)
  claim describe(result[4..], "new", comparison.improved, comparison.job.gamut)

  // **Rule 7,** as the display reads it. The frame has the border's color with either grid.
  claim if comparison.job.border is some(border) {
    grid.palette_in(result[0].contents).first() == some(some(Int(border)))
      and grid.palette_in(result[4].contents).first() == some(some(Int(border)))
  }

  // **Rule 2,** as the display reads it. Neither grid lists a color twice.
  claim grid.palette_in(result[0].contents).all_distinct(color => color)
  claim grid.palette_in(result[4].contents).all_distinct(color => color)

  gamut = comparison.job.gamut
  files_for("old", comparison.baseline, gamut) + files_for("new", comparison.improved, gamut)
}

fn files_for(prefix: Str, conversion: Conversion, gamut: Gamut) -> List<Output> {
  claim describe(result, prefix, conversion, gamut)

  screen = conversion.screen
  errors = conversion.errors.map(error => Int(error))
  [
    Output { name: "{prefix}.txt", contents: grid.of_screen(screen, gamut).into_bytes() },
    Output { name: "{prefix}.ppm", contents: ppm.encode(screen.picture()) },
    Output {
      name: "{prefix}-errors.txt",
      contents: grid.of_numbers(errors, screen.tiling).into_bytes(),
    },
    Output { name: "{prefix}-errors.ppm", contents: ppm.encode(heat_map(conversion)) },
  ]
}

fn heat_map(conversion: Conversion) -> Picture {
  tiling = conversion.screen.tiling
  Picture { width: tiling.width, height: tiling.height, pixels: conversion.errors.map(heat) }
}

// Goes from black through red and yellow to white. The scale is fixed, so that any two maps can be
// compared, and it climbs fastest among the small errors.
fn heat(error: Difference) -> Color {
  claim (result == 0x000000) == (error == 0)

  // The measure is a square, so its root runs from 0 to 765.
  distance = Int(error).isqrt()
  rgb(ramp(distance, 0, 100), ramp(distance, 100, 300), ramp(distance, 300, 765))
}

fn ramp(value: Int, low: Int, high: Int) -> u8 {
  u8((value.clamp(low, high) - low) * 255 / (high - low))
}
