// What the command writes and prints.
import ./comparison { Comparison }
import ./conversion { Conversion }
import ./grid
import ./legacy { Difference }
import ./picture { Color, Picture, rgb }
import ./ppm

pub data Output { name: Text, contents: List<u8> }

pub fn summary(comparison: Comparison) -> Text {
  summary_line("old", comparison.baseline) + "\n" + summary_line("new", comparison.improved)
}

fn summary_line(label: Str, conversion: Conversion) -> Text {
  error = conversion.total_error().with_commas()
  "{label}: total error {error}; tile edges {conversion.added_edges.with_commas()}"
}

pub fn outputs(comparison: Comparison) -> List<Output> {
  files_for("old", comparison.baseline) + files_for("new", comparison.improved)
}

fn files_for(prefix: Str, conversion: Conversion) -> List<Output> {
  screen = conversion.screen
  errors = conversion.errors.map(error => Int(error))
  [
    Output { name: "{prefix}.txt", contents: grid.of_screen(screen).into_bytes() },
    Output { name: "{prefix}.ppm", contents: ppm.encode(screen.picture()) },
    Output {
      name: "{prefix}-errors.txt",
      contents: grid.of_numbers(errors, screen.tiling).into_bytes(),
    },
    Output { name: "{prefix}-errors.ppm", contents: ppm.encode(heat_map(conversion)) },
  ]
}

fn heat_map(conversion: Conversion) -> Picture {
  tiling = conversion.screen.tiling
  Picture { width: tiling.width, height: tiling.height, pixels: conversion.errors.map(heat) }
}

// Goes from black through red and yellow to white. The scale is fixed, so that any two maps can be
// compared, and it climbs fastest among the small errors.
fn heat(error: Difference) -> Color {
  claim (result == 0x000000) == (error == 0)

  // The measure is a square, so its root runs from 0 to 765.
  distance = Int(error).isqrt()
  rgb(ramp(distance, 0, 100), ramp(distance, 100, 300), ramp(distance, 300, 765))
}

fn ramp(value: Int, low: Int, high: Int) -> u8 {
  u8((value.clamp(low, high) - low) * 255 / (high - low))
}
