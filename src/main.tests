// These tests run the real main, with the real C, on a simulated machine. This file has the helpers
// and the plain conversions, and command/ has a file for each other topic.
import server/scenarios { CommandResult, read_file, run_command, write_file }

// Black, black and white are followed by red, which is rare, and then by two shades of gray.
pub const stripes = "P3 6 1 255  0 0 0  0 0 0  255 255 255  255 0 0  100 100 100  120 120 120\n"

pub const grays = "P3 6 1 255  0 0 0  100 100 100  255 255 255  255 255 255  10 10 10  90 90 90"

pub const blues_and_yellows = """
  P3 6 2 255
  10 20 160  20 10 175  15 90 165  250 240 90  240 160 10  255 175 0
  5 5 170  0 80 180  10 85 160  245 250 80  250 245 95  255 255 250
  """

pub const output_names: List<Text> = ["old", "new"].flat_map(prefix => {
  [".txt", ".ppm", "-errors.txt", "-errors.ppm"].map(ending => "{prefix}{ending}")
})

pub fn with_tool(scene: fn()) {
  scenarios.run(main, autostart: false, files: [("in.ppm", stripes)], scene)
}

pub fn printed(old_error: Str, old_edges: Str, new_error: Str, new_edges: Str) -> CommandResult {
  old_line = "old: total error {old_error}; tile edges {old_edges}\n"
  CommandResult { stdout: old_line + "new: total error {new_error}; tile edges {new_edges}\n" }
}

pub fn refusal(exit_code: u8, message: Str) -> CommandResult {
  CommandResult { exit_code, stderr: "two-colors: {message}\n" }
}

pub fn saved(name: Str) -> List<u8> {
  scenarios.read_file_bytes(name) else panic("{name} is missing")
}

pub fn has_no_results() -> Bool {
  output_names.all(name => scenarios.read_file_bytes("out/{name}") is none)
}

test "a picture is converted and its errors are mapped" with scenarios {
  with_tool(() => {
    expect run_command("in.ppm out --colors 3 --tile 2x1") == printed("282,075", "0", "86,303", "0")
    expect read_file("out/old.txt") == "palette 000000 646464 787878\n0 0 2 1 1 2\n"
    expect read_file("out/old-errors.txt") == "     0      0 164025 118050      0      0\n"

    // The second color is the average of red and the two grays.
    expect read_file("out/new.txt") == "palette 000000 9e4949 ffffff\n0 0 2 1 1 1\n"
    expect read_file("out/new-errors.txt") == "    0     0     0 56121 11831 18351\n"
  })
}

test "a locked tile keeps its colors" with scenarios {
  with_tool(() => {
    expect run_command("in.ppm out --colors 3 --tile 2x1 --lock 1,0").exit_code == 0
    expect read_file("out/old.txt") == "palette ffffff ff0000 000000\n2 2 0 1 2 2\n"
    expect read_file("out/new.txt") == "palette ffffff ff0000 373737\n2 2 0 1 2 2\n"
  })
}

test "tiles beside a range of locked ones can lose all their edges" with scenarios {
  with_tool(() => {
    write_file(
      "in.ppm",
      """
        P3 18 1 255
        100 100 100  100 100 100  0 0 0  0 0 0  0 0 0  200 200 200
        200 200 200  90 90 90  30 30 30  30 30 30  30 30 30  30 30 30
        52 52 52  52 52 52  52 52 52  30 30 30  30 30 30  30 30 30
        """,
    )
    expect run_command("in.ppm out --colors 3 --tile 3x1 --lock 0-1,0")
      == printed("209,808", "261,288", "202,608", "0")
  })
}

test "edges are softened only with error that the new picture has saved" with scenarios {
  with_tool(() => {
    // Each pixel is a tile, and the two locks fix the palette. Blue 11 is nearer to 20 than to 0.
    write_file("blues.ppm", "P3 4 1 255  0 0 20  0 0 0  0 0 11  0 0 0")
    expect run_command("blues.ppm out --colors 2 --tile 1x1 --lock 0-1,0 --edges 10000")
      == printed("243", "1,674", "243", "1,674")

    // With 0 no longer locked, a better color for its entry leaves error to spare.
    write_file("blues.ppm", "P3 6 1 255  0 0 20  0 0 0  0 0 4  0 0 13  0 0 5  0 0 6")
    command = "blues.ppm out --colors 2 --tile 1x1 --lock 0,0"
    expect run_command("{command} --edges 0").exit_code == 0
    expect read_file("out/new.txt") == "palette 000014 000004\n0 1 1 0 1 1\n"
    expect run_command(command).exit_code == 0
    expect read_file("out/new.txt") == "palette 000014 000006\n0 1 1 1 1 1\n"
  })
}

test "a color that the search repeats is listed once, and later entries move up" with scenarios {
  with_tool(() => {
    write_file(
      "in.ppm",
      "P3 9 1 255  6 6 6  6 6 6  6 6 6  3 3 3  2 2 2  5 5 5  0 0 0  0 0 0  6 6 6",
    )
    expect run_command("in.ppm out --colors 5 --tile 3x1") == printed("36", "0", "9", "0")
    expect read_file("out/new-errors.txt") == "0 0 0 0 9 0 0 0 0\n"
    expect read_file("out/new.txt") == "palette 060606 000000 030303 050505\n0 0 0 2 2 3 1 1 0\n"
  })
}

test "a binary picture's pixels may start with a blank and a #" with scenarios {
  with_tool(() => {
    write_file("in.ppm", "P6\n4 1\n255\n #zzz00zzzz0")
    expect run_command("in.ppm out --bits 2,2,2 --colors 2 --tile 4x1 --edges 0")
      == printed("48,018", "0", "48,018", "0")
  })
}
