// Runs with --border.
import server/scenarios { read_file, run_command, write_file }
import /src/main { blues_and_yellows, grays, printed, saved, with_tool }

test "the border takes an entry, and adds nothing to the errors" with scenarios {
  with_tool(() => {
    write_file("in.ppm", "P3 4 1 255  90 90 90  100 100 100  100 100 100  110 110 110")
    expect run_command("in.ppm out --border 000000 --colors 2")
      == printed("1,800", "0", "1,800", "0")
    expect read_file("out/{each("old", "new")}.txt") == "palette 000000 646464\n1 1 1 1\n"
  })
}

test "a border that the picture has is listed once" with scenarios {
  with_tool(() => {
    write_file("in.ppm", "P3 6 1 255  255 0 0  255 0 0  0 0 255  0 0 255  255 170 0  255 0 0")
    expect run_command("in.ppm out --border FFaa00 --colors 3 --tile 2x1")
      == printed("0", "0", "0", "0")
    expect read_file("out/{each("old", "new")}.txt")
      == "palette ffaa00 ff0000 0000ff\n1 1 2 2 0 1\n"
  })
}

test "a border can give the palette more entries than the picture has pixels" with scenarios {
  with_tool(() => {
    write_file("in.ppm", "P3 2 1 255  255 0 0  0 0 255")
    expect run_command("in.ppm out --border 00ff00") == printed("0", "0", "0", "0")
    expect read_file("out/{each("old", "new")}.txt") == "palette 00ff00 0000ff ff0000\n2 1\n"
  })
}

test "a tile may show the border, which doesn't move toward its pixels" with scenarios {
  with_tool(() => {
    write_file("in.ppm", "P3 4 1 255  10 10 10  200 200 200  200 200 200  200 200 200")
    expect run_command("in.ppm out --border 000000 --colors 2") == printed("900", "0", "900", "0")
    expect read_file("out/{each("old", "new")}.txt") == "palette 000000 c8c8c8\n0 1 1 1\n"
  })
}

test "a border that's a locked color needs no entry of its own" with scenarios {
  with_tool(() => {
    expect run_command("in.ppm out --colors 2 --tile 2x1 --lock 1,0 --border ff0000").exit_code == 0
    expect read_file("out/{each("old", "new")}.txt") == "palette ff0000 ffffff\n0 0 1 0 0 0\n"
  })
}

test "a locked border isn't listed again by the search" with scenarios {
  with_tool(() => {
    write_file(
      "in.ppm",
      "P3 9 1 255  0 0 0  0 0 0  0 0 0  0 0 0  4 4 4  0 0 0  3 3 3  5 5 5  1 1 1",
    )
    expect run_command("in.ppm out --colors 5 --tile 3x1 --lock 0,0 --border 000000")
      == printed("36", "0", "18", "0")
    expect read_file("out/new-errors.txt") == "0 0 0 0 0 0 9 0 9\n"
    expect read_file("out/new.txt") == "palette 000000 020202 040404 050505\n0 0 0 0 2 0 1 3 1\n"
  })
}

test "with --bits, the border's code comes first" with scenarios {
  with_tool(() => {
    write_file("in.ppm", blues_and_yellows)
    expect run_command("in.ppm out --border ffffff --bits 2,2,2 --colors 3 --tile 3x2 --edges 0")
      == printed("694,475", "78,775", "170,875", "78,775")
    lines = saved("out/{each("old", "new")}.txt").lines().map(line => line.utf8_lossy())
    expect lines[0].starts_with("palette ffffff ") and lines[1].starts_with("codes 63 ")
  })
}

test "with a list, the rest of the palette is chosen around the border" with scenarios {
  with_tool(() => {
    write_file("in.ppm", grays)
    write_file("board.hex", "000000 646464 323232 ffffff ff0000\n")
    options = "--border ff0000 --color-list board.hex --colors 3 --tile 2x1 --edges 0"
    expect run_command("in.ppm out {options}") == printed("434,250", "0", "73,800", "162,000")
    expect read_file("out/old.txt") == "palette ff0000 000000 646464\ncodes 4 0 1\n1 2 2 2 1 2\n"
    expect read_file("out/new.txt") == "palette ff0000 ffffff 323232\ncodes 4 3 2\n2 2 1 1 2 2\n"
  })
}
