// Runs that are refused for their options, their picture, their list, their locks or their border.
import server/scenarios { run_command, write_file }
import /src/main { has_no_results, refusal, with_tool }

test "bad files and options are refused" with scenarios {
  with_tool(() => {
    write_file("short.ppm", "P3 1 1 255 0")
    expect run_command("short.ppm out") == refusal(1, "short.ppm: it ends before its last pixel")
    expect run_command("x out") == refusal(2, "\"x\": no such file or folder")
    expect run_command("in.ppm short.ppm").exit_code == 2
    for option in ["--colors 1", "--tile 0x8", "--lock 1", "--edges -1", "--edges 10001"] {
      expect run_command("in.ppm out {option}").exit_code == 2
    }

    expect run_command("--help").stdout.contains("usage")
  })
}

test "bad lists and bits are refused, and nothing is written" with scenarios {
  with_tool(() => {
    write_file("bad.hex", "000000\nffffff 12345g\n")
    write_file("empty.hex", "; nothing yet\n")
    write_file("long.hex", "000000\n".repeat(257))
    write_file("good.hex", "000000\n")
    expect run_command("in.ppm out --color-list bad.hex")
      == refusal(1, "line 2 of the color list: 12345g isn't six hex digits")
    expect run_command("in.ppm out --color-list empty.hex")
      == refusal(1, "the color list has 0 colors, and needs from 1 to 256")
    expect run_command("in.ppm out --color-list long.hex")
      == refusal(1, "the color list has 257 colors, and needs from 1 to 256")
    expect run_command("in.ppm out --color-list x") == refusal(2, "\"x\": no such file or folder")
    for option in [
      "--bits 0,2,2",
      "--bits 2,9,2",
      "--bits 2,2",
      "--bits 2,2,2 --color-list good.hex",
    ] {
      expect run_command("in.ppm out {option}").exit_code == 2
    }

    expect has_no_results()
  })
}

test "a lock that can't be kept is refused, and nothing is written" with scenarios {
  with_tool(() => {
    expect run_command("in.ppm out --lock 0,0")
      == refusal(1, "tile 0,0 can't be locked: it has 5 colors, and the display allows 2")
    expect run_command("in.ppm out --tile 2x1 --lock 3,0")
      == refusal(1, "a lock is outside the picture, whose last tile is 2,0")
    expect run_command("in.ppm out --tile 2x1 --colors 3 --lock 1-2,0")
      == refusal(1, "the locked tiles have 4 colors, more than the palette holds")
    expect has_no_results()
  })
}

test "a locked color that isn't makeable is refused, and nothing is written" with scenarios {
  with_tool(() => {
    write_file("in.ppm", "P3 2 1 255  0 0 0  90 230 220")
    expect run_command("in.ppm out --bits 2,2,2 --lock 0,0")
      == refusal(1, "tile 0,0 can't be locked: 5ae6dc isn't makeable, and its nearest is 55ffff")
    expect has_no_results()
  })
}

test "a border that's wrong or can't be had is refused, and nothing is written" with scenarios {
  with_tool(() => {
    for value in ["fff", "fffffff", "ffffgg", "black"] {
      outcome = run_command("in.ppm out --border {value}")
      expect outcome.exit_code == 2 and outcome.stdout == "" and outcome.stderr.contains("--border")
    }

    write_file("board.hex", "000000 ffffff\n")
    expect run_command("in.ppm out --border 221c51 --bits 2,2,2")
      == refusal(1, "--border 221c51 isn't makeable, and its nearest is 000055")
    expect run_command("in.ppm out --border 221c51 --color-list board.hex")
      == refusal(1, "--border 221c51 isn't makeable, and its nearest is 000000")
    expect run_command("in.ppm out --colors 2 --tile 2x1 --lock 1,0 --border 000000")
      == refusal(1, "the locked colors fill the palette, and leave no entry for --border")
    expect has_no_results()
    expect run_command("--help").stdout.contains("--border RRGGBB")
  })
}

test "each kind of bad job is refused with its reason, and makes no folder" with scenarios {
  with_tool(() => {
    write_file("in.ppm", "P3\n4 1\n255\n255 255 255  255 0 0  0 0 255  0 0 255\n")
    write_file("short.ppm", "P3\n2 1\n255\n255 255 255  255 0\n")
    expect run_command("in.ppm out --lock 0,0")
      == refusal(1, "tile 0,0 can't be locked: it has 3 colors, and the display allows 2")
    expect run_command("in.ppm out --colors 2 --tile 2x1 --lock 0,0 --border 0000ff")
      == refusal(1, "the locked colors fill the palette, and leave no entry for --border")
    expect run_command("in.ppm out --bits 3,3,2 --border 40c080")
      == refusal(1, "--border 40c080 isn't makeable, and its nearest is 49b6aa")
    expect run_command("short.ppm out") == refusal(1, "short.ppm: it ends before its last pixel")
    expect not scenarios.main_host().edit_disk(disk => disk.is_folder("out"))
  })
}

test "a bad job is reported before a bad OUT, and makes no folder" with scenarios {
  with_tool(() => {
    write_file("taken", "my notes\n")
    write_file("one.ppm", "P3 1 1 255 0 0 0\n")
    job = each(
      "taken",
      "one.ppm --color-list taken",
      "one.ppm --lock 5,5",
      "one.ppm --border 221c51 --bits 2,2,2",
    )

    outcome = run_command("{job} out")
    expect outcome.exit_code == 1 and run_command("{job} taken") == outcome
    expect not scenarios.main_host().edit_disk(disk => disk.is_folder("out"))
  })
}
