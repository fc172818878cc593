// Displays that can't make every color, with --bits or --color-list.
import server/scenarios { read_file, run_command, write_file }
import /src/main { blues_and_yellows, grays, printed, refusal, with_tool }

test "with --bits, both pictures are measured against the true original" with scenarios {
  with_tool(() => {
    write_file("in.ppm", blues_and_yellows)
    expect run_command("in.ppm out --bits 2,2,2 --colors 3 --tile 3x2 --edges 0")
      == printed("189,575", "78,775", "150,475", "35,425")
  })
}

test "a pixel halfway between two levels goes to the lower" with scenarios {
  with_tool(() => {
    write_file("in.ppm", "P3 6 1 255  18 0 0  18 0 0  18 0 0  36 0 0  36 0 0  255 255 255")
    expect run_command("in.ppm out --bits 3,3,2 --colors 2 --tile 6x1 --edges 0")
      == printed("553,041", "0", "1,944", "0")
    expect read_file("out/old.txt") == "palette 000000 240000\ncodes 0 32\n0 0 0 1 1 1\n"
  })
}

test "with one bit for each channel, tiles may be cut short both ways" with scenarios {
  with_tool(() => {
    write_file(
      "in.ppm",
      """
        P3 3 3 255
        250 10 0  240 0 20  0 10 240
        10 0 0  230 240 250  20 20 200
        255 250 240  0 0 10  200 30 30
        """,
    )
    expect run_command("in.ppm out --bits 1,1,1 --colors 3 --tile 2x2 --edges 0")
      == printed("827,375", "318,625", "280,400", "338,400")
  })
}

test "with --bits, a makeable tile can be locked, as can every tile of a result" with scenarios {
  with_tool(() => {
    write_file(
      "in.ppm",
      """
        P3 6 2 255
        255 0 0  0 0 85  10 160 20  0 180 0  250 250 240  160 175 165
        0 0 85  255 0 0  5 170 10  90 165 80  255 245 255  250 255 250
        """,
    )
    options = "--bits 2,2,2 --colors 3 --tile 2x2"
    expect run_command("in.ppm out {options} --edges 0 --lock 0,0")
      == printed("1,183,450", "26,750", "590,575", "22,175")
    expect run_command("out/new.ppm again {options} --lock 0-2,0") == printed("0", "0", "0", "0")
  })
}

test "with a list, the new picture takes a color that's no pixel's nearest" with scenarios {
  with_tool(() => {
    write_file("in.ppm", grays)
    write_file(
      "grays.hex",
      "; the gray board\r\n000000 646464\r\n000000 ; black again\r\n323232\tFFffFF",
    )
    expect run_command("in.ppm out --color-list grays.hex --colors 4 --tile 3x1 --edges 0")
      == printed("434,250", "0", "73,800", "0")
    expect read_file("out/new.txt") == "palette 323232 646464 ffffff\ncodes 3 1 4\n0 0 2 2 0 0\n"
  })
}

test "a list may come from an old Mac, or have mixed line ends" with scenarios {
  with_tool(() => {
    write_file("in.ppm", "P3 4 1 255  250 250 250  240 10 0  0 0 5  255 255 255")
    write_file("mac.hex", "000000 ; black\rffffff ; white\rff0000 ; red\r")
    expect run_command("in.ppm out --color-list mac.hex --colors 3 --tile 2x1 --edges 0")
      == printed("1,150", "14,375", "1,150", "14,375")
    expect read_file("out/new.txt") == "palette ffffff 000000 ff0000\ncodes 1 0 2\n0 2 1 0\n"

    write_file("mixed.hex", "000000\r\nffffff ; white\r\r12345g\n")
    expect run_command("in.ppm out --color-list mixed.hex")
      == refusal(1, "line 4 of the color list: 12345g isn't six hex digits")
  })
}

test "samples are rounded to 8 bits before a lock is held against the list" with scenarios {
  with_tool(() => {
    write_file("in.ppm", "P3 # three bits a sample\n4 1\n7\n7 7 7  3 3 3  0 0 0  1 0 6 # the end\n")
    write_file("grays.hex", "ffffff 6d6d6d 000000\n")
    options = "--color-list grays.hex --colors 2 --tile 2x1 --edges 0 --lock 0,0"
    expect run_command("in.ppm out {options}") == printed("201,411", "0", "201,411", "0")
  })
}
