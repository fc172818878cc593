// What may be named as OUT, and what a run leaves there.
import server/scenarios { check_concurrent, read_file, run_command, write_file }
import /src/legacy { Legacy }
import /src/main { output_names, printed, refusal, stripes, with_tool }
import /src/picture { Picture, rgb }
import /src/ppm

test "the original is never overwritten" with scenarios {
  with_tool(() => {
    name = each(output_names)
    write_file("out/{name}", stripes)
    expect run_command("out/{name} out/../out")
      == refusal(2, "the picture is {name} in OUT, and would be overwritten")
    expect read_file("out/{name}") == stripes
    expect output_names.all(other => other == name or read_file("out/{other}") is none)
  })
}

test "the color list is never overwritten" with scenarios {
  with_tool(() => {
    name = each(output_names)
    write_file("out/{name}", "000000 ffffff\n")
    expect run_command("in.ppm out/../out --color-list out/{name}")
      == refusal(2, "the color list is {name} in OUT, and would be overwritten")
    expect read_file("out/{name}") == "000000 ffffff\n"
    expect output_names.all(other => other == name or read_file("out/{other}") is none)
  })
}

test "OUT's name may end in /." with scenarios {
  with_tool(() => {
    write_file("one.ppm", "P3 1 1 255 0 0 0\n")
    expect run_command("one.ppm res/.") == printed("0", "0", "0", "0")
    expect output_names.all(name => scenarios.read_file_bytes("res/{name}") is not none)
    expect run_command("res/new.ppm res/.")
      == refusal(2, "the picture is new.ppm in OUT, and would be overwritten")
  })
}

test "an OUT that's a file, or lies below one, is refused before converting" with scenarios {
  with_tool(() => {
    // These options are slow for a picture that has so many colors.
    pixels =
      List.filled_by(400, at => rgb(u8(at * 37 % 256), u8(at * 101 % 251), u8(at * at % 241)))
    write_file("noise.ppm", ppm.encode(Picture { width: 20, height: 20, pixels }))
    write_file("taken", "my notes\n")
    out = each("taken", "taken/", "taken/.", "taken/res", "taken/a/b")
    expect run_command("noise.ppm {out} --colors 256 --tile 2x2")
      == refusal(2, "\"{out}\": it isn't a folder")
    expect Legacy.convert never called
    expect read_file("taken") == "my notes\n"
  })
}

test "a run that's cut short never leaves its files beside an earlier run's" with scenarios {
  with_tool(() => {
    expect run_command("in.ppm out --colors 2").exit_code == 0
    earlier = output_names.map(name => scenarios.read_file_bytes("out/{name}"))

    var exit_code: Int? = none
    simulate(() => {
      exit_code = run_command("in.ppm out --colors 3 --tile 2x1").exit_code
    })

    left = output_names.map(name => scenarios.read_file_bytes("out/{name}"))

    expect run_command("in.ppm whole --colors 3 --tile 2x1").exit_code == 0
    later = output_names.map(name => scenarios.read_file_bytes("whole/{name}"))
    expect left.all(file => file is none or earlier.has(file))
      or left.all(file => file is none or later.has(file))
    if exit_code == 0 { expect left == later }
    expect read_file("in.ppm") == stripes
  })
}

test "two runs into one folder act as if one ran after the other" with scenarios {
  with_tool(() => {
    check_concurrent("in.ppm out --colors 2", "in.ppm {each("out", "out/.")} --tile 2x1")
  })
}
