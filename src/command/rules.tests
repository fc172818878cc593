// Checks the rules on generated jobs, from what the command saves and prints.
import server/scenarios { read_file, run_command, write_file }
import /src/draft { EdgeWeight }
import /src/job { Job }
import /src/main { output_names, printed, saved, with_tool }
import /src/model
import /src/picture { Color, Picture }
import /src/ppm
import /src/samples { Board, Recipe }

// Saves a job's picture, and returns the command that converts it into a folder.
fn command_for(job: Job, edge_weight: EdgeWeight, folder: Str) -> Text {
  write_file("job.ppm", ppm.encode(job.picture))
  locks = job.locks.map(lock => " --lock {lock}").join("")
  options = "--colors {job.palette_size} --tile {job.tiling.tile} --edges {edge_weight}"
  display = match job.gamut {
    :unlimited => ""
    :bits(bits) => " --bits {bits}"
    :listed(colors) => {
      write_file("job.hex", colors.map(color => Int(color).hex(6)).join("\n"))
      " --color-list job.hex"
    }
  }

  border = job.border.map(color => " --border {Int(color).hex(6)}") else ""
  "job.ppm {folder} {options}{locks}{display}{border}"
}

fn read_numbers(line: [u8], radix: Int) -> List<Int> {
  line.words().map(word => Int(word.parse_digits(radix) else panic("a word isn't a number")))
}

fn read_grid(lines: [[u8]], job: Job) -> List<Int> {
  rows = lines.map(line => read_numbers(line, 10))
  expect rows.size == job.picture.height and rows.all(row => row.size == job.picture.width)
  rows.flat_map(row => row)
}

// Checks the rules from one converter's four files, and returns the colors that its grid stands
// for.
fn check_files(prefix: Str, job: Job) -> List<Color> {
  text = saved("{prefix}.txt")
  lines = text.lines()
  palette = read_numbers(lines[0].strip_prefix("palette ") else panic("no palette"), 16)
  if job.border is some(border) { expect palette[0] == border }
  is_limited = job.gamut is not :unlimited
  if is_limited {
    codes = read_numbers(lines[1].strip_prefix("codes ") else panic("no codes"), 10)
    expect codes.map(code => model.loaded(job.gamut, code)) == palette.map(color => Color.of(color))
  }

  rows = lines[if is_limited { 2 } else { 1 }..]
  shown: List<Color> = read_grid(rows, job).map(entry => u32(palette[entry]))
  expect palette.size <= job.palette_size and Set.of(palette).size == palette.size
  expect ppm.decode(saved("{prefix}.ppm")) == Picture { ..job.picture, pixels: shown }

  tiles = model.tiles(job, shown)
  originals = model.tiles(job, job.picture.pixels)
  expect tiles.all((_, colors) => Set.of(colors).size <= 2)
  for tile in model.locked_tiles(job.locks) { expect tiles.get(tile) == originals.get(tile) }

  errors = read_grid(saved("{prefix}-errors.txt").lines(), job)
  heat = ppm.decode(saved("{prefix}-errors.ppm")).pixels
  for position, original in job.picture.pixels {
    expect errors[position] == model.difference(original, shown[position])
    expect (heat[position] == 0) == (original == shown[position])
  }

  shown
}

fn totals(job: Job, shown: [Color]) -> (Text, Text) {
  (model.total_error(job, shown).with_commas(), model.edges(job, shown).with_commas())
}

test "the files and the totals keep every rule" (
  recipe: Recipe,
  board: Board,
  edge_weight: EdgeWeight,
) with scenarios {
  with_tool(() => {
    job = recipe.each_job(board)
    outcome = run_command(command_for(job, edge_weight, "out"))
    (baseline, improved) = (check_files("out/old", job), check_files("out/new", job))
    expect model.total_error(job, improved) <= model.total_error(job, baseline)
    (old_error, old_edges) = totals(job, baseline)
    (new_error, new_edges) = totals(job, improved)
    expect outcome == printed(old_error, old_edges, new_error, new_edges)
  })
}

test "the same picture and options give the same files, whatever the folder held" (
  recipe: Recipe,
  board: Board,
  edge_weight: EdgeWeight,
) with scenarios {
  with_tool(() => {
    job = recipe.each_job(board)
    first = run_command(command_for(job, edge_weight, "first"))
    expect run_command("in.ppm second").exit_code == 0
    write_file("second/notes.txt", "mine")
    expect run_command(command_for(job, edge_weight, "second")) == first
    for name in output_names { expect saved("first/{name}") == saved("second/{name}") }
    expect read_file("second/notes.txt") == "mine"
  })
}
