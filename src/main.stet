// two-colors PICTURE OUT [--colors N] [--tile WxH] [--edges PERCENT] [--lock COLUMN,ROW]...
//
// Reads a picture, converts it in the old way and the new, and saves the results in the folder OUT.
import cli
import io
import ./comparison { Comparison }
import ./draft { EdgeWeight }
import ./job { BadLock, Job, Lock, PaletteSize }
import ./ppm
import ./report { Output }
import ./tiling { TileSize }

// Fits a picture to a display that has a small palette, and two colors in each tile.
data Options {
  picture: cli.File,  // a PPM file
  out: cli.File,  // the folder for the results
  colors: PaletteSize = 16,  // how many colors the palette holds
  tile: TileSize = TileSize { width: 8, height: 8 },  // a tile's size, in pixels
  edges: EdgeWeight = 50,  // how much visible tile edges count, beside the error
  locks: List<Lock>,  // keep a tile's exact colors, as in 3,0, or several tiles', as in 0-9,2-3
}

Options is cli.Cli {
  picture as "PICTURE",
  out as "OUT",
  colors as "--colors N",
  tile as "--tile WxH",
  edges as "--edges PERCENT",
  locks as "--lock COLUMN,ROW"
}

// Only `save` changes files, and only `run` calls it.
claim never uses files except [files.read, save]
claim never uses save except [run]

data WouldOverwrite { name: Text }

fn place_of(output: Output, folder: Path) -> Path { "{folder}/{output.name}" }

fn save(outputs: [Output], folder: Path, original: Path) {
  // **Rule 6.** Nothing is removed or replaced until it's known not to be the original.
  claim before io.remove(path, _) { io.is_same_file(original, path) returned false }
  claim before io.save(path, _, _) { io.is_same_file(original, path) returned false }
  claim never uses files except [files.read, io.make_folders, io.lock, io.remove, io.save]

  // Each output is saved under its own name, and nothing else is saved.
  claim before io.save(path, contents, _) {
    any output in outputs {
      path == place_of(output, folder) and contents == output.contents
    }
  }

  claim if succeeds {
    every output in outputs {
      io.save(place_of(output, folder), output.contents) returned _
    }
  }

  // The folder's other files are left alone.
  claim before io.remove(path, _) {
    any output in outputs { path == place_of(output, folder) }
  }

  // **Rule 5.** All of an earlier run's files are gone before any is saved. So if this run is cut
  // short, its grids aren't left beside that one's error maps.
  claim before io.save(_, _, _) {
    every output in outputs { io.remove(place_of(output, folder)) returned _ }
  }

  io.make_folders(folder)

  // Two runs take turns, so that the folder doesn't end up with some files from each.
  _lock = io.lock("{folder}/")
  for output in outputs {
    if io.is_same_file(original, place_of(output, folder)) {
      fail WouldOverwrite { name: output.name }
    }
  }

  for output in outputs { io.remove(place_of(output, folder)) }
  for output in outputs { io.save(place_of(output, folder), output.contents) }
}

// The job has the picture that was read from the artist's file, and the options that were given.
spec fn is_asked_for(job: Job, options: Options) -> Bool {
  job.tiling.tile == options.tile
    and job.palette_size == options.colors
    and job.locks == options.locks
    and any io.read(path, _) returned bytes {
      path == options.picture.path() and ppm.decode(bytes) returned job.picture
    }
}

fn run(options: Options) {
  // **Rules 3 and 5.** The files are those of one comparison, of the job that was asked for. A
  // refused lock leaves no job, so then nothing is written.
  claim before save(outputs, folder, original) {
    folder == options.out.path()
      and original == options.picture.path()
      and any Comparison.new(_, edges) returned comparison {
        edges == options.edges
          and is_asked_for(comparison.job, options)
          and report.outputs(comparison) returned outputs
      }
  }

  // The totals are only printed once the files that they describe are saved, and a run that
  // succeeds has done both.
  claim before Console.print(text) {
    any report.outputs(comparison) returned outputs {
      save(outputs) returned _ and report.summary(comparison) returned text
    }
  }

  claim if succeeds { Console.print called }

  picture = ppm.decode(io.read(options.picture.path()))
  job = Job(picture, options.tile, options.colors, options.locks)
  comparison = Comparison(job, options.edges)
  save(report.outputs(comparison), options.out.path(), options.picture.path())
  Console.print(report.summary(comparison))
}

fn main() -> u8 {
  options = cli.read<Options>("two-colors") catch e { return cli.report(e) }
  run(options) catch e {
    return match e {
      ppm.Damage(damage) => io.report(1, "two-colors: {options.picture}: {damage.message}")
      BadLock(reason) => io.report(1, "two-colors: {reason}")
      WouldOverwrite(output) =>
        io.report(2, "two-colors: the picture is {output.name} in OUT, and would be overwritten")
      io.Error(reason) => io.report(2, "two-colors: {reason}")
    }
  }

  0
}
