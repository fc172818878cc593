// two-colors PICTURE OUT [--colors N] [--tile WxH] [--edges PERCENT] [--lock COLUMN,ROW]...
//
// Reads a picture, converts it in the old way and the new, and saves the results in the folder OUT.
import cli
import io
import ./comparison { Comparison }
import ./draft { EdgeWeight }
import ./job { BadLock, Job, Lock, PaletteSize }
import ./ppm
import ./report { Output }
import ./tiling { TileSize }

// Fits a picture to a display that has a small palette, and two colors in each tile.
data Options {
  picture: cli.File,  // a PPM file
  out: cli.File,  // the folder for the results
  colors: PaletteSize = 16,  // how many colors the palette holds
  tile: TileSize = TileSize { width: 8, height: 8 },  // a tile's size, in pixels
  edges: EdgeWeight = 50,  // how much visible tile edges count, beside the error
  locks: List<Lock>,  // keep a tile's exact colors, as in 3,0, or several tiles', as in 0-9,2-3
}

Options is cli.Cli {
  picture as "PICTURE",
  out as "OUT",
  colors as "--colors N",
  tile as "--tile WxH",
  edges as "--edges PERCENT",
  locks as "--lock COLUMN,ROW"
}

data WouldOverwrite { name: Text }

fn save(outputs: [Output], folder: Path, original: Path) {
  io.make_folders(folder)

  // Two runs take turns, so that the folder doesn't end up with some files from each.
  _lock = io.lock("{folder}/")
  for output in outputs {
    if io.is_same_file(original, "{folder}/{output.name}") {
      fail WouldOverwrite { name: output.name }
    }
  }

  // If this run is cut short, its grids mustn't be left beside an earlier run's error maps.
  for output in outputs { io.remove("{folder}/{output.name}") }
  for output in outputs { io.save("{folder}/{output.name}", output.contents) }
}

fn run(options: Options) {
  picture = ppm.decode(io.read(options.picture.path()))
  job = Job(picture, options.tile, options.colors, options.locks)
  comparison = Comparison(job, options.edges)
  save(report.outputs(comparison), options.out.path(), options.picture.path())
  Console.print(report.summary(comparison))
}

fn main() -> u8 {
  options = cli.read<Options>("two-colors") catch e { return cli.report(e) }
  run(options) catch e {
    return match e {
      ppm.Damage(damage) => io.report(1, "two-colors: {options.picture}: {damage.message}")
      BadLock(reason) => io.report(1, "two-colors: {reason}")
      WouldOverwrite(output) =>
        io.report(2, "two-colors: the picture is {output.name} in OUT, and would be overwritten")
      io.Error(reason) => io.report(2, "two-colors: {reason}")
    }
  }

  0
}
