// two-colors PICTURE OUT [--colors N] [--tile WxH] [--edges PERCENT] [--lock COLUMN,ROW]...
//   [--bits R,G,B | --color-list FILE] [--border RRGGBB]
//
// Reads a picture, converts it in the old way and the new, and saves the results in the folder OUT.
import cli
import io
import ./bits { Bits }
import ./border { BadBorder, Border }
import ./color_list { BadList }
import ./comparison { Comparison }
import ./draft { EdgeWeight }
import ./gamut { Gamut }
import ./job { Job, PaletteSize }
import ./lock { BadLock, Lock }
import ./out_folder { Input, WouldOverwrite, save }
import ./ppm
import ./report
import ./tiling { TileSize }

// Fits a picture to a display that has a small palette, and two colors in each tile.
data Options {
  picture: cli.File,  // a PPM file
  out: cli.File,  // the folder for the results
  colors: PaletteSize = 16,  // how many colors the palette holds
  tile: TileSize = TileSize { width: 8, height: 8 },  // a tile's size, in pixels
  edges: EdgeWeight = 50,  // how much visible tile edges count, beside the error
  locks: List<Lock>,  // keep a tile's exact colors, as in 3,0, or several tiles', as in 0-9,2-3
  bits: Bits?,  // the display only has this many bits for red, green and blue, as in 3,3,2
  color_list: cli.File?,  // the display only has the colors in this file, each as six hex digits
  border: Border?,  // put this color at entry 0 of both palettes, for the frame around the picture
} where bits is none or color_list is none, "--bits and --color-list can't both be given"

Options is cli.Cli {
  picture as "PICTURE",
  out as "OUT",
  colors as "--colors N",
  tile as "--tile WxH",
  edges as "--edges PERCENT",
  locks as "--lock COLUMN,ROW",
  bits as "--bits R,G,B",
  color_list as "--color-list FILE",
  border as "--border RRGGBB"
}

// Only `save` changes files. Only `run` calls it, or reads a file.
claim never uses files except [io.read, io.Folder.open_to_read, save]
claim never uses save except [run]
claim never uses io.read except [run]

fn Options.inputs(self) -> List<Input> {
  picture = Input { role: "picture", path: @picture.path() }
  list = @color_list else return [picture]
  [picture, Input { role: "color list", path: list.path() }]
}

fn read_gamut(options: Options) -> Gamut {
  if options.bits is some(bits) { return :bits(bits) }
  file = options.color_list else return :unlimited
  :listed(color_list.decode(io.read(file.path())))
}

// The gamut has the bits that were given, or the colors that were read from the list's file.
spec fn is_given(gamut: Gamut, options: Options) -> Bool {
  match gamut {
    :unlimited => options.bits is none and options.color_list is none
    :bits(bits) => options.bits == bits
    :listed(colors) => options.color_list is some(file) and any io.read(path, _) returned bytes {
      path == file.path() and color_list.decode(bytes) returned colors
    }
  }
}

// The job has the picture that was read from the artist's file, and the options that were given.
spec fn is_asked_for(job: Job, options: Options) -> Bool {
  job.tiling.tile == options.tile
    and job.palette_size == options.colors
    and job.locks == options.locks
    and job.border == options.border?.color
    and is_given(job.gamut, options)
    and any io.read(path, _) returned bytes {
      path == options.picture.path() and ppm.decode(bytes) returned job.picture
    }
}

// The inputs are the picture and any color list.
spec fn are_named_by(inputs: [Input], options: Options) -> Bool {
  inputs.size <= 2
    and inputs.get(0)?.path == options.picture.path()
    and inputs.get(1)?.path == options.color_list?.path()
}

fn run(options: Options) {
  // The limits let it read anything, but it only reads the files that it was given.
  claim before io.read(path, _) {
    path == options.picture.path() or path == options.color_list?.path()
  }

  // The slow work only starts once OUT has been found to be a folder, or not to be there yet.
  claim before Comparison.new(_, _) {
    io.Folder.open_to_read(options.out.path()) returned _
      or io.Folder.open_to_read(options.out.path()) failed io.Error { reason: :missing, .. }
  }

  // **Rules 3, 5 and 7.** The files are those of one comparison, of the job that was asked for. A
  // refused lock or border leaves no job, so then nothing is written.
  claim before save(outputs, folder, inputs) {
    folder == options.out.path()
      and are_named_by(inputs, options)
      and any Comparison.new(_, edges) returned comparison {
        edges == options.edges
          and is_asked_for(comparison.job, options)
          and report.outputs(comparison) returned outputs
      }
  }

  // The totals are only printed once the files that they describe are saved, and a run that
  // succeeds has done both.
  claim before Console.print(text) {
    any report.outputs(comparison) returned outputs {
      save(outputs) returned _ and report.summary(comparison) returned text
    }
  }

  claim if succeeds { Console.print called }

  picture = ppm.decode(io.read(options.picture.path()))
  gamut = read_gamut(options)
  job = Job(picture, options.tile, options.colors, options.locks, gamut, options.border?.color)
  out_folder.check(options.out.path())
  comparison = Comparison(job, options.edges)
  outputs = report.outputs(comparison)
  save(outputs, options.out.path(), options.inputs())
  Console.print(report.summary(comparison))
}

fn main() -> u8 {
  options = cli.read<Options>("two-colors") catch e { return cli.report(e) }
  run(options) catch e {
    return match e {
      ppm.Damage(damage) => io.report(1, "two-colors: {options.picture}: {damage.message}")
      BadList(reason) => io.report(1, "two-colors: {reason}")
      BadLock(reason) => io.report(1, "two-colors: {reason}")
      BadBorder(reason) => io.report(1, "two-colors: {reason}")
      WouldOverwrite(reason) => io.report(2, "two-colors: {reason}")
      io.Error(reason) => io.report(2, "two-colors: {reason}")
    }
  }

  0
}
