// OUT, the folder for the results. This is the only module that changes files.
import io
import ./report { Output }

// A file that the artist gave. `role` is what a message calls it.
pub data Input { role: LogLine, path: Path }

pub data WouldOverwrite { role: LogLine, name: Text }

pub WouldOverwrite is Shown {
  fn text(self) -> LogLine { "the {@role} is {@name} in OUT, and would be overwritten" }
}

// Fails if it's a file, or lies below one. A missing folder is left for `save` to make.
pub fn check(folder: Path) {
  _ = io.Folder.open_to_read(folder) catch io.Error { reason: :missing, .. } {}
}

pub fn save(outputs: [Output], folder: Path, inputs: [Input]) {
  // **Rule 6.** Nothing is removed or replaced until it's known not to be an input.
  claim before io.remove(path, _) { is_no_input(path, inputs) }
  claim before io.save(path, _, _) { is_no_input(path, inputs) }

  // Every output is saved, and the folder's other files are left alone.
  claim if succeeds { are_saved(outputs, folder) }
  claim before io.save(path, contents, _) { is_output(path, contents, outputs, folder) }
  claim before io.remove(path, _) { is_place_of_output(path, outputs, folder) }
  claim never uses files except [
    io.is_same_file,
    io.make_folders,
    io.Folder.open_to_edit,
    io.Folder.lock,
    io.remove,
    io.save,
  ]

  // **Rule 5.** All of an earlier run's files are gone before any is saved. So if this run is cut
  // short, its grids aren't left beside that one's error maps.
  claim before io.save(_, _, _) { are_removed(outputs, folder) }

  io.make_folders(folder)

  // Two runs take turns, so that the folder doesn't end up with some files from each.
  _lock = io.Folder.open_to_edit(folder).lock()
  for output in outputs {
    for input in inputs {
      if io.is_same_file(input.path, place_of(output, folder)) {
        fail WouldOverwrite { role: input.role, name: output.name }
      }
    }
  }

  for output in outputs { io.remove(place_of(output, folder)) }
  for output in outputs { io.save(place_of(output, folder), output.contents) }
}

fn place_of(output: Output, folder: Path) -> Path { "{folder}/{output.name}" }

spec fn is_no_input(path: Path, inputs: [Input]) -> Bool {
  every input in inputs { io.is_same_file(input.path, path) returned false }
}

spec fn is_place_of_output(path: Path, outputs: [Output], folder: Path) -> Bool {
  any output in outputs { path == place_of(output, folder) }
}

spec fn is_output(path: Path, contents: [u8], outputs: [Output], folder: Path) -> Bool {
  any output in outputs {
    path == place_of(output, folder) and contents == output.contents
  }
}

spec fn are_removed(outputs: [Output], folder: Path) -> Bool {
  every output in outputs { io.remove(place_of(output, folder)) returned _ }
}

spec fn are_saved(outputs: [Output], folder: Path) -> Bool {
  every output in outputs {
    io.save(place_of(output, folder), output.contents) returned _
  }
}
