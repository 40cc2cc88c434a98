// Saves printed histories and curators' lists.
import io
import ./printouts { Printout }

// Returns where the printout went. It never replaces a file, since that may have been sent already,
// or be the history of another work with the same title.
pub fn save(folder: Path, printout: Printout) -> Path {
  claim before io.save_new(_, contents, _) { contents == printout.text.bytes }
  claim never uses files except [io.make_folders, io.save_new]

  io.make_folders(folder)
  var path: Path = "{folder}/{printout.file_stem}.txt", version = 1
  loop {
    io.save_new(path, printout.text) catch io.Error { reason: :exists, .. } {
      version += 1
      path = "{folder}/{printout.file_stem}-v{version}.txt"
      continue
    }

    return path
  }
}
