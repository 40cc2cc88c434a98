// Tells whether what a run began with still holds, since it may be left open for days.
import io
import system
import zone
import ./days { Day }

pub type Stale = new_date | unknown_date | changed(name: Text) | unreadable(name: Text)

pub fn Stale.message(self) -> Text {
  match self {
    :new_date => "The date has changed since this run began. Quit and restart."
    :unknown_date => "The date can't be read, so it may have changed. Quit and restart."
    :changed(name) =>
      "{name} has changed since this run read it. Quit and restart to see the change."
    :unreadable(name) =>
      "{name} can't be read, so it may have changed. Put that right, then quit and restart."
  }
}

pub fn local_day() -> Day {
  zone.local(system.time_zone()).to_local(Clock.now()).date.day_number()
}

// The files of records, as this run read them.
pub type Records { files: List<File> }

data File { name: Text, path: Path, text: Text }

pub fn Records.new() -> Records { Records { files: [] } }

// Reads a file, and keeps its text to check it against.
pub fn Records.read(edit self, folder: Path, name: Str) -> Text {
  path: Path = "{folder}/{name}"
  text = io.read_text(path)
  @files.push(File { name, path, text })
  text
}

// It compares the contents, since a file's size and time can outlast an edit, or change without
// one.
pub fn Records.check(self) {
  // It passes only if every file has just been read again, and has the same text.
  claim if succeeds {
    every file in @files {
      any io.read_text(path, _) returned text { path == file.path and text == file.text }
    }
  }

  for file in @files {
    text = io.read_text(file.path) catch _ { fail Stale.unreadable(file.name) }
    if text != file.text { fail Stale.changed(file.name) }
  }
}
