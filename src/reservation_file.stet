// The ninth file of the records, which has a row for each copy that has ever been reserved.
import io

pub const name = "reservations.csv"
pub const columns = "reservation name opens closes travel_days deadline work number released"

// What the file held when this run last read or wrote it, or none if there was no file.
pub data Saved { contents: Text? = none }

pub fn read(path: Path) -> Saved {
  contents = io.read_text(path) catch io.Error { reason: :missing, .. } { return Saved {} }
  Saved { contents }
}

// No file means no reservations.
pub fn Saved.text(self) -> Text { @contents else columns.replace(" ", ",") + "\n" }
