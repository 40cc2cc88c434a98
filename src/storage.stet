// Where a run's files are, and what it last saw in them.
import ./freshness { Records }
import ./load
import ./register { Register }
import ./reservation_file { Saved }

// It's copied with the browser's state for each key, so the files' texts are frozen.
pub type Storage {
  pub readonly records: Frozen<Records>,
  pub readonly reservations: Frozen<Saved>,
  pub readonly print_folder: Path,
  reservations_path: Path,
}

// Reads the records and the reservations in `folder`.
pub fn open(folder: Path, print_folder: Path) -> (Register, Storage) {
  reservations_path: Path = "{folder}/reservations.csv"
  var records = Records(), reservations = Saved {}
  register = load.from_files(name => {
    if name != reservation_file.name { return records.read(folder, name) }
    reservations = reservation_file.read(reservations_path)
    reservations.text()
  })

  storage = Storage {
    records: Frozen.of(records),
    reservations: Frozen.of(reservations),
    print_folder,
    reservations_path,
  }

  (register, storage)
}

pub fn Storage.save_reservations(edit self, text: Str) {
  @reservations = Frozen.of(reservation_file.save(@reservations_path, @reservations, text))
}
