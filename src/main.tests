// These tests run the real main on a fake terminal. Time is simulated, so waiting takes no time.
import sockets { FakeSignals }
import system { FakeEnv, FakeLog, FakeStdin, FakeStdout }
import unix { FakeTerminal }
import ./desk { disk_with_sample }
import ./reservation_file { Saved }
import ./sample

with Env = FakeEnv { vars: Map(), arguments: ["records", "--today", "2027-01-07"] },
  Fs, Disk, FileInfo, FileControl = disk_with_sample(),
  Log = FakeLog.new(),
  Signals = FakeSignals.new(),
  Stdin = FakeStdin { input: [], stays_open: true },
  Stdout, Console = FakeStdout.new(),
  Terminal = FakeTerminal.new()

test "q quits, and the terminal is put back" {
  // If the q were lost, the program would rightly keep running.
  run_as_written()
  Stdin.after(2s, "q")
  expect main() == 0 and Terminal.mode is :normal
  expect Stdout.out.contains("Low Tide")
}

test "Ctrl-C isn't a success" {
  run_as_written()
  Stdin.after(1s, "\x03")
  expect main() == 130
}

test "the terminal is put back after SIGTERM" {
  run_as_written()  // If the signal were lost, the program would rightly keep running.
  Signals.after(1s, :term)
  _ = main()
  expect Terminal.mode is :normal and Signals.exit_signal == :term
}

test "it says so if there's no terminal" {
  Terminal.attached = false
  expect main() == 1 and Log.lines.any(line => line.contains("can't use the terminal"))
}

test "a missing file isn't taken for an empty one" {
  run_as_written()
  _ = Fs.files.swap_remove("records/promises.csv")
  expect main() == 1 and Log.lines == ["whereabouts: records/promises.csv: no such file or folder"]
}

test "bad rows are listed, and the browser doesn't open" {
  run_as_written()
  Fs.files["records/sales.csv"].extend("salt,1,2025-01-01,okafor,aare\nsalt,2,soon,okafor,aare\n")
  expect main() == 1 and Stdout.out.is_empty()
  expect Log.lines == [
    "whereabouts: sales.csv, line 10: on that date this copy belongs to Margit Voss",
    "whereabouts: sales.csv, line 11: date has to be a date, such as 2027-09-15",
  ]
}

test "bad reservations are refused like any other rows" {
  run_as_written()
  rows = sample.reservation_rows(1, "Coastlines", ["tide,1", "tide,9"])
  Fs.files["records/reservations.csv"] = concat([Saved {}.text(), rows])
  expect main() == 1 and Stdout.out.is_empty()
  expect Log.lines == ["whereabouts: reservations.csv, line 3: this copy isn't in copies.csv"]
}

test "reservations that can't be read aren't taken for none" {
  run_as_written()
  Fs.files["records/reservations.csv"] = concat([Saved {}.text()])
  Fs.denied = ["records/reservations.csv"]
  expect main() == 1 and Log.lines.any(line => line.contains("records/reservations.csv"))
}
