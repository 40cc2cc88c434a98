// whereabouts FOLDER
//
// Loads a gallery's records, and browses them on the terminal until the user quits.
import cli
import io
import screen_io { ScreenIo }
import system
import terminal
import time
import extra/term_ui as ui
import ./app { App }
import ./dialogs
import ./freshness { Records }
import ./printer
import ./register { Register }
import ./reservation_file
import ./reserving
import ./sheet
import ./storage { Storage }
import ./view

// Nothing is written but what's printed, and the reservations.
claim never uses files except [files.read, printer.save, reservation_file.save]

// A printout is saved only from its own preview: by `y` at its warning, or by Enter if it has none.
claim before printer.save(_, saved) inside dialogs.preview {
  ui.text(content: saved.text) called
    and if saved.clues.is_empty() {
      ui.is_pressed(key: :enter) returned true
    } else {
      dialogs.warning(clues: saved.clues) called and ui.is_pressed(key: :char('y')) returned true
    }
}

// Nothing is saved until the date has been found unchanged, at that same key. Nor is anything but a
// release until the records have.
claim before printer.save(_, _) inside App.print {
  App.check_date returned _ and Records.check returned _
}

claim before reservation_file.save(_, _, _) inside App.reserve, App.change_deadline, App.release {
  App.check_date returned _ and (Records.check returned _ or reserving.release called)
}

// Follows each copy of a gallery's artworks, and finds those that are free for an exhibition.
data Options {
  folder: cli.File,   // the folder of CSV files
  out: cli.File?,     // where histories and lists go (default: histories)
  today: time.Date?,  // take this date as today's
}

Options is cli.Cli {
  folder as "FOLDER", out as "--out FOLDER", today as "--today DATE"
}

// How long the program has to finish after a signal such as SIGTERM.
const time_to_stop = 5s

// Takes over the terminal, runs the view until it ends, and then puts the terminal back.
fn run_on_screen(edit app: App) -> ui.Ending {
  (ending, received) = terminal.full_screen(time_to_stop, screen => with ScreenIo = screen.io() {
    ui.run(
      edit app,
      ui.Options { uses_alt: false },
      (edit draft, edit provider) => with ui.View = edit provider { view.show(edit draft) },
    )
  })

  // If a signal stopped the program, it exits by that signal once main has returned.
  if received is some(signal) { Signals.exit_with_signal(signal) }
  ending
}

// Reports what's wrong, and returns none, if the records can't be used.
fn open_records(folder: Path, print_folder: Path) -> (Register, Storage)? {
  storage.open(folder, print_folder) catch e {
    match e {
      io.Error(failure) => Log.line("whereabouts: {system.unquoted_line(failure.unquoted())}")
      sheet.Refused(refused) => for problem in refused.problems {
        Log.line("whereabouts: {system.unquoted_line(problem.text())}")
      }
    }

    return none
  }
}

pub fn main() -> u8 {
  options = cli.read<Options>("whereabouts") catch e { return cli.report(e) }
  today = (options.today?.day_number() else freshness.local_day()) catch e {
    return io.report(1, "whereabouts: can't tell the date, so give --today: {e}")
  }

  print_folder: Path = if options.out is some(folder) { folder.path() } else { "histories" }
  (register, storage) = open_records(options.folder.path(), print_folder) else return 1
  var app = App(register, storage, today, follows_clock: options.today is none)
  ending = run_on_screen(edit app) catch e {
    return io.report(1, "whereabouts: can't use the terminal: {e}")
  }

  match ending {
    :quit => 0
    :interrupted => 130  // as a shell reports Ctrl-C
  }
}
