// What the screen shows, and what each key does on a page. A box has its own keys, in dialogs.
import unicode
import extra/term_ui as ui
import extra/tui { Style }
import ./app { App }
import ./chart { Window }
import ./days
import ./dialogs
import ./filter { Filter }
import ./headings

// This runs again after every key, so it changes the state only inside a handler.
pub fn show(edit app: App) {
  title_bar(app)
  var timelines: Window? = none
  ui.column(padding: (1, 0), () => {
    timelines = headings.show(app)
    ui.separator()
    rows(edit app)
    ui.separator()
  })

  // With no margin on the right, the search page's help wraps between two keys at 80 columns.
  ui.row(height: :fit, () => {
    ui.label(" ")
    ui.column(width: :fill, () => ui.key_help())
  })

  page_keys(edit app, timelines)
  dialogs.show(edit app)
}

// The help lists the keys in the order that they're asked about, here and in the functions that
// this calls. So moving a line changes the screen.
fn page_keys(edit app: App, timelines: Window?) {
  if app.current.page is :search { search_keys(edit app) }
  if timelines is some(window) { zoom_keys(edit app, window) }
  if app.selected_link() is some(page) and ui.is_pressed(:enter, help: "open") { app.open(page) }
  if app.current.page is :search { reserving_keys(edit app) }
  if app.chosen_reservation() is some(reservation) {
    if ui.is_pressed(:char('p'), help: "print list") { app.preview_list(reservation) }
    if ui.is_pressed(:char('d'), help: "deadline") { app.ask_for_deadline(reservation) }
  } else if app.chosen_piece() is some(id) and ui.is_pressed(:char('p'), help: "print") {
    app.preview_history(id)
  }

  if app.selected_release() is some(release) and ui.is_pressed(:char('x'), help: "release") {
    app.dialog = :release(release)
  }

  if not app.trail.is_empty() and ui.is_pressed(:escape, help: "back") { app.go_back() }
  if not app.trail.is_empty() and ui.is_pressed(:char('s'), help: "search") {
    app.return_to_search()
  }

  if ui.is_pressed(:char('q'), help: "quit") { ui.quit() }
}

fn search_keys(edit app: App) {
  if ui.is_pressed(:char('a'), help: "artist") { app.ask_for_artist() }
  if ui.is_pressed(:char('d'), help: "dates") { app.ask_for_dates() }
  if app.filter.proposal is not none and ui.is_pressed(:char('u'), help: "unavailable") {
    app.toggle_unavailable()
  }

  if app.filter != Filter {} and ui.is_pressed(:char('c'), help: "clear") { app.clear_filter() }
  if ui.is_pressed(:char('o'), help: "owners") { app.open(:owners) }
  if ui.is_pressed(:char('e'), help: "exhibitions") { app.open(:exhibitions) }
}

fn zoom_keys(edit app: App, window: Window) {
  zoom = app.current.zoom
  if window.can_halve() and ui.is_pressed(:char('+'), help: "zoom in") { app.zoom_to(zoom + 1) }
  if zoom > 0 and ui.is_pressed(:char('-'), help: "zoom out") { app.zoom_to(zoom - 1) }
}

fn reserving_keys(edit app: App) {
  if app.selected_offer() is not none and ui.is_pressed(:char(' '), help: "mark") {
    app.toggle_mark()
  }

  if app.filter.proposal is some(proposal)
      and not app.pieces_to_reserve().is_empty()
      and ui.is_pressed(:char('r'), help: "reserve") {
    app.ask_to_reserve(proposal)
  }

  if ui.is_pressed(:char('v'), help: "reservations") { app.open(:reservations) }
}

fn title_bar(app: App) {
  titles = (app.trail + [app.current]).map(visit => visit.page.title(app.register))
  style = Style { bold: true }
  ui.row(gap: 2, padding: (1, 0), style: Style { reverse: true }, () => {
    ui.with_size(height: :fixed(1), (columns, _) => {
      ui.label(unicode.truncate_start(titles.join(" › "), columns), style: style)
    })

    ui.label("Today {days.date_text(app.today)}", style: style)
  })
}

fn rows(edit app: App) {
  listing = app.current.listing
  if listing.rows.is_empty() {
    ui.label("Nothing to list.", style: ui.theme().muted)
    return ui.spacer()
  }

  columns = listing.columns.map(column => ui.TableColumn {
    title: column.title,
    width: if column.is_short { :fit } else { :fill },
  })

  // A table remembers its columns' widths, so it gets a new name when those change.
  name = "{app.trail.size} {listing.columns}"
  selected = ui.table_list(name, columns, listing.rows.size, app.current.selected, (at, column) => {
    row = listing.rows[at]
    gap = if listing.columns[column].is_short { " " } else { "" }
    mark = if column == 0 and app.is_marked(row) { "✓ " } else { "" }
    ui.label(mark + row.cells[column] + gap, style: Style { dim: row.is_faded })
  })

  app.select(selected)
}
