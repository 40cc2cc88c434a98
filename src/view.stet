// What the screen shows, and what each key does.
import unicode
import extra/term_ui as ui
import extra/tui { Style }
import ./app { App }
import ./days
import ./dialogs
import ./headings

// This runs again after every key, so it changes the state only inside a handler.
pub fn show(edit app: App) {
  title_bar(app)
  ui.column(padding: (1, 0), () => {
    headings.show(edit app)
    ui.separator()
    rows(edit app)
    ui.separator()
  })

  // With no margin on the right, the search page's help wraps between two keys at 80 columns.
  ui.row(height: :fit, () => {
    ui.label(" ")
    ui.column(width: :fill, () => ui.key_help())
  })

  if app.selected_link() is some(page) and ui.is_pressed(:enter, help: "open") { app.open(page) }
  if app.current.page is :search { search_keys(edit app) }
  if app.chosen_reservation() is some(reservation) {
    if ui.is_pressed(:char('p'), help: "print list") { app.preview_list(reservation) }
    if ui.is_pressed(:char('d'), help: "deadline") { app.ask_for_deadline(reservation) }
  } else if app.chosen_piece() is some(id) and ui.is_pressed(:char('p'), help: "print") {
    app.preview_history(id)
  }

  if app.selected_release() is some(release) and ui.is_pressed(:char('x'), help: "release") {
    app.dialog = :release(release)
  }

  if not app.trail.is_empty() and ui.is_pressed(:escape, help: "back") { app.go_back() }
  if not app.trail.is_empty() and ui.is_pressed(:char('s'), help: "search") {
    app.return_to_search()
  }

  if ui.is_pressed(:char('q'), help: "quit") { ui.quit() }
  dialogs.show(edit app)
}

fn search_keys(edit app: App) {
  if app.selected_offer() is not none and ui.is_pressed(:char(' '), help: "mark") {
    app.toggle_mark()
  }

  if app.filter.proposal is some(proposal)
      and not app.pieces_to_reserve().is_empty()
      and ui.is_pressed(:char('r'), help: "reserve") {
    app.ask_to_reserve(proposal)
  }

  if ui.is_pressed(:char('v'), help: "reservations") { app.open(:reservations) }
}

fn title_bar(app: App) {
  titles = (app.trail + [app.current]).map(visit => visit.page.title(app.register))
  style = Style { bold: true }
  ui.row(gap: 2, padding: (1, 0), style: Style { reverse: true }, () => {
    ui.with_size(height: :fixed(1), (columns, _) => {
      ui.label(unicode.truncate_start(titles.join(" › "), columns), style: style)
    })

    ui.label("Today {days.date_text(app.today)}", style: style)
  })
}

fn rows(edit app: App) {
  listing = app.current.listing
  if listing.rows.is_empty() {
    ui.label("Nothing to list.", style: ui.theme().muted)
    return ui.spacer()
  }

  columns = listing.columns.map(column => ui.TableColumn {
    title: column.title,
    width: if column.is_short { :fit } else { :fill },
  })

  // A table remembers its columns' widths, so it gets a new name when those change.
  name = "{app.trail.size} {listing.columns}"
  selected = ui.table_list(name, columns, listing.rows.size, app.current.selected, (at, column) => {
    row = listing.rows[at]
    gap = if listing.columns[column].is_short { " " } else { "" }
    mark = if column == 0 and app.is_marked(row) { "✓ " } else { "" }
    ui.label(mark + row.cells[column] + gap, style: Style { dim: row.is_faded })
  })

  app.select(selected)
}
