// What the screen shows, and what each key does.
import extra/term_ui as ui
import extra/tui { Style }
import ./app { App }
import ./days

// This runs again after every key, so it changes the state only inside a handler.
pub fn show(edit app: App) {
  title_bar(app)
  ui.column(padding: (1, 0), () => {
    rows(edit app)
    ui.separator()
    ui.key_help()
  })

  if ui.is_pressed(:char('q'), help: "quit") { ui.quit() }
}

fn title_bar(app: App) {
  style = Style { reverse: true, bold: true }
  ui.row(gap: 2, padding: (1, 0), style: style, () => {
    ui.label("Artwork whereabouts", style: style, width: :fill)
    ui.label("Today {days.date_text(app.today)}", style: style)
  })
}

fn rows(edit app: App) {
  listing = app.listing
  columns = listing.columns.map(column => ui.TableColumn {
    title: column.title,
    width: if column.is_short { :fit } else { :fill },
  })

  app.selected = ui.table_list("rows", columns, listing.rows.size, app.selected, (row, column) => {
    ui.label(listing.rows[row].cells[column])
  })
}
