// What the screen shows, and what each key does.
import extra/term_ui as ui
import extra/tui { Style }
import ./app { App }
import ./days
import ./dialogs
import ./filter { Filter }

const bold = Style { bold: true }

// This runs again after every key, so it changes the state only inside a handler.
pub fn show(edit app: App) {
  title_bar(app)
  ui.column(padding: (1, 0), () => {
    search_heading(edit app)
    ui.separator()
    rows(edit app)
    ui.separator()
    ui.key_help()
  })

  if ui.is_pressed(:char('q'), help: "quit") { ui.quit() }
  dialogs.show(edit app)
}

fn title_bar(app: App) {
  style = Style { reverse: true, bold: true }
  ui.row(gap: 2, padding: (1, 0), style: style, () => {
    ui.label("Artwork whereabouts", style: style, width: :fill)
    ui.label("Today {days.date_text(app.today)}", style: style)
  })
}

fn search_heading(edit app: App) {
  ui.row(gap: 2, () => {
    fact("Artist", app.filter.artist else "All")
    ui.label(app.listing.summary, style: bold)
  })

  if app.filter.proposal is some(proposal) {
    travel = proposal.travel_days.with_noun("day", "days")
    fact("Dates", "{proposal.showing().text()}, plus {travel} of travel each way, and rest")
    if proposal.trip().first < app.today {
      fact("", "A copy would have had to leave on {days.date_text(proposal.trip().first)}.", Style {
        color: :yellow,
      })
    }
  } else {
    fact("Dates", "Any")
  }

  if ui.is_pressed(:char('a'), help: "artist") { app.ask_for_artist() }
  if ui.is_pressed(:char('d'), help: "dates") { app.ask_for_dates() }
  if app.filter.proposal is not none and ui.is_pressed(:char('u'), help: "unavailable") {
    app.toggle_unavailable()
  }

  if app.filter != Filter {} and ui.is_pressed(:char('c'), help: "clear") { app.clear_filter() }
}

fn fact(title: Str, value: Str, style: Style = Style {}) {
  ui.row(() => {
    ui.label(title, style: ui.theme().muted, width: :fixed(10))
    ui.label(value, style: style, width: :fill)
  })
}

fn rows(edit app: App) {
  listing = app.listing
  columns = listing.columns.map(column => ui.TableColumn {
    title: column.title,
    width: if column.is_short { :fit } else { :fill },
  })

  app.selected = ui.table_list("rows", columns, listing.rows.size, app.selected, (row, column) => {
    ui.label(listing.rows[row].cells[column], style: Style { dim: listing.rows[row].is_faded })
  })
}
