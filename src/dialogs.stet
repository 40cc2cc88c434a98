// The boxes that open over a page.
import unicode
import extra/term_ui as ui
import extra/tui { Style }
import ./app { App }
import ./days
import ./field
import ./filter
import ./headings
import ./printouts { Kind, Printout }
import ./privacy { Clue }
import ./reserving { Release }

const date_hint = "YYYY-MM-DD or YYYY-MM"

pub fn show(edit app: App) {
  match app.dialog else return {
    :artist(_) => ui.dialog("artist", "Artist", () => artist_picker(edit app))
    :dates(_) =>
      ui.dialog("dates", "Proposed exhibition", width: :fixed(54), () => dates_form(edit app))
    :reserve(_) => ui.dialog("reserve", "Reserve", width: :fixed(64), () => reserve_form(edit app))
    :deadline(_) =>
      ui.dialog("deadline", "Change the deadline", width: :fixed(64), () => deadline_form(edit app))
    :release(release) => confirm_release(edit app, release)
    :preview(printout) => preview(edit app, printout)
    :notice(title, message) => notice(edit app, title, message)
  }
}

fn artist_picker(edit app: App) {
  if edit app.dialog is some(:artist(picker)) {
    is_chosen = ui.text_input("query", edit picker.query, placeholder: "Type part of a name")
    if ui.has_changed("typed", picker.query) { picker.selected = 0 }

    var choices: List<Text?> = if picker.query.is_blank() { [none] } else { [] }
    for artist in filter.artists(app.register, picker.query) { choices.push(artist) }
    ui.separator()
    picker.selected = ui.list(
      "artists",
      choices.size,
      picker.selected,
      takes_focus: false,
      height: :fixed(8),
      at => { ui.label(choices[at] else "All artists") },
    )
    if is_chosen and choices.get(picker.selected) is some(choice) { app.choose_artist(choice) }
  }

  footer(edit app, "Enter choose")
}

fn dates_form(edit app: App) {
  if edit app.dialog is some(:dates(dates)) {
    if field.show("Opens", edit dates.form.opens, date_hint, edit dates.editing) {
      ui.focus("Closes")
    }

    if field.show("Closes", edit dates.form.closes, date_hint, edit dates.editing) {
      ui.focus("Travel days, each way")
    }

    is_submitted =
      field.show("Travel days, each way", edit dates.form.travel_days, "", edit dates.editing)
    ui.label(dates.mistake?.message else "", style: ui.theme().error)
    if is_submitted { app.submit_dates(dates.form) }
  }

  footer(edit app, "Enter next, then search  Tab move")
}

fn reserve_form(edit app: App) {
  if edit app.dialog is some(:reserve(box)) {
    proposal = box.form.proposal
    count = box.form.ids.size.with_noun("copy", "copies")
    ui.label(
      "{count} for {proposal.showing().text()}, leaving {days.date_text(proposal.trip().first)}"
    )
    if field.show("Name", edit box.form.name, "", edit box.editing) { ui.focus("Deadline") }
    is_submitted = field.show("Deadline", edit box.form.deadline, date_hint, edit box.editing)
    ui.label(box.mistake?.message else "", style: ui.theme().error)
    if is_submitted { app.reserve(box.form) }
  }

  footer(edit app, "Enter next, then reserve  Tab move")
}

fn deadline_form(edit app: App) {
  if edit app.dialog is some(:deadline(box)) {
    ui.label("Reservation {box.reservation.number}: {box.reservation.name}")
    ui.label("Leaving {days.date_text(box.reservation.proposal.trip().first)}")
    is_submitted = field.show("Deadline", edit box.typed, date_hint, edit box.editing)
    ui.label(box.mistake?.message else "", style: ui.theme().error)
    if is_submitted { app.change_deadline(box.reservation, box.typed) }
  }

  footer(edit app, "Enter change")
}

fn confirm_release(edit app: App, release: Release) {
  ui.dialog("release", "Release", width: :fixed(64), () => {
    ui.label("Reservation {release.reservation.number}: {release.reservation.name}")
    if release.only is some(id) {
      ui.label("Release this copy from it?")
      ui.label(unicode.truncate_start(app.register.label(app.register.piece(id)), 60))
    } else {
      ui.label("Release it, with all of its copies?")
    }

    if ui.is_pressed(:char('y')) { app.release(release) }
    footer(edit app, "y release")
  })
}

fn preview(edit app: App, printout: Printout) {
  ui.dialog("preview", "Print", width: :fill, height: :fill, () => {
    headings.date_warning(app)  // This box hides the page.
    warning(printout.kind, printout.clues)
    ui.scroll("sheet", () => ui.text(printout.text))
    if printout.clues.is_empty() {
      if ui.is_pressed(:enter) { app.print(printout) }
      footer(edit app, "Enter print to a file")
    } else {
      if ui.is_pressed(:char('y')) { app.print(printout) }
      footer(edit app, "y print as it stands  Enter saves nothing")
    }
  })
}

fn warning(kind: Kind, clues: [Clue]) {
  earliest = clues.first() else return
  ui.column(style: Style { color: :yellow }, () => {
    ui.text("Warning: this {kind.name} has part of a private owner's name in it.", Style {
      bold: true,
    })

    warning_row("Private owner", earliest.owner)
    warning_row("Parts found", earliest.parts.join(", "))
    if clues.size > 1 {
      others = (clues.size - 1).with_noun("more private owner", "more private owners")
      ui.text("The same goes for {others}.")
    }
  })

  ui.separator()
}

// However long a name is, two of these leave room for the rest of the warning at 80 by 24.
fn warning_row(title: Str, value: Str) {
  ui.row(height: :at_most(8), () => {
    ui.label(title, width: :fixed(15))
    ui.text(value, width: :fill)
  })
}

fn notice(edit app: App, title: Str, message: Str) {
  ui.dialog("notice", title, width: :percent(90), () => {
    ui.text(message)
    ui.label("Enter close", style: ui.theme().muted)
    if ui.is_pressed(:enter) or ui.is_pressed(:escape) { app.dialog = none }
  })
}

fn footer(edit app: App, help: Str) {
  ui.label("{help}  Esc cancel", style: ui.theme().muted)
  if ui.is_pressed(:escape) { app.dialog = none }
}
