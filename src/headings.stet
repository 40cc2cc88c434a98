// What each page shows above its list, and the keys that belong to it.
import extra/term_ui as ui
import extra/tui { Style }
import ./app { App }
import ./availability { Proposal }
import ./chart
import ./days
import ./filter { Filter }
import ./piece_page
import ./pages
import ./piece { Piece }

const bold = Style { bold: true }

pub fn show(edit app: App) {
  date_warning(app)
  register = app.register
  summary = app.current.listing.summary
  match app.current.page {
    :search => search_heading(edit app)
    :piece(id) => piece_heading(edit app, register.piece(id))
    :party(id) => {
      party = register.party(id)
      headline(party.name, summary)
      if party.is_private { ui.label("Has asked not to be named in print.") }
    }
    :exhibition(id) => {
      exhibition = register.exhibition(id)
      headline(exhibition.title, summary)
      ui.label("{register.party(exhibition.venue).name}, {exhibition.span.text()}")
    }
    :owners => headline("Owners, past and present", summary)
    :exhibitions => headline("Exhibitions, latest first", summary)
    :reservation(reservation) => {
      headline(reservation.name, summary)
      dates(reservation.proposal)
      fact("Deadline", days.date_text(reservation.deadline))
    }
    :reservations => headline("Reservations, newest first", summary)
  }
}

pub fn date_warning(app: App) {
  app.check_date() catch stale {
    ui.text(stale.message(), Style { bold: true, reverse: true, color: :yellow })
  }
}

fn headline(title: Str, summary: Str) {
  ui.row(gap: 2, () => {
    ui.label(title, style: bold, width: :fill)
    ui.label(summary)
  })
}

fn search_heading(edit app: App) {
  ui.row(gap: 2, () => {
    fact("Artist", app.filter.artist else "All")
    if not app.marks.is_empty() {
      ui.label("{app.marks.size.with_commas()} marked", style: bold)
    }

    ui.label(app.current.listing.summary, style: bold)
  })

  if app.filter.proposal is some(proposal) {
    dates(proposal)
    if proposal.trip().first < app.today {
      fact("", "A copy would have had to leave on {days.date_text(proposal.trip().first)}.", Style {
        color: :yellow,
      })
    }
  } else {
    fact("Dates", "Any")
  }

  if ui.is_pressed(:char('a'), help: "artist") { app.ask_for_artist() }
  if ui.is_pressed(:char('d'), help: "dates") { app.ask_for_dates() }
  if app.filter.proposal is not none and ui.is_pressed(:char('u'), help: "unavailable") {
    app.toggle_unavailable()
  }

  if app.filter != Filter {} and ui.is_pressed(:char('c'), help: "clear") { app.clear_filter() }
  if ui.is_pressed(:char('o'), help: "owners") { app.open(:owners) }
  if ui.is_pressed(:char('e'), help: "exhibitions") { app.open(:exhibitions) }
}

fn dates(proposal: Proposal) {
  travel = proposal.travel_days.with_noun("day", "days")
  fact("Dates", "{proposal.showing().text()}, plus {travel} of travel each way, and rest")
}

fn fact(title: Str, value: Str, style: Style = Style {}) {
  ui.row(() => {
    ui.label(title, style: ui.theme().muted, width: :fixed(10))
    ui.label(value, style: style, width: :fill)
  })
}

fn piece_heading(edit app: App, piece: Piece) {
  work = app.register.work(piece.work)
  caption = [work.artist, work.title, work.year, work.medium].filter(part => not part.is_empty())
  headline(caption.join(", "), "Rests {work.rest_days.with_noun("day", "days")}")

  verdict(app, piece)
  ui.separator()
  timelines(edit app, piece)
}

fn verdict(app: App, piece: Piece) {
  proposal = app.filter.proposal else return
  needed = proposal.whole_period(app.register.work(piece.work).rest_days)
  period = "{needed.text()}, with travel and rest"
  obstacle = app.register.obstacle(piece, proposal, app.today)
    else return fact("Free", period, Style { color: :green })
  fact("Not free", period, Style { color: :red })
  fact("", match obstacle {
    :committed(commitment) => {
      claimant = match commitment.claimant {
        :party(id) => app.register.party(id).name
        :reservation(name) => name
      }

      "{obstacle.label()} {commitment.span.text()} ({claimant})"
    }
    :before_records(since) => "{obstacle.label()}: its records begin on {days.date_text(since)}"
  })
}

fn timelines(edit app: App, piece: Piece) {
  lanes = piece_page.lanes(app.register, piece, app.filter.proposal, app.today)
  marked = app.current.listing.rows[app.current.selected].day else app.today
  zoom = app.current.zoom
  window = chart.overview(lanes, app.today).zoomed(zoom, marked)
  ui.canvas(height: :fixed(chart.height(lanes)), (edit frame) => {
    chart.draw(edit frame, lanes, window, app.today, marked)
  })

  owner = pages.owner_text(app.register, piece, marked)
  fact(
    "On ▲",
    "Owner: {owner}   Whereabouts: {pages.whereabouts_text(app.register, piece, marked)}",
  )
  fact("", chart.legend, ui.theme().muted)

  if window.can_halve() and ui.is_pressed(:char('+'), help: "zoom in") { app.zoom_to(zoom + 1) }
  if zoom > 0 and ui.is_pressed(:char('-'), help: "zoom out") { app.zoom_to(zoom - 1) }
}
