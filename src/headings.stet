// What each page shows above its list.
import extra/term_ui as ui
import extra/tui { Style }
import ./app { App }
import ./availability { Proposal }
import ./chart { Window }
import ./days
import ./pages
import ./piece { Piece }
import ./piece_page

const bold = Style { bold: true }

// Returns the days that the page's timelines show, if it has any.
pub fn show(app: App) -> Window? {
  date_warning(app)
  register = app.register
  summary = app.current.listing.summary
  match app.current.page {
    :search => search_heading(app)
    :piece(id) => return piece_heading(app, register.piece(id))
    :party(id) => {
      party = register.party(id)
      headline(party.name, summary)
      if party.is_private { ui.label("Has asked not to be named in print.") }
    }
    :exhibition(id) => {
      exhibition = register.exhibition(id)
      headline(exhibition.title, summary)
      ui.label("{register.party(exhibition.venue).name}, {exhibition.span.text()}")
    }
    :owners => headline("Owners, past and present", summary)
    :exhibitions => headline("Exhibitions, latest first", summary)
    :reservation(reservation) => {
      headline(reservation.name, summary)
      dates(reservation.proposal)
      fact("Deadline", days.date_text(reservation.deadline))
    }
    :reservations => headline("Reservations, newest first", summary)
  }

  none
}

pub fn date_warning(app: App) {
  app.check_date() catch stale {
    ui.text(stale.message(), Style { bold: true, reverse: true, color: :yellow })
  }
}

fn headline(title: Str, summary: Str) {
  ui.row(gap: 2, () => {
    ui.label(title, style: bold, width: :fill)
    ui.label(summary)
  })
}

fn search_heading(app: App) {
  ui.row(gap: 2, () => {
    fact("Artist", app.filter.artist else "All")
    if not app.marks.is_empty() {
      ui.label("{app.marks.size.with_commas()} marked", style: bold)
    }

    ui.label(app.current.listing.summary, style: bold)
  })

  if app.filter.proposal is some(proposal) {
    dates(proposal)
    if proposal.trip().first < app.today {
      fact("", "A copy would have had to leave on {days.date_text(proposal.trip().first)}.", Style {
        color: :yellow,
      })
    }
  } else {
    fact("Dates", "Any")
  }
}

fn dates(proposal: Proposal) {
  travel = proposal.travel_days.with_noun("day", "days")
  fact("Dates", "{proposal.showing().text()}, plus {travel} of travel each way, and rest")
}

fn fact(title: Str, value: Str, style: Style = Style {}) {
  ui.row(() => {
    ui.label(title, style: ui.theme().muted, width: :fixed(10))
    ui.label(value, style: style, width: :fill)
  })
}

fn piece_heading(app: App, piece: Piece) -> Window {
  work = app.register.work(piece.work)
  caption = [work.artist, work.title, work.year, work.medium].filter(part => not part.is_empty())
  headline(caption.join(", "), "Rests {work.rest_days.with_noun("day", "days")}")

  verdict(app, piece)
  ui.separator()
  timelines(app, piece)
}

fn verdict(app: App, piece: Piece) {
  proposal = app.filter.proposal else return
  needed = proposal.whole_period(app.register.work(piece.work).rest_days)
  period = "{needed.text()}, with travel and rest"
  obstacle = app.register.obstacle(piece, proposal, app.today)
    else return fact("Free", period, Style { color: :green })
  fact("Not free", period, Style { color: :red })
  fact("", match obstacle {
    :committed(commitment) => {
      claimant = match commitment.claimant {
        :party(id) => app.register.party(id).name
        :reservation(name) => name
      }

      "{obstacle.label()} {commitment.span.text()} ({claimant})"
    }
    :before_records(since) => "{obstacle.label()}: its records begin on {days.date_text(since)}"
  })
}

fn timelines(app: App, piece: Piece) -> Window {
  lanes = piece_page.lanes(app.register, piece, app.filter.proposal, app.today)
  marked = app.current.listing.rows[app.current.selected].day else app.today
  window = chart.overview(lanes, app.today).zoomed(app.current.zoom, marked)
  ui.canvas(height: :fixed(chart.height(lanes)), (edit frame) => {
    chart.draw(edit frame, lanes, window, app.today, marked)
  })

  owner = pages.owner_text(app.register, piece, marked)
  fact(
    "On ▲",
    "Owner: {owner}   Whereabouts: {pages.whereabouts_text(app.register, piece, marked)}",
  )
  fact("", chart.legend, ui.theme().muted)
  window
}
