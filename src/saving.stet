// What the registrar can save: a reservation, a deadline, a release or a printout. Each begins in a
// box, and ends in `App.attempt`.
part of app

table Action      | refusal_title: Str {
  reserve         | "Not reserved"
  change_deadline | "Not changed"
  release         | "Not released"
  print           | "Not printed"
}

fn App.refuse(edit self, action: Action, message: Str) {
  @dialog = :notice(action.refusal_title, message)
}

pub fn App.ask_to_reserve(edit self, proposal: Proposal) {
  ids = @pieces_to_reserve()
  if reserving.refusal(@register, ids, proposal, @today) is some(reason) {
    return @refuse(:reserve, reason.message)
  }

  @dialog = :reserve(ReserveForm { form: reservation_form.Form(ids, proposal, @today) })
}

pub fn App.ask_for_deadline(edit self, reservation: Reservation) {
  deadline = reservation_form.suggested_deadline(reservation, @today) catch e {
    return @refuse(:change_deadline, e.message())
  }

  @dialog = :deadline(DeadlineForm { reservation, typed: days.date_text(deadline) })
}

pub fn App.preview_history(edit self, id: PieceId) {
  // What's up for printing is that copy's history, as of today.
  claim if @dialog is some(:preview(shown)) {
    printouts.ownership_history(@register, @register.piece(id), @today) returns history
      and shown == history
  }

  printout = printouts.ownership_history(@register, @register.piece(id), @today) catch e {
    return @refuse(:print, e.message())
  }

  @dialog = :preview(printout)
}

pub fn App.preview_list(edit self, reservation: Reservation) {
  // What's up for printing is that reservation's list, as of today.
  claim if @dialog is some(:preview(shown)) {
    printouts.curator_list(@register, reservation, @today) returns list and shown == list
  }

  printout = printouts.curator_list(@register, reservation, @today) catch e {
    return @refuse(:print, match e {
      printouts.NotOpen(state) => state.message()
      privacy.WouldName(named) => named.message()
    })
  }

  @dialog = :preview(printout)
}

// Every save goes through here. `save` runs only if what the run began with still holds. A mistake
// in what was typed leaves its box open, to be corrected, and any other failure gets a notice.
fn App.attempt(
  edit self,
  action: Action,
  save: fn(edit App) fails reservation_form.Mistake | Refusal | NoLongerFree | Unsaved | io.Error,
) {
  {
    @check_date()

    // A release only frees copies, so it's safe whatever the records now say.
    if action is not :release { @storage.records.check() }
    save(edit self)
  } catch e {
    match e {
      reservation_form.Mistake(mistake) => @show_mistake(mistake)
      Stale(stale) => @refuse(action, stale.message())
      Refusal(refusal) => @refuse(action, refusal.message)
      NoLongerFree(taken) => @refuse(action, taken.message())
      Unsaved(unsaved) => @refuse(action, unsaved.message())
      io.Error(failure) => @refuse(action, failure.unquoted())
    }
  }
}

fn App.show_mistake(edit self, mistake: reservation_form.Mistake) {
  if edit @dialog is some(:reserve(box)) { box.mistake = mistake }
  if edit @dialog is some(:deadline(box)) { box.mistake = mistake }
}

pub fn App.check_date(self) {
  // It passes exactly when the date was given, or the computer has just said that it's the same.
  claim succeeds == (not @follows_clock or any freshness.local_day() returned day { day == @today })

  if not @follows_clock { return }
  day = freshness.local_day() catch _ { fail Stale.unknown_date }
  if day != @today { fail Stale.new_date }
}

pub fn App.reserve(edit self, form: reservation_form.Form) {
  claim identical(@register, old @register) or reservation_file.save returned _

  @attempt(:reserve, (edit app) => {
    request = form.request(app.today)
    var next = copy app.register.value
    reservation = reserving.reserve(edit next, request, app.today)
    text = app.storage.reservations.with_reservation(next, reservation)
    app.commit(next, text)
    app.marks.clear()
    app.open(:reservation(reservation))
  })
}

pub fn App.change_deadline(edit self, reservation: Reservation, typed: Str) {
  claim identical(@register, old @register) or reservation_file.save returned _

  @attempt(:change_deadline, (edit app) => {
    deadline = reservation_form.parse_deadline(typed, reservation.proposal, app.today)
    var next = copy app.register.value
    reserving.change_deadline(edit next, reservation, deadline, app.today)
    app.commit(next, app.storage.reservations.with_deadline(reservation.number, deadline))

    // A mark on a copy that's no longer free couldn't be taken off, and would stop `r`.
    if app.filter.proposal is some(proposal) {
      app.marks.retain(
        id => app.register.obstacle(app.register.piece(id), proposal, app.today) is none
      )
    }
  })
}

pub fn App.release(edit self, release: Release) {
  claim identical(@register, old @register) or reservation_file.save returned _

  @attempt(:release, (edit app) => {
    var next = copy app.register.value
    reserving.release(edit next, release)
    app.commit(next, app.storage.reservations.with_release(app.register, release, app.today))
  })
}

pub fn App.print(edit self, printout: Printout) {
  @attempt(:print, (edit app) => {
    path = printer.save(app.storage.print_folder, printout)
    app.dialog = :notice("Printed", "The {printout.kind.name} is in {path.display()}")
  })
}

// Saves the reservations' file, and only then shows the register that goes with it.
fn App.commit(edit self, take register: Register, text: Str) {
  claim if fails { identical(self, old self) } else { reservation_file.save returned _ }

  var trail = (@trail + [@current]).filter_map(visit => visit.refreshed(register, @filter, @today))
  current = trail.pop() else panic("the search page is always there")
  @storage.save_reservations(text)
  @register = Frozen.of(register)
  @trail = trail
  @current = current
  @dialog = none
}

fn Visit.refreshed(self, register: Register, filter: Filter, today: Day) -> Visit? {
  claim if result is some(visit) { is_up_to_date(visit, register, filter, today) }

  page = try @page.refreshed(register)
  listing = page.listing(register, filter, today)
  last_row = max(listing.rows.size - 1, 0)
  Visit { ..self, page, listing: Frozen.of(listing), selected: min(@selected, last_row) }
}
