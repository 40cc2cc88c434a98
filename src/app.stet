// The state of the browser, and what the registrar can do to it. It knows nothing of the screen.
import ./availability { Proposal }
import ./days { Day }
import ./filter { Filter, Form, Mistake }
import ./freshness { Stale }
import ./pages { Listing, Page, Row }
import ./piece { Reservation }
import ./printer
import ./printouts { Printout }
import ./privacy
import ./register { PieceId, Register }
import ./reservation_file
import ./reserving { Release }
import ./storage { Storage }

pub type Dialog =
  | artist(ArtistPicker)
  | dates(DatesForm)
  | reserve(ReserveForm)
  | deadline(DeadlineForm)
  | release(Release)
  | preview(Printout)
  | notice(title: Text, message: Text)

pub data ArtistPicker { query: Text = "", selected: Size = 0 }

pub data DatesForm {
  form: Form,
  mistake: Mistake? = none,
  editing: Text? = none,  // the title of the field in which typing adds to the text
}

pub data ReserveForm {
  form: reserving.Form,
  mistake: reserving.Mistake? = none,
  editing: Text? = none,
}

pub data DeadlineForm {
  reservation: Reservation,
  typed: Text,
  mistake: reserving.Mistake? = none,
  editing: Text? = none,
}

// A page, and the registrar's place in it.
pub data Visit { page: Page, listing: Frozen<Listing>, selected: Size = 0, zoom: Size = 0 }

// The state is copied for each key, so whatever can be large is frozen.
pub type App {
  pub readonly register: Frozen<Register>,
  pub readonly today: Day,
  pub readonly filter: Filter = Filter {},
  pub readonly current: Visit,
  pub readonly trail: List<Visit> = [],  // the pages that led here, oldest first
  pub readonly marks: Set<PieceId> = Set(),
  pub dialog: Dialog? = none,
  last_form: Form = Form {},
  follows_clock: Bool,  // `today` was the computer's date, and wasn't given
  storage: Storage,
}
  // The list of offers is never out of date, whether it's on the screen or waiting behind it.
  claim is_up_to_date(@current, @register.value, @filter, @today)
  claim every visit in @trail { is_up_to_date(visit, @register.value, @filter, @today) }

  // Only reserving, a new deadline and releasing change what's on record.
  claim every method except [reserve, change_deadline, release, commit] {
    identical(@register, old @register)
  }

  // What the run began with is never forgotten or replaced.
  claim every method {
    identical(@storage.records, old @storage.records)
      and @today == old @today
      and @follows_clock == old @follows_clock
  }

spec fn is_up_to_date(visit: Visit, register: Register, filter: Filter, today: Day) -> Bool {
  visit.page is not :search or pages.lists_offers(visit.listing.rows, register, filter, today)
}

pub fn App.new(
  take register: Register,
  take storage: Storage,
  today: Day,
  follows_clock: Bool,
) -> App {
  listing = Frozen.of(Page.search.listing(register, Filter {}, today))
  App {
    register: Frozen.of(register),
    today,
    current: Visit { page: :search, listing },
    follows_clock,
    storage,
  }
}

pub fn App.check_date(self) {
  // It passes exactly when the date was given, or the computer has just said that it's the same.
  claim succeeds == (not @follows_clock or any freshness.local_day() returned day { day == @today })

  if not @follows_clock { return }
  day = freshness.local_day() catch _ { fail Stale.unknown_date }
  if day != @today { fail Stale.new_date }
}

fn App.check_date_and_records(self) {
  @check_date()
  @storage.records.check()
}

pub fn App.selected_link(self) -> Page? { (try @current.listing.rows.get(@current.selected)).link }

pub fn App.select(edit self, row: Size) { @current.selected = row }

pub fn App.zoom_to(edit self, zoom: Size) { @current.zoom = zoom }

pub fn App.open(edit self, page: Page) {
  next = @visit(page)
  @trail.push(replace(edit @current, next))
}

pub fn App.go_back(edit self) {
  if @trail.pop() is some(previous) { @current = previous }
}

pub fn App.return_to_search(edit self) {
  while not @trail.is_empty() { @go_back() }
}

fn App.visit(self, page: Page) -> Visit {
  Visit { page, listing: Frozen.of(page.listing(@register, @filter, @today)) }
}

pub fn App.ask_for_artist(edit self) { @dialog = :artist(ArtistPicker {}) }

pub fn App.choose_artist(edit self, take artist: Text?) {
  claim @filter == Filter { ..old @filter, artist }

  @search(Filter { ..@filter, artist })
}

pub fn App.ask_for_dates(edit self) { @dialog = :dates(DatesForm { form: @last_form }) }

// A form with a mistake stays open, to be corrected.
pub fn App.submit_dates(edit self, take form: Form) {
  claim if form.proposal() returns dates { @filter == Filter { ..old @filter, proposal: dates } }

  proposal = form.proposal() catch mistake {
    if edit @dialog is some(:dates(dates)) { dates.mistake = mistake }
    return
  }

  @last_form = form
  @marks.clear()
  @search(Filter { ..@filter, proposal })
}

pub fn App.toggle_unavailable(edit self) {
  claim @filter.artist == old @filter.artist and @filter.proposal == old @filter.proposal

  @search(Filter { ..@filter, shows_unavailable: not @filter.shows_unavailable })
}

pub fn App.clear_filter(edit self) {
  @last_form = Form {}
  @marks.clear()
  @search(Filter {})
}

// Returns the copy that's selected on the search page, if it's free for the dates that were given.
pub fn App.selected_offer(self) -> PieceId? {
  if @current.page is not :search or @filter.proposal is none { return none }
  row = try @current.listing.rows.get(@current.selected)
  if row.link is some(:piece(id)) and not row.is_faded { id } else { none }
}

pub fn App.toggle_mark(edit self) {
  id = @selected_offer() else return
  if @marks.has(id) { _ = @marks.swap_remove(id) } else { @marks.add(id) }
}

pub fn App.is_marked(self, row: Row) -> Bool {
  @current.page is :search and row.link is some(:piece(id)) and @marks.has(id)
}

// Returns the marked copies, or else the selected one if it's free.
pub fn App.pieces_to_reserve(self) -> List<PieceId> {
  if @marks.is_empty() and @selected_offer() is some(id) { [id] } else { @marks.keys() }
}

table Action      | refusal_title: Str {
  reserve         | "Not reserved"
  change_deadline | "Not changed"
  release         | "Not released"
  print           | "Not printed"
}

fn App.refuse(edit self, action: Action, message: Str) {
  @dialog = :notice(action.refusal_title, message)
}

pub fn App.ask_to_reserve(edit self, proposal: Proposal) {
  ids = @pieces_to_reserve()
  if reserving.refusal(@register, ids, proposal, @today) is some(reason) {
    return @refuse(:reserve, reason.message)
  }

  @dialog = :reserve(ReserveForm { form: reserving.Form(ids, proposal, @today) })
}

// A form with a mistake stays open, to be corrected.
pub fn App.reserve(edit self, form: reserving.Form) {
  claim identical(@register, old @register) or reservation_file.save returned _

  @check_date_and_records() catch stale { return @refuse(:reserve, stale.message()) }

  request = form.request(@today) catch mistake {
    if edit @dialog is some(:reserve(box)) { box.mistake = mistake }
    return
  }

  var next = copy @register.value
  reservation = reserving.reserve(edit next, request, @today) catch reason {
    return @refuse(:reserve, reason.message)
  }

  text = @storage.reservations.with_reservation(next, reservation)
  @commit(next, text) catch e { return @refuse(:reserve, e.message()) }

  @marks.clear()
  @open(:reservation(reservation))
}

pub fn App.ask_for_deadline(edit self, reservation: Reservation) {
  deadline = reserving.suggested_deadline(reservation, @today) catch e {
    return @refuse(:change_deadline, e.message())
  }

  @dialog = :deadline(DeadlineForm { reservation, typed: days.date_text(deadline) })
}

// A form with a mistake stays open, to be corrected.
pub fn App.change_deadline(edit self, reservation: Reservation, typed: Str) {
  claim identical(@register, old @register) or reservation_file.save returned _

  @check_date_and_records() catch stale { return @refuse(:change_deadline, stale.message()) }

  deadline = reserving.parse_deadline(typed, reservation.proposal, @today) catch mistake {
    if edit @dialog is some(:deadline(box)) { box.mistake = mistake }
    return
  }

  var next = copy @register.value
  reserving.change_deadline(edit next, reservation, deadline, @today) catch e {
    return @refuse(:change_deadline, e.message())
  }

  text = @storage.reservations.with_deadline(reservation.number, deadline)
  @commit(next, text) catch e { return @refuse(:change_deadline, e.message()) }

  // A mark on a copy that's no longer free couldn't be taken off, and would stop `r`.
  if @filter.proposal is some(proposal) {
    @marks.retain(id => @register.obstacle(@register.piece(id), proposal, @today) is none)
  }
}

// Returns the selected row of the list of reservations, or of one reservation's page.
pub fn App.selected_release(self) -> Release? {
  match (@current.page, try @selected_link()) {
    (:reservations, :reservation(reservation)) => Release { reservation, only: none }
    (:reservation(reservation), :piece(id)) => Release { reservation, only: id }
    else => none
  }
}

pub fn App.release(edit self, release: Release) {
  claim identical(@register, old @register) or reservation_file.save returned _

  @check_date() catch stale { return @refuse(:release, stale.message()) }

  var next = copy @register.value
  reserving.release(edit next, release)
  text = @storage.reservations.with_release(@register, release, @today)
  @commit(next, text) catch e { @refuse(:release, e.message()) }
}

// Saves the reservations' file, and only then shows the register that goes with it.
fn App.commit(edit self, take register: Register, text: Str) {
  claim if fails { identical(self, old self) } else { reservation_file.save returned _ }

  var trail = (@trail + [@current]).filter_map(visit => visit.refreshed(register, @filter, @today))
  current = trail.pop() else panic("the search page is always there")
  @storage.save_reservations(text)
  @register = Frozen.of(register)
  @trail = trail
  @current = current
  @dialog = none
}

fn Visit.refreshed(self, register: Register, filter: Filter, today: Day) -> Visit? {
  claim if result is some(visit) { is_up_to_date(visit, register, filter, today) }

  page = try @page.refreshed(register)
  listing = page.listing(register, filter, today)
  last_row = max(listing.rows.size - 1, 0)
  Visit { ..self, page, listing: Frozen.of(listing), selected: min(@selected, last_row) }
}

// Returns the copy that's open, or else the one that's selected.
pub fn App.chosen_piece(self) -> PieceId? {
  if @current.page is :piece(id) { return id }
  if @selected_link() is some(:piece(id)) { id } else { none }
}

pub fn App.preview_history(edit self, id: PieceId) {
  // What's up for printing is that copy's history, as of today.
  claim if @dialog is some(:preview(shown)) {
    printouts.ownership_history(@register, @register.piece(id), @today) returns history
      and shown == history
  }

  printout = printouts.ownership_history(@register, @register.piece(id), @today) catch e {
    return @refuse(:print, e.message())
  }

  @dialog = :preview(printout)
}

// Returns the reservation that's open, or else the one that's selected in the list of them.
pub fn App.chosen_reservation(self) -> Reservation? {
  if @current.page is :reservation(reservation) { return reservation }
  @selected_release()?.reservation
}

pub fn App.preview_list(edit self, reservation: Reservation) {
  // What's up for printing is that reservation's list, as of today.
  claim if @dialog is some(:preview(shown)) {
    printouts.curator_list(@register, reservation, @today) returns list and shown == list
  }

  printout = printouts.curator_list(@register, reservation, @today) catch e {
    return @refuse(:print, match e {
      printouts.NotOpen(state) => state.message()
      privacy.WouldName(named) => named.message()
    })
  }

  @dialog = :preview(printout)
}

pub fn App.print(edit self, printout: Printout) {
  @check_date_and_records() catch stale { return @refuse(:print, stale.message()) }

  path = printer.save(@storage.print_folder, printout) catch e {
    return @refuse(:print, e.unquoted())
  }

  @dialog = :notice("Printed", "The {printout.kind.name} is in {path.display()}")
}

fn App.search(edit self, take filter: Filter) {
  listing = Frozen.of(Page.search.listing(@register, filter, @today))
  @filter = filter
  @current = Visit { page: :search, listing }
  @trail.clear()
  @dialog = none
}
