// The state of the browser, and how the registrar moves through it. It knows nothing of the screen.
part saving

import io
import ./availability { Proposal }
import ./days { Day }
import ./filter { Filter }
import ./freshness { Stale }
import ./pages { Listing, Page, Row }
import ./piece { Reservation }
import ./printer
import ./printouts { Printout }
import ./privacy
import ./proposal_form { Form, Mistake }
import ./register { PieceId, Register }
import ./reservation_file { Unsaved }
import ./reservation_form
import ./reserving { NoLongerFree, Refusal, Release }
import ./storage { Storage }

pub type Dialog =
  | artist(ArtistPicker)
  | dates(DatesForm)
  | reserve(ReserveForm)
  | deadline(DeadlineForm)
  | release(Release)
  | preview(Printout)
  | notice(title: Text, message: Text)

pub data ArtistPicker { query: Text = "", selected: Size = 0 }

pub data DatesForm {
  form: Form,
  mistake: Mistake? = none,
  editing: Text? = none,  // the title of the field in which typing adds to the text
}

pub data ReserveForm {
  form: reservation_form.Form,
  mistake: reservation_form.Mistake? = none,
  editing: Text? = none,
}

pub data DeadlineForm {
  reservation: Reservation,
  typed: Text,
  mistake: reservation_form.Mistake? = none,
  editing: Text? = none,
}

// A page, and the registrar's place in it.
pub data Visit { page: Page, listing: Frozen<Listing>, selected: Size = 0, zoom: Size = 0 }

// The state is copied for each key, so whatever can be large is frozen.
pub type App {
  pub readonly register: Frozen<Register>,
  pub readonly today: Day,
  pub readonly filter: Filter = Filter {},
  pub readonly current: Visit,
  pub readonly trail: List<Visit> = [],  // the pages that led here, oldest first
  pub readonly marks: Set<PieceId> = Set(),
  pub dialog: Dialog? = none,
  last_form: Form = Form {},
  follows_clock: Bool,  // `today` was the computer's date, and wasn't given
  storage: Storage,
}
  // The list of offers is never out of date, whether it's on the screen or waiting behind it.
  claim is_up_to_date(@current, @register.value, @filter, @today)
  claim every visit in @trail { is_up_to_date(visit, @register.value, @filter, @today) }

  // Only reserving, a new deadline and releasing change what's on record.
  claim every method except [reserve, change_deadline, release, attempt, commit] {
    identical(@register, old @register)
  }

  // What the run began with is never forgotten or replaced.
  claim every method {
    identical(@storage.records, old @storage.records)
      and @today == old @today
      and @follows_clock == old @follows_clock
  }

spec fn is_up_to_date(visit: Visit, register: Register, filter: Filter, today: Day) -> Bool {
  visit.page is not :search or pages.lists_offers(visit.listing.rows, register, filter, today)
}

pub fn App.new(
  take register: Register,
  take storage: Storage,
  today: Day,
  follows_clock: Bool,
) -> App {
  listing = Frozen.of(Page.search.listing(register, Filter {}, today))
  App {
    register: Frozen.of(register),
    today,
    current: Visit { page: :search, listing },
    follows_clock,
    storage,
  }
}

pub fn App.selected_link(self) -> Page? { (try @current.listing.rows.get(@current.selected)).link }

pub fn App.select(edit self, row: Size) { @current.selected = row }

pub fn App.zoom_to(edit self, zoom: Size) { @current.zoom = zoom }

pub fn App.open(edit self, page: Page) {
  next = @visit(page)
  @trail.push(replace(edit @current, next))
}

pub fn App.go_back(edit self) {
  if @trail.pop() is some(previous) { @current = previous }
}

pub fn App.return_to_search(edit self) {
  while not @trail.is_empty() { @go_back() }
}

fn App.visit(self, page: Page) -> Visit {
  Visit { page, listing: Frozen.of(page.listing(@register, @filter, @today)) }
}

pub fn App.ask_for_artist(edit self) { @dialog = :artist(ArtistPicker {}) }

pub fn App.choose_artist(edit self, take artist: Text?) {
  claim @filter == Filter { ..old @filter, artist }

  @search(Filter { ..@filter, artist })
}

pub fn App.ask_for_dates(edit self) { @dialog = :dates(DatesForm { form: @last_form }) }

// A form with a mistake stays open, to be corrected.
pub fn App.submit_dates(edit self, take form: Form) {
  claim if form.proposal() returns dates { @filter == Filter { ..old @filter, proposal: dates } }

  proposal = form.proposal() catch mistake {
    if edit @dialog is some(:dates(dates)) { dates.mistake = mistake }
    return
  }

  @last_form = form
  @marks.clear()
  @search(Filter { ..@filter, proposal })
}

pub fn App.toggle_unavailable(edit self) {
  claim @filter.artist == old @filter.artist and @filter.proposal == old @filter.proposal

  @search(Filter { ..@filter, shows_unavailable: not @filter.shows_unavailable })
}

pub fn App.clear_filter(edit self) {
  @last_form = Form {}
  @marks.clear()
  @search(Filter {})
}

// Returns the copy that's selected on the search page, if it's free for the dates that were given.
pub fn App.selected_offer(self) -> PieceId? {
  if @current.page is not :search or @filter.proposal is none { return none }
  row = try @current.listing.rows.get(@current.selected)
  if row.link is some(:piece(id)) and not row.is_faded { id } else { none }
}

pub fn App.toggle_mark(edit self) {
  id = @selected_offer() else return
  if @marks.has(id) { _ = @marks.swap_remove(id) } else { @marks.add(id) }
}

pub fn App.is_marked(self, row: Row) -> Bool {
  @current.page is :search and row.link is some(:piece(id)) and @marks.has(id)
}

// Returns the marked copies, or else the selected one if it's free.
pub fn App.pieces_to_reserve(self) -> List<PieceId> {
  if @marks.is_empty() and @selected_offer() is some(id) { [id] } else { @marks.keys() }
}

// Returns the selected row of the list of reservations, or of one reservation's page.
pub fn App.selected_release(self) -> Release? {
  match (@current.page, try @selected_link()) {
    (:reservations, :reservation(reservation)) => Release { reservation, only: none }
    (:reservation(reservation), :piece(id)) => Release { reservation, only: id }
    else => none
  }
}

// Returns the copy that's open, or else the one that's selected.
pub fn App.chosen_piece(self) -> PieceId? {
  if @current.page is :piece(id) { return id }
  if @selected_link() is some(:piece(id)) { id } else { none }
}

// Returns the reservation that's open, or else the one that's selected in the list of them.
pub fn App.chosen_reservation(self) -> Reservation? {
  if @current.page is :reservation(reservation) { return reservation }
  @selected_release()?.reservation
}

fn App.search(edit self, take filter: Filter) {
  listing = Frozen.of(Page.search.listing(@register, filter, @today))
  @filter = filter
  @current = Visit { page: :search, listing }
  @trail.clear()
  @dialog = none
}
