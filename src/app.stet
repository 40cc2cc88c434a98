// The state of the browser, and what the registrar can do to it. It knows nothing of the screen.
import ./days { Day }
import ./pages { Listing }
import ./register { Register }

// The state is copied for each key, so whatever can be large is frozen.
pub type App {
  pub readonly register: Frozen<Register>,
  pub readonly today: Day,
  pub readonly listing: Frozen<Listing>,
  pub selected: Size = 0,
}

pub fn App.new(take register: Register, today: Day) -> App {
  listing = Frozen.of(pages.search(register, today))
  App { register: Frozen.of(register), today, listing }
}
