import ./app { DatesForm }
import ./desk { Desk, disk_with_sample }
import ./proposal_form { Form }

with Fs, Disk, FileInfo, FileControl = disk_with_sample()

// The box opens with a mistake, so that Enter never closes it.
fn desk_with_dates_box() -> Desk {
  var opened = Desk()
  opened.app.dialog = :dates(DatesForm { form: Form { opens: "soon", closes: "later" } })
  opened
}

fn Desk.typed_dates(self) -> List<Text> {
  some(:dates(dates)) = @app.dialog else panic("the box has closed")
  [dates.form.opens, dates.form.closes, dates.form.travel_days]
}

table Step    | keys: Str {
  digit       | "4"
  paste       | "\x1b[200~12\r\x1b[201~"
  enter       | "\r"
  tab         | "\t"
  shift_tab   | "\x1b[Z"
  up          | "\x1b[A"
  down        | desk.down
  click_first | "\x1b[<0;64;10M\x1b[<0;64;10m"
  click_last  | "\x1b[<0;64;12M\x1b[<0;64;12m"
  backspace   | "\x7f"
  left        | "\x1b[D"
  right       | "\x1b[C"
  home        | desk.home
  unused      | "\x1bOP"
}

// What the box should hold.
type Model {
  texts: List<Text> = ["soon", "later", "7"],
  cursors: List<Int> = [4, 5, 1],
  at: Int = 0,
  is_just_reached: Bool = true,
}

fn Model.reach(edit self, at: Int) {
  if at != @at { (@at, @is_just_reached) = (at, true) }
}

// Puts `text` in place of a part of the field, and the cursor after it.
fn Model.splice(edit self, from: Int, to: Int, text: Str) {
  @texts[@at] = "{@texts[@at][..from]}{text}{@texts[@at][to..]}"
  @move_to(from + text.size)
}

fn Model.move_to(edit self, cursor: Int) {
  @cursors[@at] = cursor.clamp(0, @texts[@at].size)
  @is_just_reached = false
}

fn Model.follow(edit self, step: Step) {
  cursor = @cursors[@at]
  (from, to) = if @is_just_reached { (0, @texts[@at].size) } else { (cursor, cursor) }
  match step {
    :digit => @splice(from, to, "4")
    :paste => @splice(from, to, "12")
    :enter => @reach(min(@at + 1, 2))
    :tab | :down => @reach((@at + 1) % 3)
    :shift_tab | :up => @reach((@at + 2) % 3)
    :click_first => @reach(0)
    :click_last => @reach(2)
    :backspace => @splice(max(cursor - 1, 0), cursor, "")
    :left => @move_to(cursor - 1)
    :right => @move_to(cursor + 1)
    :home => @move_to(0)
    :unused => {}
  }
}

test "however a field is reached, typing replaces its text until an editing key is pressed" (
  steps: [Step; 10],
) {
  var box = desk_with_dates_box(), model = Model {}
  for step in steps {
    _ = box.press(step.keys)
    model.follow(step)
    expect box.typed_dates() == model.texts
  }

  var typed_ahead = desk_with_dates_box()
  _ = typed_ahead.press(steps.map(step => step.keys).join(""))
  expect typed_ahead.typed_dates() == model.texts
}
