import extra/tui { Key, Mods }

const named_keys: List<Key> = [
  :backspace,
  :delete,
  :left,
  :right,
  :home,
  :end,
  :up,
  :down,
  :page_up,
  :insert,
]

fn type_four_after(first: Event, view: fn(edit ui.ViewProvider)) {
  var session = ui.Session.new((40, 3))
  session.send_event(first)
  session.send_keys("4")
  _ = session.render(view)
}

// Returns none if a plain input has no use for the key.
fn in_plain_input(first: Event) -> Text? {
  var text = "2027-09", is_unused = false
  type_four_after(first, (edit provider) => with ui.View = edit provider {
    _ = ui.text_input("Opens", edit text)
    ui.on_event(_ => {
      is_unused = true
      true
    })
  })

  if is_unused { none } else { text }
}

fn in_field(first: Event) -> Text {
  var text = "2027-09", editing: Text? = none
  type_four_after(first, (edit provider) => with ui.View = edit provider {
    _ = show("Opens", edit text, "", edit editing)
  })

  text
}

test "just the keys that a plain input edits with begin an edit" {
  mods = each(Mods.all)

  // Plain letters are typed, and Ctrl-C and Ctrl-Z stop the session.
  letters = if mods is :plain { "" } else { "abdefghijklmnopqrstuvwxy_/" }
  events =
    (named_keys + letters.chars.map(letter => Key.char(letter))).map(key => Event.key(key, mods))
  expect events.filter(event => in_field(event) != (in_plain_input(event) else "4")) == []
}

test "a space is typed even with Shift held" { expect in_field(:key(:char(' '), :shift)) == " 4" }
