// An input whose text is replaced by the first thing that's typed or pasted after reaching it.
import extra/term_ui as ui
import extra/tui { Event }

// Returns true when Enter is pressed in it. `editing` holds its title from the first edit until the
// focus leaves.
pub fn show(title: Str, edit value: Text, placeholder: Str, edit editing: Text?) -> Bool {
  if editing == title and not ui.has_focus(title) { editing = none }
  is_just_reached = editing != title and ui.has_focus(title)
  ui.intercept_keys(event => {
    if is_just_reached and is_typing(event) { value.clear() }
    if is_just_reached and (is_typing(event) or is_editing(event)) { editing = title }
    false  // The input still gets the event.
  })

  var is_entered = false
  ui.row(() => {
    ui.label(title, width: :fixed(23))
    is_entered = ui.text_input(title, edit value, placeholder: placeholder)
  })

  is_entered
}

fn is_typing(event: Event) -> Bool {
  event is :key(:char(_), :plain) | :key(:char(' '), :shift) | :paste(_)
}

// These are the editing keys of `ui.text_input`. They count even if they change nothing.
fn is_editing(event: Event) -> Bool {
  :key(key, mods) = event else return false
  match key {
    :delete | :home | :end => mods is :plain
    :left | :right => mods is :plain | :ctrl | :alt
    :backspace => mods is :plain | :ctrl | :alt | :shift
    :char('a' | 'e' | 'h' | 'k' | 'u' | 'w' | 'y' | '/') => mods is :ctrl
    :char('b' | 'f') => mods is :ctrl | :alt
    :char('d') => mods is :alt
    :char('_') => mods is :ctrl | :ctrl_alt
    else => false
  }
}
