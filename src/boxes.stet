// What all the boxes that open over the form have in common.
import extra/term_ui as ui
import ./app { App }
import ./styles

pub const narrow: ui.Length = :fixed(56)
pub const wide: ui.Length = :fixed(78)

// A warning may quote any amount of typed text, which mustn't push the rest off the screen.
const most_warning_rows = 6

// Draws what every box has: a border, any message, and its keys. Escape closes it, unless its
// contents handle that.
pub fn frame(title: Str, width: ui.Length, edit state: App, keys: Str, contents: fn(edit App)) {
  ui.dialog(title, title, width: width, () => inside_border(edit state, keys, contents))
}

// A sheet is a box that typing closes. It looks like any other, but leaves the focus on the form's
// field, since a ui.dialog would swallow the first character even as it closed. So nothing in
// `contents` may take the focus.
pub fn sheet(title: Str, edit state: App, keys: Str, contents: fn(edit App)) {
  ui.overlay(:center, width: wide, () => {
    ui.panel(title, padding: (1, 0), border_style: ui.theme().focus, () => {
      inside_border(edit state, keys, contents)
    })

    // No other key reaches the form. These three interrupt, redraw and suspend the program.
    ui.on_event(event => event is not :key(:char('c' | 'l' | 'z'), :ctrl))
  })
}

fn inside_border(edit state: App, keys: Str, contents: fn(edit App)) {
  contents(edit state)
  if not state.notice.is_empty() { ui.text(state.notice, style: styles.saving) }
  if not state.warning.is_empty() {
    ui.column(height: :at_most(most_warning_rows), () => {
      ui.text(state.warning, style: styles.warning)
    })
  }

  ui.text(keys, style: styles.muted)
  if ui.is_pressed(:escape) { state.close_dialog() }
}

pub fn is_letter_pressed(letter: Char) -> Bool {
  ui.is_pressed(:char(letter)) or ui.is_pressed(:char(letter.upper_ascii()))
}
