// What the screen shows, and what each key does.
import extra/term_ui as ui
import extra/tui { Event }
import ./app { App }
import ./dialogs
import ./discard_box
import ./finder
import ./money { dollars }
import ./offers_panel
import ./order_panel
import ./quitting
import ./styles

// On a screen this wide, the offers go beside the order and not below it.
const wide_screen = 130

const rows_per_scroll = 4

// More than fit on one row.
const most_matches = 20

// This runs again after every key, so it changes the state only inside a handler.
pub fn show(edit state: App) {
  ui.intercept_keys(event => {
    // Ctrl-C would otherwise end the program at once, even in a dialog.
    if event is :key(:char('c'), :ctrl) and quitting.would_lose_work(state) {
      quitting.ask_to_quit(edit state)
      return true
    }

    // The event goes on to the form, which has kept the focus.
    if dialogs.is_sheet_open(state) and is_typing(event) { state.close_dialog() }
    state.dialog is none and (edit_selected_line(edit state, event) or scroll_offers(event))
  })

  ui.column(style: if dialogs.is_sheet_open(state) { styles.muted } else { styles.plain }, () => {
    panels(edit state)
    entry_field(edit state)
  })

  if state.dialog is none { shortcuts(edit state) }
  ui.key_help()
  dialogs.show(edit state)
}

fn is_typing(event: Event) -> Bool { event is :key(:char(_), :plain | :shift) | :paste(_) }

fn shortcuts(edit state: App) {
  if ui.is_pressed(:char('s'), mods: :ctrl, help: "save") { state.ask_to_save() }
  if ui.is_pressed(:char('t'), mods: :ctrl, help: "compare") { state.open_dialog(:compare) }
  if ui.is_pressed(:char('o'), mods: :ctrl, help: "look up") { state.open_dialog(:look_up(none)) }
  if ui.is_pressed(:char('n'), mods: :ctrl, help: "new") {
    discard_box.ask_to_discard(:new_order, edit state)
  }

  if ui.is_pressed(:char('q'), mods: :ctrl, help: "quit") { quitting.ask_to_quit(edit state) }
}

fn panels(edit state: App) {
  ui.with_size((columns, _) => if columns >= wide_screen {
    ui.row(height: :fill, () => {
      order_panel.show(edit state)
      offers_panel.show(state, width: :fill, height: :fill)
    })
  } else {
    order_panel.show(edit state)
    offers_panel.show(state, width: :fill, height: :percent(48))
  })
}

// The order's table would otherwise take these keys. Returns whether the key was used.
fn scroll_offers(event: Event) -> Bool {
  match event {
    :key(:page_up, _) => offers_panel.scroll_by(-rows_per_scroll)
    :key(:page_down, _) => offers_panel.scroll_by(rows_per_scroll)
    else => return false
  }

  true
}

// These keys belong to the entry field once it has some text. Returns whether the key was used.
fn edit_selected_line(edit state: App, event: Event) -> Bool {
  if not state.typed.is_empty() { return false }
  match event {
    :key(:char('+'), _) => state.change_selected(1)
    :key(:char('-'), _) => state.change_selected(-1)
    :key(:delete, _) => state.remove_selected()
    else => return false
  }

  true
}

fn entry_field(edit state: App) {
  ui.row(gap: 1, () => {
    ui.label(" Add ›", style: styles.strong)
    if ui.text_input("entry", edit state.typed, placeholder: "CODE QUANTITY") { state.submit() }
  })

  if ui.is_pressed(:escape) { (state.typed, state.warning) = ("", "") }
  if ui.is_pressed(:tab) { state.complete() }

  matches = finder.matches(state.order.store, state.typed)
  if state.dialog is none and not state.warning.is_empty() {
    ui.text(state.warning, style: styles.warning)
  } else if not matches.is_empty() {
    shown = matches.first_items(most_matches)
    listed = shown.map(product => "{product.code} {product.name} {dollars(product.price)}")
    ui.label("Tab: {listed.join("  ·  ")}", style: styles.hint)
  } else {
    ui.label(
      "Enter adds it. ↑ ↓ choose a line, + - change it, and Del removes it.",
      style: styles.muted,
    )
  }
}
