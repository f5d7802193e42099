// The box that asks before the order on the form is discarded.
import extra/term_ui as ui
import ./app { App, Sequel }
import ./boxes
import ./save_box

// Asks first, if there's an order to lose.
pub fn ask_to_discard(sequel: Sequel, edit state: App) {
  if state.is_blank() { discard(sequel, edit state) } else { state.open_dialog(:discard(sequel)) }
}

pub fn show(sequel: Sequel, edit state: App) {
  boxes.frame(
    if state.attempt is none { "This order isn't saved" } else { "This order's save failed" },
    boxes.narrow,
    edit state,
    "Y discards it. N or Esc goes back.",
    (edit form) => {
      save_box.mention_failed_save(form, "Discarding it doesn't remove that.")
      ui.text(match sequel {
        :new_order => "Discard it and start another?"
        :quit => "Discard it and quit?"
      })

      if boxes.is_letter_pressed('y') { discard(sequel, edit form) }

      if boxes.is_letter_pressed('n') { form.close_dialog() }
    },
  )
}

fn discard(sequel: Sequel, edit state: App) {
  state.start_over()
  if sequel is :quit { ui.quit() }
}
