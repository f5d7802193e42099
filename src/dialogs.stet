// Chooses which box to draw over the form.
import ./app { App }
import ./compare_box
import ./discard_box
import ./look_up_box
import ./receipt_box
import ./return_box
import ./save_box
import ./void_box

pub fn show(edit state: App) {
  open = state.dialog else return
  match open {
    :save => save_box.show(edit state)
    :compare => compare_box.show(edit state)
    :discard(sequel) => discard_box.show(sequel, edit state)
    :look_up(_) => look_up_box.show(edit state)
    :receipt(order) => receipt_box.show(order, edit state)
    :return_box(box) => return_box.show(box.draft.order.number, edit state)
    :drop_return(box, is_quitting) => return_box.confirm_drop(box, is_quitting, edit state)
    :choose_void(box) => void_box.choose(box.order, edit state)
    :confirm_void(voiding) => void_box.confirm(voiding, edit state)
  }
}

// Returns whether the open box is one that boxes.sheet draws, which typing closes.
pub fn is_sheet_open(state: App) -> Bool { state.dialog is some(:receipt(_) | :compare) }
