// What Ctrl-C and Ctrl-Q do, on the form or in a box.
import ./app { App }
import ./discard_box

pub fn would_lose_work(state: App) -> Bool {
  not state.is_blank() or state.return_to_lose() is not none
}

// Asks about a return first, and then about the order on the form. With neither, it just quits.
pub fn ask_to_quit(edit state: App) {
  box = state.return_to_lose() else return discard_box.ask_to_discard(:quit, edit state)
  state.open_dialog(:drop_return(box, is_quitting: true))
}
