// The boxes that ask which return to void, and then whether to.
import extra/term_ui as ui
import ./app { App, Voiding }
import ./boxes
import ./dates { time_of }
import ./ledgers { Filed }
import ./money { dollars }
import ./styles

pub fn choose(order: Filed, edit state: App) {
  boxes.frame(
    "Void a return from order {order.number}",
    boxes.narrow,
    edit state,
    "Enter shows it. Esc goes back.",
    (edit form) => {
      some(:choose_void(box)) = edit form.dialog else return
      if ui.text_input("void", edit box.typed, placeholder: "Return number") { form.choose_void() }
      if ui.is_pressed(:escape) { form.leave_void(order) }
    },
  )
}

pub fn confirm(voiding: Voiding, edit state: App) {
  number = voiding.return_number
  boxes.frame(
    "Return {number} from order {voiding.order.number}",
    boxes.wide,
    edit state,
    "Y voids it. N or Esc goes back.",
    (edit form) => {
      returned_items(voiding)
      ui.text("Void return {number}? That can't be undone.")
      if voiding.may_be_void {
        ui.text("Return {number} may be void, from a try that failed.", style: styles.loss)
      }

      if boxes.is_letter_pressed('y') { form.void_return() }
      if boxes.is_letter_pressed('n') or ui.is_pressed(:escape) {
        form.leave_void(voiding.order, voiding.may_be_void)
      }
    },
  )
}

fn returned_items(voiding: Voiding) {
  shown = voiding.shown()
  lines = shown.lines.entry_list()
  ui.text("Recorded {time_of(shown.recorded_at)}")
  ui.separator()
  ui.scroll_list("returned", lines.size, height: :fit, at => {
    (code, line) = (lines[at].key, lines[at].value)
    item = voiding.order.ledger.receipt.item(code) else panic("only what was sold comes back")
    ui.row(gap: 1, () => {
      ui.text("{line.units.with_commas()} {code}  {item.name}", width: :fill)
      ui.label(dollars(line.refund))
    })
  })

  ui.separator()
  ui.label("Total refund {dollars(shown.refund())}", style: styles.strong, align: :right)
}
