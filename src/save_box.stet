// The box that asks for the customer's name, and saves the order.
import extra/term_ui as ui
import ./app { App }
import ./boxes
import ./money { dollars }
import ./styles

pub fn show(edit state: App) {
  boxes.frame(
    "Save the order",
    boxes.narrow,
    edit state,
    "Enter saves it. Esc goes back.",
    (edit form) => {
      ui.label("Total {dollars(form.order.quote.total())}", style: styles.strong)
      mention_failed_save(form, "Saving replaces that. One with a return is kept.")
      if ui.text_input("customer", edit form.customer, placeholder: "Customer's name (optional)") {
        form.save()
      }
    },
  )
}

pub fn mention_failed_save(state: App, consequence: Str) {
  number = state.attempt?.number else return
  ui.text("This may be on file as order {number}, from a save that failed.", style: styles.loss)
  ui.text(consequence, style: styles.loss)
}
