// The box that finds a saved order, by its number or by part of the customer's name.
import extra/term_ui as ui
import ./app { App }
import ./boxes
import ./dates { date_of }
import ./money { dollars }
import ./styles

const match_columns = [
  ui.TableColumn { title: "Order", width: :fit, align: :right },
  ui.TableColumn { title: "Customer" },
  ui.TableColumn { title: "Date", width: :fit },
  ui.TableColumn { title: "Total", width: :fit, align: :right },
]

pub fn show(edit state: App) {
  has_matches = state.listing() is some(listing) and not listing.findings.matches.is_empty()
  boxes.frame(
    "Look up a saved order",
    if has_matches { boxes.wide } else { boxes.narrow },
    edit state,
    if has_matches {
      "↑ ↓ choose one. Enter shows it. Esc goes back."
    } else {
      "Enter shows it. Esc goes back."
    },
    (edit form) => {
      is_entered =
        ui.text_input("sought", edit form.sought, placeholder: "Order number or customer's name")
      if ui.has_changed("sought", form.sought) { form.drop_listing() }
      if is_entered { form.look_up() }
      found_orders(edit form)
    },
  )
}

fn found_orders(edit state: App) {
  listing = copy state.listing() else return
  findings = listing.findings
  if not findings.matches.is_empty() {
    selected = ui.table_list(
      "matches",
      match_columns,
      findings.matches.size,
      listing.selected,
      takes_focus: false,
      height: :fit,
      (row, column) => {
        found = findings.matches[row]
        mark = if state.is_on_the_form(found.heading) { "(still on the form) " } else { "" }
        cells = [
          "{found.number}",
          "{mark}{found.heading.customer}",
          date_of(found.heading.saved_at),
          dollars(found.total),
        ]
        ui.label(cells[column], align: match_columns[column].align)
      },
    )
    if edit state.dialog is some(:look_up(some(shown))) { shown.selected = selected }
  }

  if findings.unreadable_files > 0 {
    ui.text("{findings.unreadable_files.with_noun("file")} couldn't be read.", style: styles.loss)
  }
}
