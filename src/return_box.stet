// The box in which a return is typed. It has a row for each of the order's items.
import extra/term_ui as ui
import ./app { App, Returning }
import ./boxes
import ./discard_box
import ./item_tables
import ./money { dollars }
import ./quitting
import ./receipts { Item }
import ./return_drafts { Draft }
import ./styles

const columns = [
  ui.TableColumn { title: "Code" },
  ui.TableColumn { title: "Item" },
  ui.TableColumn { title: "Can return", align: :right },
  ui.TableColumn { title: " Returning", align: :right },
  ui.TableColumn { title: "   Refund", align: :right },
]

pub fn show(order_number: Size, edit state: App) {
  boxes.frame(
    "Return from order {order_number}",
    boxes.wide,
    edit state,
    "Enter adds a line. Ctrl-S records the return. Esc goes back.",
    (edit form) => {
      some(:return_box(box)) = edit form.dialog else return
      ui.with_size(height: :fit, (width, _) => item_table(box.draft, edit box.selected, width))
      ui.label("Total refund {dollars(box.draft.total())}", style: styles.strong, align: :right)
      is_entered = entry_field(edit box.typed)
      mention_failure(box.draft)
      if is_entered { form.submit_return_line() }
      if ui.is_pressed(:char('s'), mods: :ctrl) { form.record_return() }
      if ui.is_pressed(:char('q'), mods: :ctrl) { quitting.ask_to_quit(edit form) }
      if ui.is_pressed(:escape) { go_back(edit form) }
    },
  )
}

fn item_table(draft: Draft, edit selected: Size, width: Size) {
  rows = draft.order.ledger.receipt.items.map(item => cells(draft, item))
  excess = draft.order.ledger.receipt.items.map(item => draft.has_too_many(item.code))
  selected = ui.table_list(
    "items",
    item_tables.fitted_columns(columns, rows, width),
    rows.size,
    selected,
    takes_focus: false,
    height: :fit,
    (row, column) => {
      style = if excess[row] { styles.warning } else { styles.plain }
      ui.label(rows[row][column], style: style, align: columns[column].align)
    },
  )
}

fn cells(draft: Draft, item: Item) -> List<Text> {
  units = draft.units.get(item.code)?.with_commas() else ""
  refund = draft.refund_on(item.code).map(amount => dollars(amount)) else ""
  [
    item.code,
    item.name,
    draft.order.ledger.units_left(item).with_commas(),
    units,
    if draft.has_too_many(item.code) { "TOO MANY" } else { refund },
  ]
}

// Returns true at Enter.
fn entry_field(edit typed: Text) -> Bool {
  var is_entered = false
  ui.row(gap: 1, () => {
    ui.label("Return ›", style: styles.strong)
    is_entered = ui.text_input("return", edit typed, placeholder: "CODE QUANTITY")
  })

  is_entered
}

fn mention_failure(draft: Draft) {
  if draft.may_be_on_file {
    ui.text("This return may be on file, from a try that failed.", style: styles.loss)
  }
}

// Escape clears the field, as it does on the form, before it leaves the box.
fn go_back(edit state: App) {
  some(:return_box(box)) = edit state.dialog else return
  if not box.typed.is_empty() {
    box.typed.clear()
    state.warning.clear()
  } else if box.draft.units.is_empty() {
    state.leave_return(box.draft.order.number)
  } else {
    state.open_dialog(:drop_return(box, is_quitting: false))
  }
}

pub fn confirm_drop(box: Returning, is_quitting: Bool, edit state: App) {
  draft = box.draft
  boxes.frame(
    if draft.may_be_on_file {
      "Recording this return failed"
    } else {
      "This return isn't recorded"
    },
    boxes.narrow,
    edit state,
    "Y drops it. N or Esc goes back.",
    (edit form) => {
      mention_failure(draft)
      if draft.may_be_on_file {
        ui.text("Dropping it doesn't remove that.", style: styles.loss)
      }

      ui.text(if is_quitting { "Drop its lines and quit?" } else { "Drop its lines?" })
      if boxes.is_letter_pressed('y') {
        if is_quitting {
          discard_box.ask_to_discard(:quit, edit form)
        } else {
          form.leave_return(draft.order.number)
        }
      }

      if boxes.is_letter_pressed('n') or ui.is_pressed(:escape) {
        form.open_dialog(:return_box(box))
      }
    },
  )
}
