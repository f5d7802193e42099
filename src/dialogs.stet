// The boxes that open over the form. Escape closes any of them.
import extra/term_ui as ui
import ./app { App, Sequel }
import ./boxes
import ./dates { date_of, time_of }
import ./ledgers { Filed, Ledger }
import ./money { dollars }
import ./order_panel
import ./receipts { Item, Return }
import ./return_box
import ./styles
import ./void_box
import ./wording

const match_columns = [
  ui.TableColumn { title: "Order", width: :fit, align: :right },
  ui.TableColumn { title: "Customer" },
  ui.TableColumn { title: "Date", width: :fit },
  ui.TableColumn { title: "Total", width: :fit, align: :right },
]

pub fn show(edit state: App) {
  open = state.dialog else return
  match open {
    :save => save(edit state)
    :compare => compare(edit state)
    :discard(sequel) => confirm_discard(sequel, edit state)
    :look_up(_) => look_up(edit state)
    :receipt(order) => saved_order(order, edit state)
    :return_box(box) => return_box.show(box.draft.order.number, edit state)
    :drop_return(box, is_quitting) => return_box.confirm_drop(box, is_quitting, edit state)
    :choose_void(box) => void_box.choose(box.order, edit state)
    :confirm_void(voiding) => void_box.confirm(voiding, edit state)
  }
}

// Returns whether the open box is one that boxes.sheet draws, which typing closes.
pub fn is_sheet_open(state: App) -> Bool { state.dialog is some(:receipt(_) | :compare) }

fn save(edit state: App) {
  boxes.frame(
    "Save the order",
    boxes.narrow,
    edit state,
    "Enter saves it. Esc goes back.",
    (edit form) => {
      ui.label("Total {dollars(form.order.quote.total())}", style: styles.strong)
      mention_failed_save(form, "Saving replaces that. One with a return is kept.")
      if ui.text_input("customer", edit form.customer, placeholder: "Customer's name (optional)") {
        form.save()
      }
    },
  )
}

fn mention_failed_save(state: App, consequence: Str) {
  number = state.attempt?.number else return
  ui.text("This may be on file as order {number}, from a save that failed.", style: styles.loss)
  ui.text(consequence, style: styles.loss)
}

fn compare(edit state: App) {
  boxes.sheet("Combinations", edit state, "Enter or Esc goes back.", (edit form) => {
    ui.scroll("combinations", takes_focus: false, height: :fit, () => {
      ui.text("The winner, and the best that each losing offer can do:")
      for place, quote in form.contenders() {
        style = if place == 0 { styles.saving } else { styles.plain }
        ui.row(gap: 2, () => {
          ui.label(if place == 0 { "WON" } else { "" }, style: style, width: :fixed(3))
          ui.text(wording.combination(quote), style: style, width: :fill)
          ui.label(dollars(quote.total()), style: style)
        })
      }
    })

    if ui.is_pressed(:enter) { form.close_dialog() }
  })
}

// Asks first, if there's an order to lose.
pub fn ask_to_discard(sequel: Sequel, edit state: App) {
  if state.is_blank() { discard(sequel, edit state) } else { state.open_dialog(:discard(sequel)) }
}

fn confirm_discard(sequel: Sequel, edit state: App) {
  boxes.frame(
    if state.attempt is none { "This order isn't saved" } else { "This order's save failed" },
    boxes.narrow,
    edit state,
    "Y discards it. N or Esc goes back.",
    (edit form) => {
      mention_failed_save(form, "Discarding it doesn't remove that.")
      ui.text(match sequel {
        :new_order => "Discard it and start another?"
        :quit => "Discard it and quit?"
      })

      if boxes.is_letter_pressed('y') { discard(sequel, edit form) }

      if boxes.is_letter_pressed('n') { form.close_dialog() }
    },
  )
}

fn discard(sequel: Sequel, edit state: App) {
  state.start_over()
  if sequel is :quit { ui.quit() }
}

fn look_up(edit state: App) {
  has_matches = state.listing() is some(listing) and not listing.findings.matches.is_empty()
  boxes.frame(
    "Look up a saved order",
    if has_matches { boxes.wide } else { boxes.narrow },
    edit state,
    if has_matches {
      "↑ ↓ choose one. Enter shows it. Esc goes back."
    } else {
      "Enter shows it. Esc goes back."
    },
    (edit form) => {
      is_entered =
        ui.text_input("sought", edit form.sought, placeholder: "Order number or customer's name")
      if ui.has_changed("sought", form.sought) { form.drop_listing() }
      if is_entered { form.look_up() }
      found_orders(edit form)
    },
  )
}

fn found_orders(edit state: App) {
  listing = copy state.listing() else return
  findings = listing.findings
  if not findings.matches.is_empty() {
    selected = ui.table_list(
      "matches",
      match_columns,
      findings.matches.size,
      listing.selected,
      takes_focus: false,
      height: :fit,
      (row, column) => {
        found = findings.matches[row]
        mark = if state.is_on_the_form(found.heading) { "(still on the form) " } else { "" }
        cells = [
          "{found.number}",
          "{mark}{found.heading.customer}",
          date_of(found.heading.saved_at),
          dollars(found.total),
        ]
        ui.label(cells[column], align: match_columns[column].align)
      },
    )
    if edit state.dialog is some(:look_up(some(shown))) { shown.selected = selected }
  }

  if findings.unreadable_files > 0 {
    ui.text("{findings.unreadable_files.with_noun("file")} couldn't be read.", style: styles.loss)
  }
}

fn saved_order(order: Filed, edit state: App) {
  ledger = order.ledger
  boxes.sheet(
    "Order {order.number} is saved",
    edit state,
    "Ctrl-R takes a return. Ctrl-X voids one. Enter or Esc goes back.",
    (edit form) => {
      receipt = ledger.receipt
      count = 1 + receipt.items.size + receipt.returns.size
      ui.scroll_list("receipt", count, takes_focus: false, height: :fit, at => {
        if at == 0 {
          ui.text("{receipt.heading.customer}  {time_of(receipt.heading.saved_at)}".trim())
          ui.separator()
        } else if at <= receipt.items.size {
          saved_item(receipt.items[at - 1], ledger)
        } else {
          return_number = at - receipt.items.size
          saved_return(return_number, receipt.returns[return_number - 1])
        }
      })

      scroll_with_arrows("receipt", count)
      ui.separator()
      order_panel.totals(receipt.subtotal, receipt.discount, receipt.total)
      if not receipt.returns.is_empty() {
        refunded = "Refunded {dollars(ledger.refunded())} of {dollars(receipt.total)}"
        ui.label(refunded, style: styles.strong, align: :right)
      }

      if ui.is_pressed(:char('r'), mods: :ctrl) { form.begin_return() }
      if ui.is_pressed(:char('x'), mods: :ctrl) { form.begin_void() }
      if ui.is_pressed(:enter) { form.close_dialog() }
    },
  )
}

// A list that doesn't have the focus only takes Page Up, Page Down and the wheel by itself.
fn scroll_with_arrows(list: Str, count: Size) {
  if ui.is_pressed(:up) { ui.scroll_by(list, -1) }
  if ui.is_pressed(:down) { ui.scroll_by(list, 1) }
  if ui.is_pressed(:home) { ui.scroll_to(list, 0) }
  if ui.is_pressed(:end) { ui.scroll_to(list, count) }
}

fn saved_item(item: Item, ledger: Ledger) {
  ui.row(gap: 1, () => {
    ui.text("{item.quantity.with_commas()} {item.code}  {item.name}", width: :fill)
    ui.label(
      "{dollars(item.price * item.quantity)} - {dollars(item.discount)} = {dollars(item.paid)}"
    )
  })

  back = ledger.back(item.code)
  left = item.refunds_after(back)
  prices = left.map(refund => "{refund.units.with_commas()} at {dollars(refund.each)}")
  returned = if back.units == 0 { "" } else { "{back.units.with_commas()} returned. " }
  refund = if left.is_empty() { "" } else { "Refund {prices.join(", then ")}" }
  ui.text("  {returned}{refund}", style: styles.hint)
}

fn saved_return(number: Size, recorded: Return) {
  if number == 1 { ui.separator() }
  units = recorded.lines.values().sum(line => Int(line.units))
  ui.row(gap: 1, () => {
    ui.text(
      "Return {number}  {time_of(recorded.recorded_at)}  {units.with_noun("unit")}",
      width: :fill,
    )
    if recorded.is_void() { ui.label("VOID", style: styles.loss) }
    ui.label(dollars(recorded.refund()))
  })

  lines = recorded.lines.map((code, line) => "{line.units.with_commas()} {code}")
  voided = if recorded.void is some(void) { "Voided {time_of(void.voided_at)}: " } else { "" }
  ui.text("  {voided}{lines.join(", ")}", style: styles.hint)
}
