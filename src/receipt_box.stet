// The box that shows a saved order, with its refund prices and its returns.
import extra/term_ui as ui
import ./app { App }
import ./boxes
import ./dates { time_of }
import ./ledgers { Filed, Ledger }
import ./money { dollars }
import ./order_panel
import ./receipts { Item, Return }
import ./styles

pub fn show(order: Filed, edit state: App) {
  ledger = order.ledger
  boxes.sheet(
    "Order {order.number} is saved",
    edit state,
    "Ctrl-R takes a return. Ctrl-X voids one. Enter or Esc goes back.",
    (edit form) => {
      receipt = ledger.receipt
      count = 1 + receipt.items.size + receipt.returns.size
      ui.scroll_list("receipt", count, takes_focus: false, height: :fit, at => {
        if at == 0 {
          ui.text("{receipt.heading.customer}  {time_of(receipt.heading.saved_at)}".trim())
          ui.separator()
        } else if at <= receipt.items.size {
          saved_item(receipt.items[at - 1], ledger)
        } else {
          return_number = at - receipt.items.size
          saved_return(return_number, receipt.returns[return_number - 1])
        }
      })

      scroll_with_arrows("receipt", count)
      ui.separator()
      order_panel.totals(receipt.subtotal, receipt.discount, receipt.total)
      if not receipt.returns.is_empty() {
        refunded = "Refunded {dollars(ledger.refunded())} of {dollars(receipt.total)}"
        ui.label(refunded, style: styles.strong, align: :right)
      }

      if ui.is_pressed(:char('r'), mods: :ctrl) { form.begin_return() }
      if ui.is_pressed(:char('x'), mods: :ctrl) { form.begin_void() }
      if ui.is_pressed(:enter) { form.close_dialog() }
    },
  )
}

// A list that doesn't have the focus only takes Page Up, Page Down and the wheel by itself.
fn scroll_with_arrows(list: Str, count: Size) {
  if ui.is_pressed(:up) { ui.scroll_by(list, -1) }
  if ui.is_pressed(:down) { ui.scroll_by(list, 1) }
  if ui.is_pressed(:home) { ui.scroll_to(list, 0) }
  if ui.is_pressed(:end) { ui.scroll_to(list, count) }
}

fn saved_item(item: Item, ledger: Ledger) {
  ui.row(gap: 1, () => {
    ui.text("{item.quantity.with_commas()} {item.code}  {item.name}", width: :fill)
    ui.label(
      "{dollars(item.price * item.quantity)} - {dollars(item.discount)} = {dollars(item.paid)}"
    )
  })

  back = ledger.back(item.code)
  left = item.refunds_after(back)
  prices = left.map(refund => "{refund.units.with_commas()} at {dollars(refund.each)}")
  returned = if back.units == 0 { "" } else { "{back.units.with_commas()} returned. " }
  refund = if left.is_empty() { "" } else { "Refund {prices.join(", then ")}" }
  ui.text("  {returned}{refund}", style: styles.hint)
}

fn saved_return(number: Size, recorded: Return) {
  if number == 1 { ui.separator() }
  units = recorded.lines.values().sum(line => Int(line.units))
  ui.row(gap: 1, () => {
    ui.text(
      "Return {number}  {time_of(recorded.recorded_at)}  {units.with_noun("unit")}",
      width: :fill,
    )
    if recorded.is_void() { ui.label("VOID", style: styles.loss) }
    ui.label(dollars(recorded.refund()))
  })

  lines = recorded.lines.map((code, line) => "{line.units.with_commas()} {code}")
  voided = if recorded.void is some(void) { "Voided {time_of(void.voided_at)}: " } else { "" }
  ui.text("  {voided}{lines.join(", ")}", style: styles.hint)
}
