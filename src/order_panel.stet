// The order's lines, each with its share of the discount, and the totals.
import extra/term_ui as ui
import extra/tui { Run }
import ./app { App }
import ./item_tables
import ./money { Usd, dollars }
import ./products { Code }
import ./quotes { Line, Quote }
import ./styles

const columns = [
  ui.TableColumn { title: "Code" },
  ui.TableColumn { title: "Item" },
  ui.TableColumn { title: "Qty", align: :right },
  ui.TableColumn { title: "    Price", align: :right },
  ui.TableColumn { title: " Discount", align: :right },
  ui.TableColumn { title: "   To pay", align: :right },
]

const discount_column = 4

pub fn show(edit state: App) {
  ui.panel("Order from {state.order.store.name}", width: :fill, height: :fill, () => {
    if state.order.cart.is_empty() {
      ui.text("Type a product's code and a quantity, or a coupon's code.", style: styles.muted)
      ui.spacer()
    } else {
      ui.with_size((width, _) => line_table(edit state, width))
      selected_shares(state)
    }

    totals(state.order.quote.subtotal(), state.order.quote.discount(), state.order.quote.total())
  })
}

fn line_table(edit state: App, width: Size) {
  codes = state.order.cart.codes()
  state.selected = ui.table_list(
    "lines",
    item_tables.fitted_columns(
      columns,
      state.order.quote.lines.map(line => product_cells(line)),
      width,
    ),
    codes.size,
    state.selected,
    takes_focus: false,
    (row, column) => {
      style = if column == discount_column { styles.saving } else { styles.plain }
      ui.label(
        cells(state.order.quote, codes[row])[column],
        style: style,
        align: columns[column].align,
      )
    },
  )
}

fn cells(quote: Quote, code: Code) -> List<Text> {
  if quote.line(code) is some(line) { return product_cells(line) }
  is_used = quote.awards.any(award => award.offer.deal is :coupon(coupon) and coupon.code == code)
  [code, if is_used { "Coupon, used" } else { "Coupon, not used" }, "", "", "", ""]
}

fn product_cells(line: Line) -> List<Text> {
  [
    line.product.code,
    line.product.name,
    line.quantity.with_commas(),
    dollars(line.product.price),
    if line.discount > 0 { "-{dollars(line.discount)}" } else { "" },
    dollars(line.due()),
  ]
}

// Says which offers the selected line's discount comes from.
fn selected_shares(state: App) {
  code = state.selected_code() else return
  shares =
    state.order.quote.shares_of(code).map(share => "{dollars(share.amount)} of {share.offer}")
  if not shares.is_empty() {
    ui.text("{code} gets {shares.join(", ")}", style: styles.muted)
  }
}

pub fn totals(subtotal: Usd, discount: Usd, total: Usd) {
  runs: List<Run> = [
    Run { text: "Subtotal {dollars(subtotal)}   " },
    Run { text: "Discount {dollars(discount)}   ", style: styles.saving },
    Run { text: "Total {dollars(total)}", style: styles.strong },
  ]
  ui.styled_text(runs, align: :right)
}
