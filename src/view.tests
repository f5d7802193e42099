import system { FakeDisk }
import ./desks { Desk, after_typing, form_for }
import ./folders { saved_order }
import ./keyboard {
  backspace, clear_field, ctrl_c, ctrl_n, ctrl_o, ctrl_q, ctrl_r, ctrl_s, ctrl_t, ctrl_x, delete,
  escape, page_down, up,
}
import ./money { Price, Usd }
import ./offers { Offer, QuantityBreak, Tier }
import ./products { Code, Product, Quantity }
import ./samples { best_quote, cart_of, coffee_shop }
import ./shop { Shop }

with Fs, Disk, FileInfo, FileControl = FakeDisk.new()

test "the line that completes a bundle gives each item its share" {
  var desk = after_typing("kettle\rdripper\r")
  expect desk.shows("Subtotal $83.00 Discount $0.00 Total $83.00")

  desk.press("filter 2\r")
  expect desk.shows("KETTLE Gooseneck kettle 1 $59.00 -$9.28 $49.72")
  expect desk.shows("FILTER Paper filters 2 $5.99 -$0.94 $11.04")
  expect desk.shows("FILTER gets $0.94 of Pour-over kit")
  expect desk.shows("Subtotal $94.98 Discount $13.99 Total $80.99")
}

test "a coupon's row says whether it's used" {
  var desk = after_typing("save10\rgrinder\r")
  expect desk.shows("SAVE10 Coupon, not used")
  desk.press("mug\r")
  expect desk.shows("SAVE10 Coupon, used") and desk.shows("Total $91.00")
}

test "a line that's refused stays to be corrected, and Escape drops it" {
  var desk = after_typing("mugg\r")
  expect desk.shows("No product or coupon is called MUGG.") and desk.state.order.cart.is_empty()
  desk.press("{backspace}\r")
  expect desk.state.order.cart == cart_of("MUG") and not desk.shows("No product")
  desk.press("cup\r{escape}")
  expect desk.state.typed == "" and not desk.shows("No product")
}

test "single keys change and remove the selected line" {
  expect after_typing("mug\rbeans\r+++-").state.order.cart == cart_of("MUG, BEANS 3")
  expect after_typing("mug 5\rbeans\r{up}{delete}+").state.order.cart == cart_of("BEANS 2")
  expect after_typing("mug\rwelcome\r{delete}").state.order.cart == cart_of("MUG")
  expect after_typing("+-{delete}").state.order.cart.is_empty()
}

test "a minus in a typed line isn't a command" {
  expect after_typing("mug 5\rbeans\rmug -2\r").state.order.cart == cart_of("MUG 3, BEANS")
}

test "an empty order shows each offer's terms" {
  desk = Desk.new()
  expect desk.shows("Barista set 1 GRINDER + 1 KETTLE + 1 SCALE for $160.00 (exclusive)")
  expect desk.shows("Beans by the case BEANS at $13.00 from 4, $11.50 from 12")
  expect desk.shows("Welcome coupon 15% off with code WELCOME (exclusive)")
  expect desk.shows("Catalog coupon $10.00 off $100.00 or more with code SAVE10")
}

test "the winners and the losers are shown, on a narrow screen or a wide one" {
  var desk = Desk.new(each((80, 24), (140, 30)))
  desk.press("kettle\rdripper\rfilter\rgrinder\rscale\r")
  expect desk.shows("WON Barista set Saves $30.00 on 1 bundle.")
  expect desk.shows("LOST Pour-over kit Its KETTLE went to Barista set.")
}

// Returns a desk for a shop of one product, which is half price.
fn half_price_desk(code: Code, price: Price, size: (Int, Int)) -> Desk {
  tiers: List<Tier> = [Tier { from: 1, each: Price(Usd.units(price.units / 2)) }]
  store = Shop {
    name: "Shop",
    products: [Product { code, name: "Two-group espresso machine", price }],
    offers: [Offer { name: "Sale", deal: :quantity_break(QuantityBreak { product: code, tiers }) }],
  }

  Desk { state: form_for(store), session: ui.Session.new(size) }
}

test "a long code doesn't cut off a line's amounts" {
  var desk = half_price_desk("ESPRESSO-MACHINE-2GRP-SS", 12_500, (each(80, 130), 24))
  desk.press("espresso-machine-2grp-ss 12\r")
  expect desk.shows("12 $12,500.00 -$75,000.00 $75,000.00") and desk.shows("ESPRESSO-MACHINE")
}

type CodeLength = Int where 1 <= it <= 60
type Columns = Int where 80 <= it <= 200

test "from 80 columns up, any line's amounts are shown whole" (
  length: CodeLength,
  columns: Columns,
  price: Price,
  quantity: Quantity,
) {
  (code, most) = (Code("X".repeat(length)), each(false, true))
  var desk = half_price_desk(code, if most { 1_000_000 } else { max(price, 0.02) }, (columns, 24))
  desk.press("{code} {if most { 99_999 } else { quantity }}\r")

  line = desk.state.order.quote.lines[0]
  amounts = "{dollars(line.product.price)} -{dollars(line.discount)} {dollars(line.due())}"
  expect desk.shows("{line.quantity.with_commas()} {amounts}")
}

test "Page Down reaches the offers that don't fit" {
  var desk = Desk.new((80, 16))
  expect not desk.shows("Catalog coupon")
  desk.press(page_down)
  expect desk.shows("Catalog coupon")
}

test "the offer that's cheapest to unlock is listed first" {
  desk = after_typing("press\rmug 2\rwelcome\r")
  expect desk.shows("Breakfast for two Add 1 BEANS to get it, for $2.59 more.")
  names = desk.state.standings.map(standing => standing.offer.name)
  expect names[..2] == ["Welcome coupon", "Breakfast for two"]
}

test "saving shows the refund prices, and starts a new order" {
  var desk = after_typing("mug 3\rwelcome\rfilter 7\r{ctrl_s}Ann-Marie\r")
  expect desk.shows("Order 1 is saved") and desk.shows("Ann-Marie")
  expect desk.shows("7 FILTER Paper filters $41.93 - $6.29 = $35.64")
  expect desk.shows("Refund 6 at $5.09, then 1 at $5.10")
  expect saved_order(1).total == 66.24

  desk.press("\rmug\r{ctrl_s}\r")
  expect desk.shows("Order 2 is saved") and not desk.shows("Ann-Marie")
  expect saved_order(2).total == 12.00
}

test "an order isn't saved with no goods, or with a line half typed" {
  expect after_typing("welcome\r{ctrl_s}").shows("There's nothing to save yet.")
  expect after_typing("mug\rbeans 2{ctrl_s}").shows("Enter or clear the line")
}

test "the customer's name outlasts the save box, but not its order" {
  var desk = after_typing("mug\r{ctrl_s}Bob{escape}")
  desk.press("scale\r{ctrl_s}")
  expect desk.shows("Total $54.00") and desk.shows("Bob")
  desk.press(escape)
  desk.press("{ctrl_n}ymug\r{ctrl_s}")
  expect desk.shows("Customer's name (optional)") and not desk.shows("Bob")
}

test "an order is discarded only after a Y" {
  var desk = after_typing("mug\r{ctrl_n}\r+n")
  expect desk.state.order.cart == cart_of("MUG") and desk.state.dialog is none
  desk.press("{ctrl_n}y")
  expect desk.state.order.cart.is_empty() and not desk.session.has_quit()
}

test "quitting asks first if there's an order to lose" {
  expect after_typing(ctrl_q).session.has_quit()

  var desk = after_typing("mug\r" + each(ctrl_q, ctrl_c, "{ctrl_s}{ctrl_c}"))
  expect desk.shows("Discard it and quit?") and not desk.session.has_quit()
  desk.press("Y")
  expect desk.session.has_quit()
}

test "part of a name finds a product, and Tab fills in its code" {
  var desk = after_typing("french")
  expect desk.shows("Tab: PRESS French press $34.95")
  desk.press("\t2\r")
  expect desk.state.order.cart == cart_of("PRESS 2")
}

table Keys  | text: Str {
  beans     | "beans 3\r"
  grinder   | "grinder\r"
  set       | "kettle\rscale\r"
  bulk      | "beans 99999\r"
  coupons   | "welcome\rsave10\r"
  stray     | "é"
  more      | "+"
  fewer     | "-"
  previous  | up
  remove    | delete
  scroll    | page_down
  complete  | "\t"
  enter     | "\r"
  back      | escape
  yes       | "y"
  save      | ctrl_s
  compare   | ctrl_t
  look_up   | "{ctrl_o}1"
  find      | "{ctrl_o}{clear_field}a\r"
  save_as   | "{ctrl_s}Ann\r"
  take_back | ctrl_r
  void      | ctrl_x
  to_void   | "mug\r{ctrl_s}\r{ctrl_r}mug\r{ctrl_s}{ctrl_x}1\r"
  new_order | ctrl_n
}

test "whatever is pressed, the form has the price of its cart" (
  steps: [Keys; 20],
  columns: u8,
  rows: u8,
) {
  var desk = Desk.new((1 + Int(columns), 1 + rows % 50))
  store = coffee_shop()
  for step in steps {
    desk.press(step.text)
    expect desk.state.order.quote == best_quote(store, desk.state.order.cart)
    expect desk.state.order.cart.is_empty() or desk.state.selected_code() is not none
  }
}
