import system { FakeDisk }
import ./desks { Desk, after_typing, form_for }
import ./money { Price }
import ./offers { Offer, QuantityBreak, Tier }
import ./products { Product, Quantity }
import ./shop { Shop }

with Fs, Disk, FileInfo, FileControl = FakeDisk.new()

test "the line that completes a bundle gives each item its share" {
  var desk = after_typing("kettle\rdripper\r")
  expect desk.shows("Subtotal $83.00 Discount $0.00 Total $83.00")

  desk.press("filter 2\r")
  expect desk.shows("KETTLE Gooseneck kettle 1 $59.00 -$9.28 $49.72")
  expect desk.shows("FILTER Paper filters 2 $5.99 -$0.94 $11.04")
  expect desk.shows("FILTER gets $0.94 of Pour-over kit")
  expect desk.shows("Subtotal $94.98 Discount $13.99 Total $80.99")
}

test "a coupon's row says whether it's used" {
  var desk = after_typing("save10\rgrinder\r")
  expect desk.shows("SAVE10 Coupon, not used")
  desk.press("mug\r")
  expect desk.shows("SAVE10 Coupon, used") and desk.shows("Total $91.00")
}

// Returns a desk for a shop of one product, which is half price.
fn half_price_desk(code: Code, price: Price, size: (Int, Int)) -> Desk {
  tiers: List<Tier> = [Tier { from: 1, each: Price(Usd.units(price.units / 2)) }]
  store = Shop {
    name: "Shop",
    products: [Product { code, name: "Two-group espresso machine", price }],
    offers: [Offer { name: "Sale", deal: :quantity_break(QuantityBreak { product: code, tiers }) }],
  }

  Desk { state: form_for(store), session: ui.Session.new(size) }
}

test "a long code doesn't cut off a line's amounts" {
  var desk = half_price_desk("ESPRESSO-MACHINE-2GRP-SS", 12_500, (each(80, 130), 24))
  desk.press("espresso-machine-2grp-ss 12\r")
  expect desk.shows("12 $12,500.00 -$75,000.00 $75,000.00") and desk.shows("ESPRESSO-MACHINE")
}

type CodeLength = Int where 1 <= it <= 60
type Columns = Int where 80 <= it <= 200

test "from 80 columns up, any line's amounts are shown whole" (
  length: CodeLength,
  columns: Columns,
  price: Price,
  quantity: Quantity,
) {
  (code, most) = (Code("X".repeat(length)), each(false, true))
  var desk = half_price_desk(code, if most { 1_000_000 } else { max(price, 0.02) }, (columns, 24))
  desk.press("{code} {if most { 99_999 } else { quantity }}\r")

  line = desk.state.order.quote.lines[0]
  amounts = "{dollars(line.product.price)} -{dollars(line.discount)} {dollars(line.due())}"
  expect desk.shows("{line.quantity.with_commas()} {amounts}")
}
