import ./samples { offer, quote_of }

fn discounts(quote: Quote) -> List<Usd> { quote.lines.map(line => line.discount) }

test "a bundle's saving is shared by its units, in proportion to their prices" {
  var quote = quote_of("KETTLE, FILTER 5, DRIPPER, MUG")
  expect quote.apply(offer("Pour-over kit"), 1)

  // The kit's $88.99 of goods cost $75. The mug and the four other packs of filters aren't in it.
  expect discounts(quote) == [3.77, 0.94, 9.28, 0.00]
  expect quote.subtotal() == 124.95 and quote.discount() == 13.99 and quote.total() == 110.96
}

test "one kettle can't be in two bundles, but two can" {
  kettles = each(1, 2)
  var quote = quote_of("KETTLE {kettles}, FILTER, DRIPPER, GRINDER, SCALE")
  expect quote.apply(offer("Pour-over kit"), 1)
  expect quote.apply(offer("Barista set"), 1) == (kettles == 2)
}

test "a bundle needs every one of its items" {
  var quote = quote_of("KETTLE, DRIPPER")
  expect not quote.apply(offer("Pour-over kit"), 1)
}

test "a unit in a bundle helps to reach a tier, but doesn't get its price" {
  var quote = quote_of("BEANS 4, GRINDER")
  expect quote.apply(offer("Fresh grind"), 1)
  expect not quote.apply(offer("Beans by the case"), 3)
  expect quote.apply(offer("Beans by the case"), 2) and quote.total() == 131.00
}

test "a product gets one quantity break, and another product can have its own" {
  var quote = quote_of("BEANS 4, MUG 6")
  by_the_case = offer("Beans by the case")
  expect quote.apply(by_the_case, 2)
  expect not quote.apply(Offer { ..by_the_case, name: each("Beans by the case", "Bean week") }, 2)
  expect quote.apply(offer("Office mugs"), 6)
}

test "a coupon is shared in proportion to what's left to pay" {
  var quote = quote_of("MUG 6, SCALE, SAVE10")
  expect quote.apply(offer("Office mugs"), 6)

  // Only $99 is left, but the minimum of $100 is measured at list prices.
  expect quote.apply(offer("Catalog coupon"), 1)
  expect quote.awards[1].shares == [5.76, 4.24] and quote.total() == 89.00
}

test "a coupon needs its code and its minimum" {
  var quote = quote_of(each("GRINDER 2", "GRINDER, SAVE10"))
  expect not quote.apply(offer("Catalog coupon"), 1)
}

test "a second exclusive offer or a second coupon is refused" {
  var quote = quote_of("GRINDER, KETTLE, SCALE, WELCOME, SAVE10")
  expect quote.apply(offer(each("Barista set", "Catalog coupon")), 1)
  expect not quote.apply(offer("Welcome coupon"), 1)
}
