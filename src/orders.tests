import ./entries { Refused }
import ./samples { cart_of, coffee_shop }

test "each line reprices the order, and one that's refused changes nothing" {
  var order = Order.new(Frozen.of(coffee_shop()))
  expect order.quote.total() == 0

  order.enter(Entry.parse("MUG 5"))
  expect order.quote.total() == 60.00

  order.enter(Entry.parse("MUG"))
  expect order.quote.total() == 57.00

  expect order.enter(Entry.parse(each("MUG -7", "TEAPOT"))) fails Refused { .. }
  expect order.cart == cart_of("MUG 6") and order.quote.total() == 57.00
}
