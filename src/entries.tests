import ./samples { cart_of, coffee_shop }

// Returns why the line is refused for an order of two mugs and a coupon.
fn refusal(typed: Str) -> Text {
  var cart = cart_of("MUG 2, WELCOME")
  Entry.parse(typed).apply(coffee_shop(), edit cart) catch e { return e.message }
  "accepted"
}

test "case and spaces don't matter, and the quantity is 1 unless it's given" {
  expect Entry.parse("  mug   3 ") == Entry { code: "MUG", change: 3 }
  expect Entry.parse("Mug") == Entry { code: "MUG", change: 1 }
}

test "a minus takes off units or a coupon" {
  expect cart_of("MUG 5, WELCOME, MUG -2, WELCOME -1") == cart_of("MUG 3")
}

test "a line that's refused says why" {
  expect refusal(each("", "MUG 2 3")) == "Type a code and a quantity, as in MUG 2."
  expect refusal("cup") == "No product or coupon is called CUP."
  expect refusal("m?g") == "No product or coupon is called M?G."
  expect refusal("MUG -3") == "The order has 2 of MUG."
  expect refusal("MUG 99997") == "accepted"
  expect refusal("MUG 99998") == "A line can't have more than 99,999 units."
  expect refusal("SAVE10 -1") == "SAVE10 isn't on the order."
  expect refusal(each("WELCOME", "SAVE10 2")) == "A coupon counts only once."
}

test "a quantity is a whole number within the limit" {
  quantity = each("0", "1.5", "two", "100000", "-100000", "99999999999999999999")
  expect refusal("MUG {quantity}").starts_with("A quantity is 1 to 99,999")
}

test "no text makes it panic" (typed: Text) { _ = refusal(typed) }
