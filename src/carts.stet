// What the customer has asked for so far.
import ./products { Code, Quantity, max_quantity }

// Both fields are in the order of typing, which `==` ignores.
pub type Cart {
  pub readonly quantities: Map<Code, Quantity> = Map(),
  pub readonly coupons: Set<Code> = Set(),
}

// A number of units to add, or to take off if it's negative.
pub type Change = Int where -max_quantity <= it <= max_quantity

pub fn Cart.new() -> Cart { Cart {} }

pub fn Cart.is_empty(self) -> Bool { @quantities.is_empty() and @coupons.is_empty() }

pub fn Cart.quantity_of(self, code: Code) -> Int { @quantities.get(code) else 0 }

// Returns false, and changes nothing, if that would leave fewer than none or more than the limit.
pub fn Cart.add(edit self, code: Code, change: Change) -> Bool {
  claim result == (0 <= (old self).quantity_of(code) + change <= max_quantity)
  claim @quantity_of(code) == (old self).quantity_of(code) + if result { change } else { 0 }
  claim every other: Code {
    other == code or @quantities.get(other) == (old @quantities).get(other)
  }

  claim identical(@coupons, old @coupons)

  wanted = @quantity_of(code) + change
  if wanted == 0 {
    @quantities.retain((other, _) => other != code)
  } else {
    @quantities[code] = Quantity.of(wanted) else return false
  }

  true
}

pub fn Cart.add_coupon(edit self, code: Code) { @coupons.add(code) }
pub fn Cart.remove_coupon(edit self, code: Code) { @coupons.retain(other => other != code) }

// Returns the codes of the products and then of the coupons, each in the order of typing.
pub fn Cart.codes(self) -> List<Code> { @quantities.keys() + @coupons.keys() }

test "a code that's typed again adds to its line, which keeps its place" {
  var cart = Cart.new()
  expect cart.add("MUG", 2) and cart.add("BEANS", 1) and cart.add("MUG", 3)
  expect cart.codes() == ["MUG", "BEANS"] and cart.quantity_of("MUG") == 5
}

test "a line goes when its last unit does" {
  var cart = Cart.new()
  expect cart.add("MUG", 2) and not cart.add("MUG", -3) and cart.add("MUG", -2)
  expect cart.is_empty()
}
