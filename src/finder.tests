import ./samples { coffee_shop }

fn codes_for(store: Shop, text: Str) -> Text {
  matches(store, text).map(product => Text(product.code)).join(" ")
}

test "codes come before names, and case doesn't matter" {
  expect codes_for(coffee_shop(), "bean") == "BEANS DECAF"
  expect codes_for(coffee_shop(), " FRENCH p") == "PRESS"
  expect codes_for(coffee_shop(), each("", " ", "teapot")) == ""
}

test "a product's name is found by one that looks the same" {
  var store = coffee_shop()
  store.products.push(Product { code: "BD", name: "Baker’s\u{a0}dozen", price: 20 })
  expect codes_for(store, each("baker's dozen", "BAKER‘S  D")) == "BD"
  expect codes_for(store, each("bakers", "baker'sdozen", "\u{a0}")) == ""
}

test "an exact code comes before a longer one" {
  var store = coffee_shop()
  store.products.insert(0, Product { code: "MUG-XL", name: "Tankard", price: 20 })
  expect codes_for(store, "mug") == "MUG MUG-XL"
}
