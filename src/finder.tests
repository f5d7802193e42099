import ./samples { coffee_shop }

fn codes_for(store: Shop, text: Str) -> Text {
  matches(store, text).map(product => Text(product.code)).join(" ")
}

test "codes come before names, and case doesn't matter" {
  expect codes_for(coffee_shop(), "bean") == "BEANS DECAF"
  expect codes_for(coffee_shop(), " FRENCH p") == "PRESS"
  expect codes_for(coffee_shop(), each("", " ", "teapot")) == ""
}

test "an exact code comes before a longer one" {
  var store = coffee_shop()
  store.products.insert(0, Product { code: "MUG-XL", name: "Tankard", price: 20 })
  expect codes_for(store, "mug") == "MUG MUG-XL"
}
