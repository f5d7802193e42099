import ./samples

const mug = `{"code": "MUG", "name": "Mug", "price": 12}`

fn mistake_in(products: Str) -> Text {
  _ = Shop.parse(`{"name": "Shop", "products": [` + products + "]}") catch e { return e.message }
  "no mistake"
}

test "the sample shop is read" {
  coffee = samples.coffee_shop()
  expect coffee.product("KETTLE")?.price == 59.00 and coffee.product("TEAPOT") is none
}

test "a code belongs to one product" {
  expect mistake_in(mug) == "no mistake"
  expect mistake_in("{mug}, {mug}") == "the code MUG is used twice"
}

test "a code has to be one that can be typed" {
  code = each("", "mug", "BIG MUG", "-MUG")
  expect mistake_in(mug.replace("MUG", code)).contains("products[0].code")
}

test "a price is a whole number of cents, within the limits" {
  price = each("-1", "0.001", "1000000.01")
  expect mistake_in(mug.replace("12", price)).contains("products[0].price")
}
