import ./samples

const mug = `{"code": "MUG", "name": "Mug", "price": 12}`

fn mistake_in(products: Str) -> Text {
  _ = Shop.parse(`{"name": "Shop", "products": [` + products + "]}") catch e { return e.message }
  "no mistake"
}

test "the sample shop is read" {
  coffee = samples.coffee_shop()
  expect coffee.product("KETTLE")?.price == 59.00 and coffee.product("TEAPOT") is none
}

test "a code belongs to one product" {
  expect mistake_in(mug) == "no mistake"
  expect mistake_in("{mug}, {mug}") == "the code MUG is used twice"
}

test "a code has to be one that can be typed" {
  code = each("", "mug", "BIG MUG", "-MUG")
  expect mistake_in(mug.replace("MUG", code)).contains("products[0].code")
}

test "a price is a whole number of cents, within the limits" {
  price = each("-1", "0.001", "1000000.01")
  expect mistake_in(mug.replace("12", price)).contains("products[0].price")
}

fn mistake_in_deal(deal: Str) -> Text {
  mistake_in(mug + `], "offers": [{"name": "Sale", "deal": {` + deal + "}}")
}

fn bundle(items: Str, price: Str) -> Text {
  `"type": "bundle", "items": {` + items + `}, "price": ` + price
}

fn tiers(list: [(Int, Int)]) -> Text {
  written = list.map(((from, price)) => "\{\"from\": {from}, \"each\": {price}}")
  `"type": "quantity_break", "product": "MUG", "tiers": [` + written.join(", ") + "]"
}

fn coupon(code: Str, off: Str) -> Text { `"type": "coupon", "code": "` + code + `", "off": ` + off }

test "a bundle is made of the shop's products, and saves something" {
  expect mistake_in_deal(bundle(`"MUG": 2`, "23.99")) == "no mistake"
  expect mistake_in_deal(bundle(`"MUG": 2`, "24"))
    == "Sale: it has to cost less than its items do apart, $24.00"
  expect mistake_in_deal(bundle("", "0")).contains("has to cost less")
  expect mistake_in_deal(bundle(`"CUP": 2`, "1")) == "Sale: there's no product CUP"
  expect mistake_in_deal(bundle(each(`"MUG": 0`, `"MUG": 1, "MUG": 1`), "1")) != "no mistake"
}

test "each tier needs more units than the last, and costs less" {
  expect mistake_in_deal(tiers([(2, 11), (5, 10)])) == "no mistake"
  expect mistake_in_deal(tiers([])) == "Sale: it has no tiers"
  expect mistake_in_deal(tiers([(2, 11), (2, 10)])) == "Sale: its tiers' quantities have to go up"
  expect mistake_in_deal(tiers([(2, 12)])) == "Sale: from 2, it has to cost less than $12.00 each"
  expect mistake_in_deal(tiers([(2, 10), (5, 11)])).contains("less than $10.00 each")
}

test "a coupon has a code of its own, and takes something off" {
  expect mistake_in_deal(coupon("TEN", `{"percent": 10}`)) == "no mistake"
  expect mistake_in_deal(coupon("MUG", `{"percent": 10}`)) == "the code MUG is used twice"
  expect mistake_in_deal(coupon("TEN", `{"amount": 0}`)) == "Sale: it takes nothing off"
  expect mistake_in_deal(coupon("TEN", `{"percent": 101}`)).contains("offers[0].deal.off")
}

test "a slip can't quietly drop an offer's exclusive mark, or confuse two offers" {
  sample = samples.shop_file.utf8_lossy()
  expect Shop.parse(sample.replace("is_exclusive", "exclusive")) fails Mistake { .. }
  expect Shop.parse(sample.replace("Office mugs", "Fresh grind")) fails Mistake {
    message: "the offer name Fresh grind is used twice",
  }
}
