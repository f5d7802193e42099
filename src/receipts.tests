import ./samples { best_quote, receipt_for }
import ./small_shops { Sketch }

test "an item has its share of each offer, and a refund for each unit" {
  beans = receipt_for("GRINDER, BEANS 7, SAVE10").items[0]
  expect beans.shares == [
    Share { offer: "Fresh grind", amount: 3.19 },
    Share { offer: "Beans by the case", amount: 7.50 },
    Share { offer: "Catalog coupon", amount: 5.34 },
  ]
  expect beans.paid == 85.47 and beans.refunds == [Refund { units: 7, each: 12.21 }]
}

test "the odd cents go to the last units" {
  expect refunds_for(10, 3) == [Refund { units: 2, each: 3.33 }, Refund { units: 1, each: 3.34 }]
  expect refunds_for(0, 2) == [Refund { units: 2, each: 0 }]
}

test "a file whose amounts don't add up is refused" {
  saved = json.encode(receipt_for("MUG 2"))
  field = each("subtotal", "total", "paid", "each", "price")
  expect json.try_decode<Receipt>(saved) is not none
  expect json.try_decode<Receipt>(saved.replace("\"{field}\":", "\"{field}\":1")) is none
}

test "a file whose shares don't add up to an item's discount is refused" {
  saved = json.encode(receipt_for("MUG 6"))
  share = `{"offer":"Office mugs","amount":15.00}`
  expect saved.contains(share) and json.try_decode<Receipt>(saved) is not none

  too_much = share.replace("15.00", "15.01")
  wrong = each("", too_much, "{share},{share}", "{too_much},{share.replace("15.00", "-0.01")}")
  expect json.try_decode<Receipt>(saved.replace(share, wrong)) is none
}

test "a file that would charge for a return is refused, even if its refunds add up" {
  saved = json.encode(receipt_for("MUG 2"))
  refund = `{"units":2,"each":12.00}`
  wrong = `{"units":1,"each":-1.00},{"units":1,"each":25.00}`
  expect saved.contains(refund) and json.try_decode<Receipt>(saved.replace(refund, wrong)) is none
}

// The first release wrote this, before the shares were checked.
const early_order = """
  \{"heading": \{"id": "226bd4c4", "customer": "Ann", "saved_at": "2027-01-06T06:58:32.232583Z"},
   "items": [
    \{"code": "BEANS", "name": "House beans, 12 oz", "quantity": 5, "price": 14.50,
     "discount": 13.57, "paid": 58.93,
     "shares": [\{"offer": "Beans by the case", "amount": 7.50},
                \{"offer": "Catalog coupon", "amount": 6.07}],
     "refunds": [\{"units": 2, "each": 11.78}, \{"units": 3, "each": 11.79}]},
    \{"code": "SCALE", "name": "Brewing scale", "quantity": 1, "price": 42.00,
     "discount": 3.93, "paid": 38.07,
     "shares": [\{"offer": "Catalog coupon", "amount": 3.93}],
     "refunds": [\{"units": 1, "each": 38.07}]}],
   "subtotal": 114.50, "discount": 17.50, "total": 97.00}
  """

test "an order that the first release saved is still read" {
  expect json.decode_saved<Receipt>(early_order).items
    == receipt_for("BEANS 5, SAVE10, SCALE").items
}

test "a receipt reads back, and its shares add up both ways" (sketch: Sketch) {
  store = sketch.shop()
  quote = best_quote(store, sketch.cart())
  receipt = Receipt.of(quote, samples.heading("an order"))
  expect json.decode_saved<Receipt>(json.encode(receipt)) == receipt

  for item in receipt.items {
    expect item.shares.sum(share => share.amount) == item.discount
  }

  shares = receipt.items.flat_map(item => item.shares)
  for award in quote.awards {
    expect shares.filter(share => share.offer == award.offer.name).sum(share => share.amount)
      == award.saving
  }
}
