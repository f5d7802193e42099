import ./pricing
import ./samples { receipt_for }
import ./small_shops { Sketch }

test "an item has its share of each offer, and a refund for each unit" {
  beans = receipt_for("GRINDER, BEANS 7, SAVE10").items[0]
  expect beans.shares == [
    Share { offer: "Fresh grind", amount: 3.19 },
    Share { offer: "Beans by the case", amount: 7.50 },
    Share { offer: "Catalog coupon", amount: 5.34 },
  ]
  expect beans.paid == 85.47 and beans.refunds == [Refund { units: 7, each: 12.21 }]
}

test "the odd cents go to the last units" {
  expect refunds_for(10, 3) == [Refund { units: 2, each: 3.33 }, Refund { units: 1, each: 3.34 }]
  expect refunds_for(0, 2) == [Refund { units: 2, each: 0 }]
}

test "a file whose amounts don't add up is refused" {
  saved = json.encode(receipt_for("MUG 2"))
  field = each("subtotal", "total", "paid", "each", "price")
  expect json.try_decode<Receipt>(saved) is not none
  expect json.try_decode<Receipt>(saved.replace("\"{field}\":", "\"{field}\":1")) is none
}

test "a receipt reads back, and its shares add up both ways" (sketch: Sketch) {
  store = sketch.shop()
  quote = pricing.cheapest(store.offers, Quote.at_list_price(store, sketch.cart()))
  receipt = Receipt.of(quote, samples.heading("an order"))
  expect json.decode_saved<Receipt>(json.encode(receipt)) == receipt

  for item in receipt.items {
    expect item.shares.sum(share => share.amount) == item.discount
  }

  shares = receipt.items.flat_map(item => item.shares)
  for award in quote.awards {
    expect shares.filter(share => share.offer == award.offer.name).sum(share => share.amount)
      == award.saving
  }
}
