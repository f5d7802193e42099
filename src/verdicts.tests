import ./offers { Coupon }
import ./samples { coffee_shop, quote_of }
import ./small_shops { Sketch }
import ./wording

fn explain(offer: Offer, all_offers: [Offer], lines: Str) -> Text {
  start = quote_of(lines)
  match judge(offer, all_offers, start, pricing.cheapest(all_offers, start)) {
    :won(award) => wording.win(award)
    :lost(loss) => wording.loss(loss)
    :not_qualified => "not qualified"
  }
}

fn verdict_on(name: Str, lines: Str) -> Text {
  explain(samples.offer(name), coffee_shop().offers, lines)
}

test "a winner says what it saves" {
  lines = "GRINDER 2, BEANS 7, SAVE10"
  expect verdict_on("Fresh grind", lines) == "Saves $26.00 on 2 bundles."
  expect verdict_on("Beans by the case", lines) == "Saves $4.50 on 3 BEANS."
  expect verdict_on("Catalog coupon", lines) == "Saves $10.00."
  expect verdict_on("Welcome coupon", lines) == "not qualified"
}

test "a loser names what beat it, and by how much" {
  expect verdict_on("Pour-over kit", "KETTLE, DRIPPER, FILTER, GRINDER, SCALE")
    == "Its KETTLE went to Barista set. Using it would cost $16.01 more."
  expect verdict_on("Beans by the case", "GRINDER 2, BEANS 4")
    == "Its BEANS went to Fresh grind. Using it would cost $10.00 more."
  expect verdict_on("Welcome coupon", "KETTLE, GRINDER, SCALE, WELCOME")
    == "It and Barista set are both exclusive. Using it would cost $1.50 more."
  expect verdict_on("Catalog coupon", "SCALE 3, WELCOME, SAVE10")
    == "Only one coupon counts, and Welcome coupon won. Using it would cost $8.90 more."
}

test "an offer that would change nothing isn't used" {
  gift = Offer { name: "Gift", deal: :coupon(Coupon { code: "WELCOME", off: :percent(1) }) }
  start = Quote.at_list_price(coffee_shop(), samples.cart_of("WELCOME"))
  expect pricing.cheapest([gift], start).awards.is_empty()
  expect explain(gift, [gift], "WELCOME")
    == "There's nothing left for it to save. Using it would cost the same."
}

test "no loser would have been cheaper, and each has a real reason" (sketch: Sketch) {
  store = sketch.shop()
  start = Quote.at_list_price(store, sketch.cart())
  best = pricing.cheapest(store.offers, start)
  for offer in store.offers {
    match judge(offer, store.offers, start, best) {
      :won(award) => expect award.saving > 0
      :not_qualified => expect not start.qualifies_for(offer)
      :lost(loss) => {
        expect loss.extra >= 0
        if loss.reason is :nothing_to_save { expect loss.extra == 0 }
        if loss.reason is :units_taken(_, takers) { expect not takers.is_empty() }
      }
    }
  }
}
