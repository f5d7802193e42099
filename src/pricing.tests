import ./carts { Cart }
import ./samples { coffee_shop, quote_of }
import ./shop { Shop }
import ./small_shops { Sketch }

fn priced(lines: Str) -> Quote { cheapest(coffee_shop().offers, quote_of(lines)) }

fn winners(lines: Str) -> Text {
  priced(lines).awards.map(award => Text(award.offer.name)).join(", ")
}

test "an order with no offers costs its list price" {
  expect priced("").total() == 0 and priced("MUG 2").total() == 24.00
}

test "of two bundles that need the same kettle, the one that saves more wins" {
  expect winners("KETTLE, DRIPPER, FILTER, GRINDER, SCALE") == "Barista set"
}

test "an exclusive bundle and an exclusive coupon take turns as the order grows" {
  expect winners("KETTLE, GRINDER, SCALE, WELCOME") == "Barista set"
  expect winners("KETTLE, GRINDER, SCALE, WELCOME, MUG") == "Welcome coupon"
}

test "a coupon that isn't exclusive goes on top of an exclusive bundle" {
  lines = "KETTLE, GRINDER, SCALE, WELCOME, SAVE10"
  expect winners(lines) == "Barista set, Catalog coupon" and priced(lines).total() == 150.00
}

test "the order of typing changes neither the total nor any share" {
  expect priced("MUG 3, WELCOME, BEANS 5, PRESS, GRINDER, MUG 4").lines
    == priced("GRINDER, MUG 7, PRESS, BEANS 6, WELCOME, BEANS -1").lines
}

const a_and_b = `{"type": "bundle", "items": {"A": 1, "B": 1}, "price": 15}`
const a_at_five = `{"type": "quantity_break", "product": "A", "tiers": [{"from": 1, "each": 5}]}`

fn plain(deal: Str) -> Text { `"deal": ` + deal }

// Prices an order of A and B, at $10 each, with every coupon. The offers are named by their
// positions, from 1.
fn winners_among(listed: [Text]) -> Text {
  products = `[{"code": "A", "name": "A", "price": 10}, {"code": "B", "name": "B", "price": 10}]`
  named = List.filled_by(listed.size, at => "\{\"name\": \"{at + 1}\", {listed[at]}}")
  source = "\{\"name\": \"Shop\", \"products\": {products}, \"offers\": [{named.join(", ")}]}"
  store = Shop.parse(source) catch e { panic("{e.message}") }
  var cart = Cart.new()
  expect cart.add("A", 1) and cart.add("B", 1)
  for code in store.coupon_codes() { cart.add_coupon(code) }
  best = cheapest(store.offers, Quote.at_list_price(store, cart))
  best.awards.map(award => Text(award.offer.name)).sorted().join(", ")
}

test "a tie between a bundle and a quantity break goes to the one that's listed first" {
  expect winners_among([plain(a_and_b), plain(a_at_five)]) == "1"
  expect winners_among([plain(a_at_five), plain(a_and_b)]) == "1"
}

// The model below is written from the spec and NOTES.md, and shares no code with the program. It
// tries every number of uses of every offer.

// Returns the total in cents when each offer is used this many times, or none if that isn't
// allowed.
fn model_total(store: Shop, cart: Cart, uses: [Int]) -> Int? {
  var loose =
    Map.of(store.products, product => (product.code, cart.quantities.get(product.code) else 0))
  ordered = copy loose
  list_total = store.products.sum(product => product.price.units * ordered[product.code])
  var total = 0, exclusives = 0, coupons = List<offers.Coupon>(), on_break = Set<Text>()
  for at, offer in store.offers {
    if uses[at] == 0 { continue }
    if offer.is_exclusive { exclusives += 1 }
    match offer.deal {
      :bundle(bundle) => {
        for code, needed in bundle.items { loose[code] -= needed * uses[at] }
        total += bundle.price.units * uses[at]
      }
      :quantity_break(terms) => {
        if on_break.has(terms.product) { return none }
        on_break.add(terms.product)
        reached = terms.tiers.filter(tier => ordered[terms.product] >= tier.from)
        total += uses[at] * try reached.map(tier => tier.each.units).min()
        loose[terms.product] -= uses[at]
      }
      :coupon(coupon) => {
        if not cart.coupons.has(coupon.code) or list_total < coupon.min_spend.units { return none }
        coupons.push(coupon)
      }
    }
  }

  if exclusives > 1 or coupons.size > 1 or loose.any((_, units) => units < 0) { return none }
  total += store.products.sum(product => product.price.units * loose[product.code])
  match coupons.first()?.off {
    none => total
    some(:amount(amount)) => max(total - amount.units, 0)
    some(:percent(percent)) => total - (total * percent + 50) / 100
  }
}

data Tried { uses: List<Int>, total: Int }

fn model_combinations(store: Shop, cart: Cart) -> List<Tried> {
  var allowed: List<List<Int>> = [List.filled(store.offers.size, 0)]
  for at, offer in store.offers {
    for uses in copy allowed {
      for times in 1..=(if offer.deal is :coupon(_) { 1 } else { 6 }) {
        var more = copy uses
        more[at] = times
        if model_total(store, cart, more) is none { break }
        allowed.push(more)
      }
    }
  }

  allowed.map(uses => Tried {
    uses,
    total: model_total(store, cart, uses) else panic("it's allowed"),
  })
}

fn uses_in(quote: Quote, store: Shop) -> List<Int> {
  store.offers.map(offer => Int(quote.award(offer)?.times else 0))
}

test "the total is the lowest of all the permitted combinations" (sketch: Sketch) {
  (store, cart) = (sketch.shop(), sketch.cart())
  best = cheapest(store.offers, Quote.at_list_price(store, cart))
  expect best.total().units == model_combinations(store, cart).map(tried => tried.total).min()
  expect model_total(store, cart, uses_in(best, store)) == best.total().units
  expect best.awards.all(award => award.saving > 0)
}

test "an offer's own total is the lowest of the combinations that use it" (sketch: Sketch) {
  (store, cart) = (sketch.shop(), sketch.cart())
  everything = model_combinations(store, cart)
  for at, offer in store.offers {
    using = everything.filter(tried => tried.uses[at] > 0)
    found = cheapest_with(store.offers, Quote.at_list_price(store, cart), offer)
    expect found?.total().units == using.map(tried => tried.total).min()
  }
}
