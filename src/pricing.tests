import ./carts { Cart }
import ./samples { best_quote, priced }
import ./shop { Shop }
import ./small_shops { Sketch }

fn winners(lines: Str) -> Text {
  priced(lines).awards.map(award => Text(award.offer.name)).join(", ")
}

test "an order with no offers costs its list price" {
  expect priced("").total() == 0 and priced("MUG 2").total() == 24.00
}

test "of two bundles that need the same kettle, the one that saves more wins" {
  expect winners("KETTLE, DRIPPER, FILTER, GRINDER, SCALE") == "Barista set"
}

test "an exclusive bundle and an exclusive coupon take turns as the order grows" {
  expect winners("KETTLE, GRINDER, SCALE, WELCOME") == "Barista set"
  expect winners("KETTLE, GRINDER, SCALE, WELCOME, MUG") == "Welcome coupon"
}

test "a coupon that isn't exclusive goes on top of an exclusive bundle" {
  lines = "KETTLE, GRINDER, SCALE, WELCOME, SAVE10"
  expect winners(lines) == "Barista set, Catalog coupon" and priced(lines).total() == 150.00
}

test "the order of typing changes neither the total nor any share" {
  expect priced("MUG 3, WELCOME, BEANS 5, PRESS, GRINDER, MUG 4").lines
    == priced("GRINDER, MUG 7, PRESS, BEANS 6, WELCOME, BEANS -1").lines
}

const a_and_b = `{"type": "bundle", "items": {"A": 1, "B": 1}, "price": 15}`
const a_at_five = `{"type": "quantity_break", "product": "A", "tiers": [{"from": 1, "each": 5}]}`
const five_off = `{"type": "coupon", "code": "FIVE", "off": {"amount": 5}}`
const a_for_eight = `{"type": "bundle", "items": {"A": 1}, "price": 8}`
const b_for_seven = `{"type": "bundle", "items": {"B": 1}, "price": 7}`

fn plain(deal: Str) -> Text { `"deal": ` + deal }
fn exclusive(deal: Str) -> Text { `"is_exclusive": true, "deal": ` + deal }

// Prices an order of A and B, at $10 each, with every coupon. The offers are named by their
// positions, from 1.
fn winners_among(listed: [Text]) -> Text {
  products = `[{"code": "A", "name": "A", "price": 10}, {"code": "B", "name": "B", "price": 10}]`
  named = List.filled_by(listed.size, at => "\{\"name\": \"{at + 1}\", {listed[at]}}")
  source = "\{\"name\": \"Shop\", \"products\": {products}, \"offers\": [{named.join(", ")}]}"
  store = Shop.parse(source) catch e { panic("{e.message}") }
  var cart = Cart.new()
  expect cart.add("A", 1) and cart.add("B", 1)
  for code in store.coupon_codes() { cart.add_coupon(code) }
  best = best_quote(store, cart)
  best.awards.map(award => Text(award.offer.name)).sorted().join(", ")
}

test "a tie between a bundle and a quantity break goes to the one that's listed first" {
  expect winners_among([plain(a_and_b), plain(a_at_five)]) == "1"
  expect winners_among([plain(a_at_five), plain(a_and_b)]) == "1"
}

test "a tie between exclusive offers goes to the one that's listed first, whatever their kinds" {
  (first, second) = (each(a_and_b, a_at_five, five_off), each(a_and_b, a_at_five, five_off))
  expect winners_among([exclusive(first), exclusive(second.replace("FIVE", "OTHER"))]) == "1"
}

test "an exclusive offer wins a tie with two others, wherever it's listed" {
  expect winners_among([exclusive(a_and_b), plain(a_for_eight), plain(b_for_seven)]) == "1"
  expect winners_among([plain(a_for_eight), plain(b_for_seven), exclusive(a_and_b)]) == "3"
}

test "when no offer is exclusive, the shop's order matters and the number of offers doesn't" {
  expect winners_among([plain(a_and_b), plain(a_for_eight), plain(b_for_seven)]) == "1"
  expect winners_among([plain(a_for_eight), plain(a_and_b), plain(b_for_seven)]) == "1, 3"
}

// The model below is written from the spec and NOTES.md, and shares no code with the program. It
// tries every number of uses of every offer.

// Returns the total in cents when each offer is used this many times, or none if that isn't
// allowed.
fn model_total(store: Shop, cart: Cart, uses: [Int]) -> Int? {
  var loose =
    Map.of(store.products, product => (product.code, cart.quantities.get(product.code) else 0))
  ordered = copy loose
  list_total = store.products.sum(product => product.price.units * ordered[product.code])
  var total = 0, exclusives = 0, coupons = List<offers.Coupon>(), on_break = Set<Text>()
  for at, offer in store.offers {
    if uses[at] == 0 { continue }
    if offer.is_exclusive { exclusives += 1 }
    match offer.deal {
      :bundle(bundle) => {
        for code, needed in bundle.items { loose[code] -= needed * uses[at] }
        total += bundle.price.units * uses[at]
      }
      :quantity_break(terms) => {
        if on_break.has(terms.product) { return none }
        on_break.add(terms.product)
        reached = terms.tiers.filter(tier => ordered[terms.product] >= tier.from)
        total += uses[at] * try reached.map(tier => tier.each.units).min()
        loose[terms.product] -= uses[at]
      }
      :coupon(coupon) => {
        if not cart.coupons.has(coupon.code) or list_total < coupon.min_spend.units { return none }
        coupons.push(coupon)
      }
    }
  }

  if exclusives > 1 or coupons.size > 1 or loose.any((_, units) => units < 0) { return none }
  total += store.products.sum(product => product.price.units * loose[product.code])
  match coupons.first()?.off {
    none => total
    some(:amount(amount)) => max(total - amount.units, 0)
    some(:percent(percent)) => total - (total * percent + 50) / 100
  }
}

data Tried { uses: List<Int>, total: Int }

fn model_combinations(store: Shop, cart: Cart) -> List<Tried> {
  var allowed: List<List<Int>> = [List.filled(store.offers.size, 0)]
  for at, offer in store.offers {
    for uses in copy allowed {
      for times in 1..=(if offer.deal is :coupon(_) { 1 } else { 6 }) {
        var more = copy uses
        more[at] = times
        if model_total(store, cart, more) is none { break }
        allowed.push(more)
      }
    }
  }

  allowed.map(uses => Tried {
    uses,
    total: model_total(store, cart, uses) else panic("it's allowed"),
  })
}

fn uses_in(quote: Quote, store: Shop) -> List<Int> {
  store.offers.map(offer => Int(quote.award(offer)?.times else 0))
}

test "the total is the lowest of all the permitted combinations" (sketch: Sketch) {
  (store, cart) = (sketch.shop(), sketch.cart())
  best = best_quote(store, cart)
  expect best.total().units == model_combinations(store, cart).map(tried => tried.total).min()
  expect model_total(store, cart, uses_in(best, store)) == best.total().units
  expect best.awards.all(award => award.saving > 0)
}

test "an offer's own total is the lowest of the combinations that use it" (sketch: Sketch) {
  (store, cart) = (sketch.shop(), sketch.cart())
  everything = model_combinations(store, cart)
  for at, offer in store.offers {
    using = everything.filter(tried => tried.uses[at] > 0)
    found = cheapest_with(store.offers, Quote.at_list_price(store, cart), offer)
    expect found?.total().units == using.map(tried => tried.total).min()
  }
}

// Returns the combination's uses of exclusive offers and coupons, as 0 or 1 for each offer.
fn Tried.choice(self, store: Shop) -> List<Int> {
  List.filled_by(@uses.size, at => {
    is_chosen = store.offers[at].is_exclusive or store.offers[at].deal is :coupon(_)
    if is_chosen { min(@uses[at], 1) } else { 0 }
  })
}

fn Tried.before_coupon(self, store: Shop, cart: Cart) -> Int {
  on_goods = List.filled_by(@uses.size, at => {
    if store.offers[at].deal is :coupon(_) { 0 } else { @uses[at] }
  })

  model_total(store, cart, on_goods) else panic("it's allowed")
}

// Returns the uses of each offer in the one combination that NOTES.md's rule for ties picks.
fn model_winner(store: Shop, cart: Cart, permitted: [Tried]) -> List<Int>? {
  finalists = permitted.group_by(tried => tried.choice(store)).filter_map((_, alike) => {
    alike.max_by(tried => (-tried.before_coupon(store, cart), tried.uses[..]))
  })

  finalists.max_by(
    tried => (-tried.total, -tried.uses.count(times => times > 0), tried.uses[..])
  )?.uses
}

fn expect_the_models_winners(store: Shop, cart: Cart) {
  (start, everything) = (Quote.at_list_price(store, cart), model_combinations(store, cart))
  expect uses_in(cheapest(store.offers, start), store) == model_winner(store, cart, everything)
  for at, offer in store.offers {
    expect cheapest_with(store.offers, start, offer).map(quote => uses_in(quote, store))
      == model_winner(store, cart, everything.filter(tried => tried.uses[at] > 0))
  }
}

test "the winner is the one that the rule for ties picks" (sketch: Sketch) {
  expect_the_models_winners(sketch.shop(), sketch.cart())
}

test "so it is in a shop where most offers save the same" (sketch: Sketch) {
  expect_the_models_winners(sketch.shop_with_ties(), sketch.cart())
}
