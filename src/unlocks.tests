import ./money { Price }
import ./offers { Tier }
import ./products { Name, Quantity }
import ./samples { best_quote, cart_of, coffee_shop, priced }
import ./small_shops { Sketch }
import ./wording

fn hint_for(name: Str, lines: Str) -> Text {
  (store, offer) = (coffee_shop(), samples.offer(name))
  best = priced(lines)
  unlock = suggest(store, cart_of(lines), best, offer) else return "no hint"
  wording.unlock(offer, unlock, best)
}

test "a bundle asks for its missing units" {
  expect hint_for("Breakfast for two", "PRESS, MUG")
    == "Add 1 MUG + 1 BEANS to get it, for $15.05 more."
  expect hint_for("Breakfast for two", "PRESS, MUG 2, BEANS") == "no hint"
}

test "a customer who'd pay less by adding something is told so" {
  expect hint_for("Pour-over kit", "KETTLE, DRIPPER")
    == "Add 1 FILTER to get it, and pay $8.00 less."
}

test "a bundle asks again for the units that another has taken" {
  expect hint_for("Pour-over kit", "KETTLE, DRIPPER, FILTER, GRINDER, SCALE")
    == "Add 1 KETTLE to get it, for $45.01 more."
  expect hint_for("Pour-over kit", "KETTLE, DRIPPER, GRINDER, SCALE")
    == "Add 1 FILTER + 1 KETTLE to get it, for $51.00 more."
}

test "a quantity break asks for its next tier, or for a unit outside the bundles" {
  expect hint_for("Beans by the case", "BEANS 3") == "Add 1 BEANS to get it, for $8.50 more."
  expect hint_for("Beans by the case", "BEANS 11")
    == "Add 1 BEANS for the next tier, and pay $5.00 less."
  expect hint_for("Beans by the case", "BEANS 12") == "no hint"
  expect hint_for("Beans by the case", "BEANS 4, GRINDER 2")
    == "Add 1 BEANS to get it, for $13.00 more."
}

test "a bundle asks for enough that a better one can't take it all" {
  expect hint_for("Pour-over kit", "KETTLE, DRIPPER, FILTER, GRINDER 2, SCALE 2")
    == "Add 2 KETTLE to get it, for $74.01 more."
  expect hint_for("Pour-over kit", "DRIPPER, FILTER, GRINDER, SCALE")
    == "Add 2 KETTLE to get it, for $74.01 more."
}

fn mug_break(take name: Name, tiers: [(Quantity, Price)]) -> Offer {
  terms = QuantityBreak { product: "MUG", tiers: tiers.map(((from, each)) => Tier { from, each }) }
  Offer { name, deal: :quantity_break(terms) }
}

test "a quantity break that loses at its next tier asks for the tier that wins" {
  trade = mug_break("Trade", [(5, 11), (10, 10.50), (20, 6)])
  store = Shop { ..coffee_shop(), offers: [mug_break("Everyday", [(2, 10)]), trade] }
  ordered = each(3, 5)
  cart = cart_of("MUG {ordered}")
  best = best_quote(store, cart)
  expect suggest(store, cart, best, trade)
    == Unlock { additions: [Entry { code: "MUG", change: 20 - ordered }], total: 120, wins: true }
}

test "a coupon asks for its code, and for the cheapest way to its minimum" {
  expect hint_for("Catalog coupon", "GRINDER, SAVE10") == "Add 2 FILTER to get it, for $1.98 more."
  expect hint_for("Catalog coupon", "GRINDER")
    == "Add 2 FILTER + code SAVE10 to get it, for $1.98 more."
  expect hint_for("Catalog coupon", "GRINDER 2")
    == "Add code SAVE10 to get it, and pay $10.00 less."
}

test "an addition that wouldn't win isn't promised" {
  expect hint_for("Welcome coupon", "GRINDER, KETTLE, SCALE")
    == "Adding code WELCOME would qualify, but it would lose."
}

test "nothing is suggested that would pass a line's limit" {
  expect hint_for("Pour-over kit", "KETTLE 99999, GRINDER 99999, SCALE 99999")
    == "Adding 1 DRIPPER + 1 FILTER would qualify, but it would lose."
}

test "typing a suggestion gives what it promised" (sketch: Sketch) {
  (store, cart) = (sketch.shop(), sketch.cart())
  best = best_quote(store, cart)
  for offer in store.offers {
    unlock = suggest(store, cart, best, offer) else {
      expect best.qualifies_for(offer)  // Every offer that's out of reach has a suggestion.
      continue
    }

    var larger = copy cart
    for addition in unlock.additions {
      expect addition.change > 0
      Entry.parse("{addition.code} {addition.change}").apply(store, edit larger)
    }

    after = best_quote(store, larger)
    expect after.qualifies_for(offer) and after.total() == unlock.total
    expect unlock.wins == after.awards.any(award => award.offer == offer)
  }
}

// Tries up to six more of each of the offer's own products.
fn can_be_unlocked(store: Shop, cart: Cart, offer: Offer) -> Bool {
  var carts: List<Cart> = [cart]
  for product in store.products.filter(product => offer.units_of(product.code) > 0) {
    for smaller in copy carts {
      for more in 1..=6 {
        var larger = copy smaller
        expect larger.add(product.code, more)
        carts.push(larger)
      }
    }
  }

  carts.any(larger => best_quote(store, larger).award(offer) is not none)
}

// Such a rival never runs out as the offer's products are added, so NOTES.md promises nothing.
fn is_bundled_from(rival: Offer, offer: Offer) -> Bool {
  rival != offer
    and rival.deal is :bundle(bundle)
    and bundle.items.all((code, _) => offer.units_of(code) > 0)
}

test "of two offers that may go together, one that more goods would unlock says so" (
  sketch: Sketch,
) {
  on_goods = sketch.shop().offers.filter(offer => not offer.is_coupon())
  pair = on_goods.first_items(2).map(offer => Offer { ..offer, is_exclusive: false })
  (store, cart) = (Shop { ..sketch.shop(), offers: pair }, sketch.cart())
  best = best_quote(store, cart)
  for offer in store.offers {
    if store.offers.any(rival => is_bundled_from(rival, offer)) { continue }
    if best.award(offer) is none and suggest(store, cart, best, offer)?.wins != true {
      expect not can_be_unlocked(store, cart, offer)
    }
  }
}
