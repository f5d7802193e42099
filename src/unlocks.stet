// What the customer could add to unlock an offer. Each suggestion is priced as a real order, so its
// total is the one that the clerk gets by typing it.
import ./carts { Cart, Change }
import ./entries { Entry }
import ./money { Usd }
import ./offers { Bundle, Coupon, Offer, QuantityBreak }
import ./pricing
import ./products { Code, max_quantity }
import ./quotes { Quote }
import ./shop { Shop }

// If `wins` is false, the additions meet the offer's terms, but it still isn't used.
pub data Unlock { additions: List<Entry>, total: Usd, wins: Bool }

// `best` is the cart's cheapest combination. A quantity break that won may still have a higher
// tier.
pub fn suggest(store: Shop, cart: Cart, best: Quote, offer: Offer) -> Unlock? {
  var losing: Unlock? = none
  for additions in candidates(store, best, offer) {
    if additions.is_empty() { continue }
    unlock = try_adding(store, cart, additions, offer) else continue
    if unlock.wins { return unlock }
    if losing is none and not best.qualifies_for(offer) { losing = unlock }
  }

  losing
}

// Returns the additions that are worth trying, the smallest first.
fn candidates(store: Shop, best: Quote, offer: Offer) -> List<List<Entry>> {
  has_won = best.award(offer) is not none
  match offer.deal {
    :quantity_break(terms) => {
      // If bundles took every unit, one more may be left out of them.
      needs_a_unit = not has_won and best.qualifies_for(offer)
      spare: List<Entry> = if needs_a_unit {
        [Entry { code: terms.product, change: 1 }]
      } else {
        []
      }

      [spare, to_next_tier(terms, best)]
    }
    _ if has_won => []
    :bundle(bundle) => [
      shortfall(bundle, code => best.quantity_of(code)),
      shortfall(bundle, code => best.quantity_of(code) - bundled_units(best, code)),
    ]
    :coupon(coupon) => [for_coupon(store, coupon, best) else []]
  }
}

fn shortfall(bundle: Bundle, available: fn(Code) -> Int) -> List<Entry> {
  bundle.items.filter_map((code, needed) => {
    if needed > available(code) { Entry { code, change: needed - available(code) } } else { none }
  })
}

fn bundled_units(quote: Quote, code: Code) -> Int {
  bundles = quote.awards.filter(award => award.offer.deal is :bundle(_))
  bundles.sum(award => award.times * award.offer.units_of(code))
}

fn to_next_tier(terms: QuantityBreak, best: Quote) -> List<Entry> {
  ordered = best.quantity_of(terms.product)
  next = terms.tiers.first_where(tier => tier.from > ordered) else return []
  [Entry { code: terms.product, change: next.from - ordered }]
}

// Returns the goods and the code that the order lacks, or none if no product can reach the minimum.
fn for_coupon(store: Shop, coupon: Coupon, best: Quote) -> List<Entry>? {
  var additions = List<Entry>()
  gap = coupon.min_spend - best.subtotal()
  if gap > 0 { additions.push(try cheapest_way_to_spend(store, best, gap)) }
  if not best.coupons.has(coupon.code) { additions.push(Entry { code: coupon.code, change: 1 }) }
  additions
}

// Returns the units of one product that cover the gap with the least to spare.
fn cheapest_way_to_spend(store: Shop, best: Quote, gap: Usd) -> Entry? {
  ways = store.products.filter_map(product => {
    if product.price == 0 { return none }
    units = gap.units.ceil_div(product.price.units)
    if best.quantity_of(product.code) + units > max_quantity { return none }
    (product.price * units, Entry { code: product.code, change: Change(units) })
  })

  ways.min_by(((cost, _)) => cost)?.1
}

// Returns none if the additions would take a line past its limit.
fn try_adding(store: Shop, cart: Cart, additions: [Entry], offer: Offer) -> Unlock? {
  var larger = copy cart
  for addition in additions {
    addition.apply(store, edit larger) catch _ { return none }
  }

  quote = pricing.cheapest(store.offers, Quote.at_list_price(store, larger))
  Unlock { additions, total: quote.total(), wins: quote.award(offer) is not none }
}
