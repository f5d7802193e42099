// What the customer could add to unlock an offer. Each suggestion is priced as a real order, so its
// total is the one that the clerk gets by typing it.
import ./carts { Cart, Change }
import ./entries { Entry }
import ./money { Usd }
import ./offers { Bundle, Coupon, Offer, QuantityBreak }
import ./pricing
import ./products { Code, max_quantity }
import ./quotes { Award, Quote }
import ./shop { Shop }

// If `wins` is false, the additions meet the offer's terms, but it still isn't used.
pub data Unlock { additions: List<Entry>, total: Usd, wins: Bool }

// `best` is the cart's cheapest combination. A quantity break that won may still have a higher
// tier.
pub fn suggest(store: Shop, cart: Cart, best: Quote, offer: Offer) -> Unlock? {
  var losing = List<Trial>()
  for additions in candidates(store, best, offer) {
    if additions.is_empty() or losing.any(trial => trial.additions == additions) { continue }
    trial = try_adding(store, cart, additions) else continue
    if trial.is_won_by(offer) { return trial.unlock(offer) }
    losing.push(trial)
  }

  for lost in losing {
    additions = past_the_rivals(offer, lost.quote, best) else continue
    trial = try_adding(store, cart, additions) else continue
    if trial.is_won_by(offer) { return trial.unlock(offer) }
  }

  if best.qualifies_for(offer) { none } else { losing.first()?.unlock(offer) }
}

// Some additions, and the order's price with them.
data Trial { additions: List<Entry>, quote: Quote }

fn Trial.is_won_by(self, offer: Offer) -> Bool { @quote.award(offer) is not none }

fn Trial.unlock(self, offer: Offer) -> Unlock {
  Unlock { additions: @additions, total: @quote.total(), wins: @is_won_by(offer) }
}

// Returns the additions that are worth trying, the smallest first.
fn candidates(store: Shop, best: Quote, offer: Offer) -> List<List<Entry>> {
  has_won = best.award(offer) is not none
  match offer.deal {
    :quantity_break(terms) => {
      // If bundles took every unit, one more may be left out of them.
      needs_a_unit = not has_won and best.qualifies_for(offer)
      spare: List<Entry> = if needs_a_unit {
        [Entry { code: terms.product, change: 1 }]
      } else {
        []
      }

      tiers = to_higher_tiers(terms, best)
      [spare] + if has_won { tiers.first_items(1) } else { tiers }
    }
    _ if has_won => []
    :bundle(bundle) => [
      shortfall(bundle, code => best.quantity_of(code)),
      shortfall(bundle, code => best.quantity_of(code) - bundled_units(best, code)),
    ]
    :coupon(coupon) => [for_coupon(store, coupon, best) else []]
  }
}

fn shortfall(bundle: Bundle, available: fn(Code) -> Int) -> List<Entry> {
  bundle.items.filter_map((code, needed) => {
    if needed > available(code) { Entry { code, change: needed - available(code) } } else { none }
  })
}

fn bundled_units(quote: Quote, code: Code) -> Int {
  bundles = quote.awards.filter(award => award.offer.deal is :bundle(_))
  bundles.sum(award => award.times * award.offer.units_of(code))
}

fn to_higher_tiers(terms: QuantityBreak, best: Quote) -> List<List<Entry>> {
  ordered = best.quantity_of(terms.product)
  higher = terms.tiers.filter(tier => tier.from > ordered)
  higher.map(tier => [Entry { code: terms.product, change: tier.from - ordered }])
}

// In the quote `lost`, other bundles may have taken the units that were added for this offer.
// Returns the additions that let them take all that they can, and still leave it enough. Returns
// none if it lost for another reason, or if that's more than a line can have.
fn past_the_rivals(offer: Offer, lost: Quote, best: Quote) -> List<Entry>? {
  codes = lost.lines.map(line => line.product.code).filter(code => offer.units_of(code) > 0)
  if codes.all(code => bundled_units(lost, code) + offer.units_of(code) <= lost.quantity_of(code)) {
    return none
  }

  var additions = List<Entry>()
  for code in codes {
    taken = lost.awards.sum(rival => most_times(rival, offer, lost) * rival.offer.units_of(code))
    wanted = max(taken + offer.units_of(code), lost.quantity_of(code))
    change = try Change.of(wanted - best.quantity_of(code))
    if change > 0 { additions.push(Entry { code, change }) }
  }

  additions
}

// Returns how often a winning bundle could be made, given plenty of the offer's products. One that
// needs nothing else is counted as it stands.
fn most_times(rival: Award, offer: Offer, quote: Quote) -> Int {
  :bundle(bundle) = rival.offer.deal else return 0
  others = bundle.items.filter((code, _) => offer.units_of(code) == 0)
  others.map((code, needed) => quote.quantity_of(code) / needed).min() else rival.times
}

// Returns the goods and the code that the order lacks, or none if no product can reach the minimum.
fn for_coupon(store: Shop, coupon: Coupon, best: Quote) -> List<Entry>? {
  var additions = List<Entry>()
  gap = coupon.min_spend - best.subtotal()
  if gap > 0 { additions.push(try cheapest_way_to_spend(store, best, gap)) }
  if not best.coupons.has(coupon.code) { additions.push(Entry { code: coupon.code, change: 1 }) }
  additions
}

// Returns the units of one product that cover the gap with the least to spare.
fn cheapest_way_to_spend(store: Shop, best: Quote, gap: Usd) -> Entry? {
  ways = store.products.filter_map(product => {
    if product.price == 0 { return none }
    units = gap.units.ceil_div(product.price.units)
    if best.quantity_of(product.code) + units > max_quantity { return none }
    (product.price * units, Entry { code: product.code, change: Change(units) })
  })

  ways.min_by(((cost, _)) => cost)?.1
}

// Returns none if the additions would take a line past its limit.
fn try_adding(store: Shop, cart: Cart, additions: [Entry]) -> Trial? {
  var larger = copy cart
  for addition in additions {
    addition.apply(store, edit larger) catch _ { return none }
  }

  quote = pricing.cheapest(store.offers, Quote.at_list_price(store, larger))
  Trial { additions, quote }
}
