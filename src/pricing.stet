// Compares the permitted combinations of offers, and finds the cheapest.
import ./money { Usd }
import ./offers { Offer }
import ./packing { Pack, Preference, best_counts }
import ./products { Quantity }
import ./quotes { Line, Quote }

// Returns the cheapest combination. `start` is the order at its list prices.
pub fn cheapest(offers: [Offer], start: Quote) -> Quote {
  claim is_priced_from(result, start, offers)

  best_of(combinations(offers, start, []), offers)
    else panic("there's always one with no exclusive offer")
}

// Returns the cheapest combination that uses this offer, or none if the order doesn't qualify for
// it.
pub fn cheapest_with(offers: [Offer], start: Quote, required: Offer) -> Quote? {
  claim if result is some(quote) { is_priced_from(quote, start, offers) }

  if not start.qualifies_for(required) { return none }
  quotes = combinations(allowed_beside(required, offers), start, [required])
  prove every quote in quotes { is_priced_from(quote, start, offers) }

  best_of(quotes.filter(quote => quote.award(required) is not none), offers)
}

// Returns whether the quote still has what was ordered, and has gained no offers but these.
spec fn is_priced_from(quote: Quote, start: Quote, offers: [Offer]) -> Bool {
  opaque
  quote.is_same_order_as(start) and every at in start.awards.size..quote.awards.size {
    is_among(quote.awards[at].offer, offers)
  }
}

spec fn is_among(offer: Offer, offers: [Offer]) -> Bool {
  any other in offers { identical(other, offer) }
}

proof fn more_offers_will_do(quote: Quote, start: Quote, some_offers: [Offer], offers: [Offer]) {
  require is_priced_from(quote, start, some_offers)
  require every offer in some_offers { is_among(offer, offers) }
  claim is_priced_from(quote, start, offers)
}

fn allowed_beside(chosen: Offer, offers: [Offer]) -> List<Offer> {
  claim every offer in result { is_among(offer, offers) }

  offers.filter(offer => not offer.excludes(chosen) and not offer.replaces(chosen))
}

// Of two with the same total, the one with fewer offers wins, so that no coupon is spent for
// nothing. After that, it's the one that makes more use of the first offer that they differ in.
fn best_of(quotes: [Quote], offers: [Offer]) -> Quote? {
  quotes.min_by(quote => {
    (quote.total(), quote.awards.size, offers.map(offer => -(quote.award(offer)?.times else 0)))
  })
}

// Returns the best quote for each choice of an exclusive offer and a coupon. A lower total before a
// coupon is never a higher one after it, so the goods can be priced first.
fn combinations(offers: [Offer], start: Quote, required: [Offer]) -> List<Quote> {
  claim every quote in result { is_priced_from(quote, start, offers) }

  open = offers.filter(offer => start.qualifies_for(offer))
  on_goods = open.filter(offer => not offer.is_coupon())
  prove every offer in on_goods { is_among(offer, offers) }

  var quotes = List<Quote>()
  if not required.any(offer => offer.is_exclusive and not offer.is_coupon()) {
    shareable = on_goods.filter(offer => not offer.is_exclusive)
    if price_goods(shareable, start, required) is some(quote) {
      proof more_offers_will_do(quote, start, shareable, offers)
      quotes.push(quote)
    }
  }

  for exclusive in on_goods.filter(offer => offer.is_exclusive) {
    invariant every quote in quotes { is_priced_from(quote, start, offers) }

    var used = copy required
    used.push_unique(exclusive)
    allowed = allowed_beside(exclusive, on_goods)
    if price_goods(allowed, start, used) is some(quote) {
      proof more_offers_will_do(quote, start, allowed, on_goods)
      proof more_offers_will_do(quote, start, on_goods, offers)
      quotes.push(quote)
    }
  }

  coupons = open.filter(offer => offer.is_coupon())
  prove every coupon in coupons { is_among(coupon, offers) }
  for quote in copy quotes {
    invariant every each in quotes { is_priced_from(each, start, offers) }

    for coupon in coupons {
      invariant every each in quotes { is_priced_from(each, start, offers) }

      var with_coupon = copy quote
      if with_coupon.apply(coupon, 1) {
        prove is_priced_from(quote, start, offers)
        prove is_priced_from(with_coupon, start, offers)
        quotes.push(with_coupon)
      }
    }
  }

  quotes
}

// Applies the best mix of these bundles and quantity breaks, which may all be used together.
// Returns none if there aren't enough units for all the required ones.
fn price_goods(offers: [Offer], start: Quote, required: [Offer]) -> Quote? {
  claim if result is some(quote) { is_priced_from(quote, start, offers) }

  bundles = offers.filter(offer => offer.deal is :bundle(_))

  // The units for one use of each required offer are set aside, and the rest are packed freely.
  stock = start.lines.map(line => {
    line.quantity - required.sum(offer => Int(offer.units_of(line.product.code)))
  })

  if stock.any(units => units < 0) { return none }
  loose_prices = start.lines.map(line => best_break(offers, line)?.price else line.product.price)
  packs = bundles.map(bundle => as_pack(bundle, start.lines, loose_prices))
  preferences = offers.filter_map(offer => preference_for(offer, offers, bundles, start.lines))
  counts = best_counts(stock, packs, preferences)

  var quote = copy start
  for at, bundle in bundles {
    apply_chosen(edit quote, bundle, counts[at] + if required.has(bundle) { 1 } else { 0 })
  }

  for line in start.lines {
    invariant is_priced_from(quote, start, offers)

    if best_break(offers, line) is some(best) {
      apply_chosen(edit quote, best.offer, quote.free_units(line.product.code))
    }
  }

  quote
}

// Returns what the packing has to have more of, for this offer to be used more. A quantity break
// gets what the bundles leave of its product, unless another has a better price.
fn preference_for(offer: Offer, offers: [Offer], bundles: [Offer], lines: [Line]) -> Preference? {
  :quantity_break(terms) = offer.deal else return :more_of(
    bundles.find_where(bundle => bundle.name == offer.name) else panic("it's a bundle")
  )

  at = lines.find_where(line => line.product.code == terms.product)
    else panic("the order qualifies")
  if best_break(offers, lines[at])?.offer.name == offer.name { :left_over(at) } else { none }
}

data BreakPrice { offer: read Offer, price: Usd }

fn best_break(offers: [Offer], line: Line) -> BreakPrice? {
  claim if result is some(best) { is_among(best.offer, offers) }

  var best: BreakPrice? = none
  for offer in offers {
    :quantity_break(terms) = offer.deal else continue
    if terms.product != line.product.code { continue }
    price = terms.price_at(line.quantity) else continue
    if best is not some(found) or price < found.price { best = BreakPrice { offer, price } }
  }

  best
}

// A bundle gains only what it saves over the prices that its units would have outside it.
fn as_pack(offer: Offer, lines: [Line], loose_prices: [Usd]) -> Pack {
  :bundle(bundle) = offer.deal else panic("only a bundle is packed")
  needs = lines.map(line => Int(offer.units_of(line.product.code)))
  var apart: Usd = 0
  for at, needed in needs { apart += loose_prices[at] * needed }
  Pack { needs, gain: apart - bundle.price }
}

fn apply_chosen(edit quote: Quote, offer: Offer, times: Int) {
  if times > 0 and not quote.apply(offer, Quantity(times)) {
    panic("the search chose an offer that the rules don't permit")
  }
}
