// An order with some offers applied to it. Only this module can apply one, so every combination
// that the program compares, shows or saves keeps the rules below.
import json { Json }
import ./carts { Cart }
import ./money { Usd, spread }
import ./offers { Offer }
import ./products { Code, Name, Product, Quantity, Units }
import ./shop { Shop }

pub data Line {
  product: Product,
  quantity: Quantity,
  free: Units,  // the units that no bundle or quantity break has taken
  discount: Usd = 0,
}

// An offer that's been applied. `shares` has its saving on each of the quote's lines.
pub data Award { offer: Offer, times: Quantity, saving: Usd, shares: List<Usd> }

// The part of a line's discount that comes from one offer.
pub data Share is Json { offer: Name, amount: Usd }

// The lines and the coupons are in the shop's order, so a quote has no trace of the order of
// typing.
pub type Quote {
  pub readonly lines: List<Line>,
  pub readonly coupons: List<Code>,
  pub readonly awards: List<Award> = [],
}
  // No unit counts toward two bundles: each is taken by one offer, or is still free.
  claim every line in @lines {
    units_taken(@awards, line.product.code) + line.free == line.quantity
  }

  // Nor does a bundle count a product that isn't on the order.
  claim every award in @awards { has_lines_for(@lines, award.offer) }

  // Exclusive offers never apply together, and neither do coupons.
  claim @awards.count(award => award.offer.is_exclusive) <= 1
  claim @awards.count(award => award.offer.deal is :coupon(_)) <= 1

  // A product gets one quantity break at most.
  claim every code: Code {
    @awards.count(award => award.offer.deal is :quantity_break(terms) and terms.product == code)
      <= 1
  }

  // The discounts on the items add up to what the offers save.
  claim @lines.sum(line => line.discount) == @awards.sum(award => award.saving)

  // Each offer's shares add up to its saving, and each item's shares add up to its discount.
  claim every award in @awards { is_shared_among(award, @lines.size) }
  claim every at, line in @lines { line.discount == shares_at(@awards, at) }

  // No item gets a share of a bundle or a quantity break that it has no units in.
  claim every award in @awards {
    award.offer.deal is :coupon(_) or every at, line in @lines {
      award.offer.units_of(line.product.code) > 0 or award.shares.get(at) == 0
    }
  }

  // No item costs less than nothing, or more than its list price.
  claim every line in @lines { 0 <= line.discount <= line.product.price * line.quantity }

  // Until a coupon is applied, the free units are at their list price.
  claim has_coupon(@awards) or every line in @lines {
    line.discount <= line.product.price * (line.quantity - line.free)
  }

spec fn units_taken(awards: [Award], code: Code) -> Int {
  awards.sum(award => award.times * award.offer.units_of(code))
}

spec fn is_shared_among(award: Award, line_count: Int) -> Bool {
  award.shares.size == line_count
    and award.shares.sum() == award.saving
    and every share in award.shares { share >= 0 }
}

// Returns whether the shares are in proportion to what each line had at stake before the award.
spec fn is_shared_fairly(award: Award, lines: [Line]) -> Bool {
  stakes = lines.map(line => stake_in(award.offer, award.times, line))
  award.saving == 0 or every at, share in award.shares {
    (share.units * stakes.sum().units - award.saving.units * stakes[at].units).abs()
      < stakes.sum().units
  }
}

// A coupon works on what's left to pay, and any other offer on its own units at their list price.
spec fn stake_in(offer: Offer, times: Int, line: Line) -> Usd {
  if offer.deal is :coupon(_) { return line.product.price * line.quantity - line.discount }
  line.product.price * (times * offer.units_of(line.product.code))
}

spec fn shares_at(awards: [Award], at: Int) -> Usd {
  awards.sum(award => award.shares.get(at) else 0)
}

spec fn has_lines_for(lines: [Line], offer: Offer) -> Bool {
  if offer.deal is :bundle(bundle) {
    every code, _ in bundle.items {
      any line in lines { line.product.code == code }
    }
  } else {
    true
  }
}

fn has_coupon(awards: [Award]) -> Bool { awards.any(award => award.offer.is_coupon()) }

pub fn Line.list_total(self) -> Usd { @product.price * @quantity }
pub fn Line.due(self) -> Usd { @list_total() - @discount }

// Returns whether the lines are the shop's products that the cart has, and in the cart's
// quantities.
pub spec fn Quote.has_the_goods_of(self, store: Shop, cart: Cart) -> Bool {
  @lines.map(line => line.product)
      == store.products.filter(product => cart.quantity_of(product.code) > 0)
    and every line in @lines { line.quantity == cart.quantity_of(line.product.code) }
}

// Returns whether both have the same products, quantities and coupons, whatever their offers.
pub spec fn Quote.is_same_order_as(self, other: Quote) -> Bool {
  @coupons == other.coupons and @lines.size == other.lines.size and every at, line in @lines {
    line.product == other.lines[at].product and line.quantity == other.lines[at].quantity
  }
}

pub fn Quote.at_list_price(store: Shop, cart: Cart) -> Quote {
  claim result.has_the_goods_of(store, cart)
  claim every code in result.coupons { cart.coupons.has(code) }
  claim result.awards.is_empty()

  Quote {
    lines: store.products.filter_map(product => line_for(product, cart)),
    coupons: store.coupon_codes().filter(code => cart.coupons.has(code)),
  }
}

fn line_for(product: Product, cart: Cart) -> Line? {
  quantity = try cart.quantities.get(product.code)
  Line { product, quantity, free: quantity }
}

// Equal carts may have been typed in different orders. typing_order's proof rests on this.
pub proof fn equal_carts_give_the_same_quote(store: Shop, a: Cart, b: Cart) {
  require a == b
  claim identical(Quote.at_list_price(store, a), Quote.at_list_price(store, b))

  map_same(store.products, product => line_for(product, a), product => line_for(product, b))
  filter_same(store.coupon_codes(), code => a.coupons.has(code), code => b.coupons.has(code))
}

pub fn Quote.subtotal(self) -> Usd { @lines.sum(line => line.list_total()) }
pub fn Quote.discount(self) -> Usd { @awards.sum(award => award.saving) }

pub fn Quote.total(self) -> Usd {
  // The customer pays what the lines add up to.
  claim result == @lines.sum(line => line.product.price * line.quantity - line.discount)

  @subtotal() - @discount()
}

pub fn Quote.line(self, code: Code) -> read Line? {
  @lines.first_where(line => line.product.code == code)
}

pub fn Quote.quantity_of(self, code: Code) -> Units { @line(code)?.quantity else 0 }
pub fn Quote.free_units(self, code: Code) -> Units { @line(code)?.free else 0 }

pub fn Quote.award(self, offer: Offer) -> read Award? {
  @awards.first_where(award => award.offer.name == offer.name)
}

pub fn Quote.shares_of(self, code: Code) -> List<Share> {
  @shares_on_line(@lines.find_where(line => line.product.code == code) else return [])
}

// Returns the offers that this line's discount comes from.
pub fn Quote.shares_on_line(self, at: Size) -> List<Share> {
  require at < @lines.size

  claim result.sum(share => share.amount) == @lines[at].discount
  claim every share in result { share.amount > 0 }
  claim every share in result {
    any award in @awards {
      award.offer.name == share.offer and award.shares[at] == share.amount
    }
  }

  shares = @awards.map(award => Share { offer: award.offer.name, amount: award.shares[at] })
  shares.filter(share => share.amount > 0)
}

// Returns whether the order meets the offer's terms, leaving other offers aside.
pub fn Quote.qualifies_for(self, offer: Offer) -> Bool {
  match offer.deal {
    :bundle(bundle) => bundle.items.all((code, needed) => @quantity_of(code) >= needed)
    :quantity_break(terms) => terms.price_at(@quantity_of(terms.product)) is not none
    :coupon(coupon) => @coupons.has(coupon.code) and @subtotal() >= coupon.min_spend
  }
}

// Applies an offer this many times over, and spreads its saving across the lines that earned it.
// Returns false if the rules don't permit that. A coupon has to come last, since it's worked out
// from what's left to pay.
pub fn Quote.apply(edit self, offer: Offer, times: Quantity) -> Bool {
  claim result or identical(self, old self)
  claim if result { (old self).qualifies_for(offer) }

  // It's recorded as it was asked for, and what the customer ordered stays the same.
  claim if result {
    @awards.size == (old @awards).size + 1 and @awards[(old @awards).size].times == times
  }

  claim if result { identical(@awards[(old @awards).size].offer, offer) }
  claim every at, award in old @awards { identical(@awards[at], award) }
  claim @is_same_order_as(old self)

  // Each item's share is fair, to within a cent.
  claim if result { is_shared_fairly(@awards[(old @awards).size], old @lines) }

  if not @has_room_for(offer, times) or not @qualifies_for(offer) { return false }
  worths = @lines.map(line => line.worth_to(offer, times))
  saving = @saving_on(worths.sum(), offer, times) else return false
  shares = spread(saving, worths)

  lines = List.filled_by(@lines.size, at => @lines[at].after(offer, times, shares[at]))

  // The lines' discounts grow by exactly the saving.
  proof discounts_grow_by_the_shares(@lines, lines, shares)
  @lines = lines
  @awards.push(Award { offer, times, saving, shares })
  true
}

proof fn discounts_grow_by_the_shares(before: [Line], after: [Line], shares: [Usd]) {
  require before.size == after.size and shares.size == after.size
  require every at, line in after { line.discount == before[at].discount + shares[at] }
  claim after.sum(line => line.discount) == before.sum(line => line.discount) + shares.sum()
}

fn Quote.has_room_for(self, offer: Offer, times: Quantity) -> Bool {
  not has_coupon(@awards)
    and not (offer.is_exclusive and @awards.any(award => award.offer.is_exclusive))
    and not @awards.any(award => award.offer.has_same_role_as(offer))
    and @lines.all(line => times * offer.units_of(line.product.code) <= line.free)
}

// Returns the part of this line's cost that the offer works on.
fn Line.worth_to(self, offer: Offer, times: Quantity) -> Usd {
  if offer.is_coupon() { @due() } else { @product.price * (times * offer.units_of(@product.code)) }
}

// Returns what the offer takes off goods of this worth, or none if it would make them dearer.
fn Quote.saving_on(self, worth: Usd, offer: Offer, times: Quantity) -> Usd? {
  cost: Usd = match offer.deal {
    :bundle(bundle) => bundle.price * times
    :quantity_break(terms) => (try terms.price_at(@quantity_of(terms.product))) * times
    :coupon(coupon) => worth - coupon.saving_on(worth)
  }

  if cost <= worth { worth - cost } else { none }
}

fn Line.after(self, offer: Offer, times: Quantity, share: Usd) -> Line {
  Line { ..self, free: @free - times * offer.units_of(@product.code), discount: @discount + share }
}
