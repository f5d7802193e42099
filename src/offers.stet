// The kinds of promotion, and the terms of each.
import json { Json }
import ./money { Price, Usd }
import ./products { Code, Name, Quantity, Units }

pub data Offer is Json { name: Name, deal: Deal, is_exclusive: Bool = false }

pub type Deal = bundle(Bundle) | quantity_break(QuantityBreak) | coupon(Coupon)

pub Deal is Json { tag = :member("type") }

// These units together cost `price`, as many times over as the order has them.
pub data Bundle is Json { items: Map<Code, Quantity>, price: Price }

// The tiers go from the smallest quantity to the largest.
pub data QuantityBreak is Json { product: Code, tiers: List<Tier> }
pub data Tier is Json { from: Quantity, each: Price }

// `min_spend` is measured at list prices, so another offer can't take an order back below it.
pub data Coupon is Json { code: Code, off: Reduction, min_spend: Price = 0 }
pub type Reduction = amount(Price) | percent(Percent)
pub type Percent = Int where 1 <= it <= 100

pub fn Offer.is_coupon(self) -> Bool { @deal is :coupon(_) }

// Returns whether these are different offers that are both exclusive. A shop's offers have
// different names.
pub fn Offer.excludes(self, other: Offer) -> Bool {
  @name != other.name and @is_exclusive and other.is_exclusive
}

// Returns whether these are different offers, and an order has room for only one of them.
pub fn Offer.replaces(self, other: Offer) -> Bool {
  @name != other.name and @has_same_role_as(other)
}

// An order has room for one coupon, and one quantity break for each product.
pub fn Offer.has_same_role_as(self, other: Offer) -> Bool {
  match (@deal, other.deal) {
    (:coupon(_), :coupon(_)) => true
    (:quantity_break(mine), :quantity_break(theirs)) => mine.product == theirs.product
    else => false
  }
}

// Returns how many units of a product one use of the offer takes. A quantity break is used once for
// each unit that gets its price.
pub fn Offer.units_of(self, code: Code) -> Units {
  claim if @deal is :bundle(bundle) { result == (bundle.items.get(code) else 0) }
  claim if @deal is :quantity_break(terms) {
    result == if terms.product == code { 1 } else { 0 }
  }

  claim if @deal is :coupon(_) { result == 0 }

  match @deal {
    :bundle(bundle) => bundle.items.get(code) else 0
    :quantity_break(quantity_break) => if quantity_break.product == code { 1 } else { 0 }
    :coupon(_) => 0
  }
}

// Returns the price of one unit for someone who orders this many, if they reach a tier.
pub fn QuantityBreak.price_at(self, ordered: Int) -> Price? {
  @tiers.last_where(tier => tier.from <= ordered)?.each
}

// Returns what the coupon takes off when `due` is left to pay.
pub fn Coupon.saving_on(self, due: Usd) -> Usd {
  require due >= 0

  // The shop never pays anyone to take its goods.
  claim 0 <= result <= due

  match @off {
    :amount(amount) => min(amount, due)
    :percent(percent) => due.mul_div(percent, 100, :half_up) else never
  }
}

test "a tier starts at exactly its quantity" {
  tiers: List<Tier> = [Tier { from: 3, each: 9 }, Tier { from: 6, each: 8 }]
  mugs = QuantityBreak { product: "MUG", tiers }
  expect mugs.price_at(2) is none
  expect mugs.price_at(each(3, 5)) == 9.00 and mugs.price_at(each(6, 500)) == 8.00
}

test "a percentage is rounded to the nearest cent, and half a cent goes to the customer" {
  tenth = Coupon { code: "TEN", off: :percent(10) }
  expect tenth.saving_on(1.04) == 0.10 and tenth.saving_on(1.05) == 0.11
}

test "an amount takes off no more than is due" {
  five = Coupon { code: "FIVE", off: :amount(5) }
  expect five.saving_on(20) == 5.00 and five.saving_on(3) == 3.00
}
