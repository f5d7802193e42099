// A finished order, as it's saved. It has its own copy of every name and price, so a later change
// to the shop's file can't change a refund.
import json { Json }
import ./money { Usd }
import ./products { Quantity }
import ./quotes { Line, Quote, Share }

// `id` is random, and tells this order from any other that's being saved at the same time.
pub data Heading is Json { id: Text, customer: Text, saved_at: Moment }

pub type Receipt {
  pub readonly heading: Heading,
  pub readonly items: List<Item>,
  pub readonly subtotal: Usd,
  pub readonly discount: Usd,
  pub readonly total: Usd,
  pub readonly returns: List<Return> = [],  // oldest first, and only checked by a Ledger
}
  // These are also tested when a file is read.
  claim @items.sum(item => item.discount) == @discount
  claim @items.sum(item => item.paid) == @total
  claim @subtotal - @discount == @total

pub Receipt is Json {
  is_saved = true
  omits_defaults = true
}

pub type Item {
  pub readonly code: Text,
  pub readonly name: Text,
  pub readonly quantity: Quantity,
  pub readonly price: Usd,
  pub readonly discount: Usd,
  pub readonly paid: Usd,
  pub readonly shares: List<Share>,
  pub readonly refunds: List<Refund>,
}
  claim 0 <= @discount and 0 <= @paid and @paid + @discount == @price * @quantity

  // The offers' shares add up to the discount.
  claim @shares.sum(share => share.amount) == @discount
  claim every share in @shares { share.amount > 0 }

  // Every unit has a refund, and returning them all gives back exactly what was paid.
  claim @refunds.sum(refund => refund.units) == @quantity
  claim @refunds.sum(refund => refund.each * refund.units) == @paid
  claim every refund in @refunds { refund.each >= 0 }

pub Item is Json

// This many units are each refunded at this price.
pub data Refund is Json { units: Quantity, each: Usd }

// Goods that came back together. `id` is random, so that another try at recording them can tell
// whether an earlier one reached the file.
pub data Return { id: Text, recorded_at: Moment, lines: ReturnLines, void: Void? = none }

pub Return is Json { omits_defaults = true }

// `after_return` is the number of the order's latest return at the time. A void changes the prices
// of later ones, and the desks' clocks can't be trusted to say which those are.
pub data Void is Json { voided_at: Moment, after_return: Size }

// The keys are the items' codes.
pub type ReturnLines = Map<Text, ReturnLine> where not it.is_empty(), "can't be empty"

pub data ReturnLine is Json { units: Quantity, refund: Usd }

// What has come back of one item, in the returns that aren't void.
pub data Tally { units: Int = 0, refund: Usd = 0 }

pub fn Return.refund(self) -> Usd { @lines.values().sum(line => line.refund) }

pub fn Return.is_void(self) -> Bool { @void is not none }

pub fn Return.as_recorded(self) -> Return { Return { ..self, void: none } }

// Either may have been voided.
pub fn Return.is_same_return(self, other: Return) -> Bool {
  @id == other.id and @recorded_at == other.recorded_at and @lines == other.lines
}

pub fn Receipt.item(self, code: Str) -> read Item? { @items.first_where(item => item.code == code) }

// Returns whether both are one order, with the same name, items and amounts. Their times may
// differ, since each try at a save has its own.
pub fn Receipt.is_same_sale(self, other: Receipt) -> Bool {
  @heading.id == other.heading.id
    and @heading.customer == other.heading.customer
    and @items.size == other.items.size
    and every at, item in @items { item.is_same_sale(other.items[at]) }
}

// The refund prices add up to the quantity and to what was paid.
fn Item.is_same_sale(self, other: Item) -> Bool {
  @code == other.code and @price == other.price and @refunds == other.refunds
}

pub fn Receipt.add_return(edit self, take added: Return) { @returns.push(added) }

pub fn Receipt.mark_void(edit self, at: Size, void: Void) { @returns[at].void = void }

pub fn Receipt.as_sold(self) -> Receipt { Receipt { ..self, returns: [] } }

// Returns the refund for more units, which take the prices that are left in order.
pub fn Item.refund_for_next(self, back: Tally, units: Quantity) -> Usd {
  proved require @can_have(back) and back.units + units <= @quantity

  claim 0 <= result <= @paid - back.refund
  claim if back.units + units == @quantity { result == @paid - back.refund }
  claim if back.refund == @worth_of_first(back.units) {
    result == @worth_of_first(back.units + units) - back.refund
  }

  if @has_gap(back) { return refund_for_first(@refunds_around_gap(back), units) }
  refund_for_first(@refunds, back.units + units) - back.refund
}

fn refund_for_first(refunds: [Refund], units: Int) -> Usd {
  claim result == worth_of_first(refunds, units)

  var total: Usd = 0, passed = 0
  for refund in refunds {
    total += refund.each * (units - passed).clamp(0, refund.units)
    passed += refund.units
  }

  total
}

// Returns the refund prices that are left.
pub fn Item.refunds_after(self, back: Tally) -> List<Refund> {
  require back.refund <= @paid

  if @has_gap(back) { return @refunds_around_gap(back) }
  var left = List<Refund>(), passed = 0
  for refund in @refunds {
    passed += refund.units
    if passed > back.units {
      left.push(Refund { ..refund, units: min(refund.units, passed - back.units) })
    }
  }

  left
}

// Returns whether a void has freed a price that comes before one that's still taken.
fn Item.has_gap(self, back: Tally) -> Bool { back.refund != refund_for_first(@refunds, back.units) }

// An item's prices are at most a cent apart, so only one mix of them adds up to what's left of its
// cost. Sharing that out again finds it, with no record of which return took which price.
fn Item.refunds_around_gap(self, back: Tally) -> List<Refund> {
  proved require back.refund <= @paid

  refunds_for(@paid - back.refund, Quantity(@quantity - back.units))
}

// No more has come back than was sold or paid, and the last unit brings the last cent.
pub spec fn Item.can_have(self, back: Tally) -> Bool {
  0 <= back.units <= @quantity
    and 0 <= back.refund <= @paid
    and if back.units == @quantity { back.refund == @paid }
}

pub spec fn Item.worth_of_first(self, units: Int) -> Usd { worth_of_first(@refunds, units) }

spec fn worth_of_first(refunds: [Refund], units: Int) -> Usd {
  claim if units <= 0 { result == 0 }
  claim if units >= refunds.sum(refund => refund.units) {
    result == refunds.sum(refund => refund.each * refund.units)
  }

  claim if (every refund in refunds { refund.each >= 0 }) {
    0 <= result <= refunds.sum(refund => refund.each * refund.units)
  }

  last = refunds.last() else return 0
  earlier = refunds[..refunds.size - 1]
  reached = units - earlier.sum(refund => refund.units)
  worth_of_first(earlier, units) + last.each * max(0, min(reached, last.units))
}

// Returns whether this has the quote's totals, and a faithful item for each of its lines.
pub spec fn Receipt.records(self, quote: Quote) -> Bool {
  @total == quote.lines.sum(line => line.product.price * line.quantity - line.discount)
    and @discount == quote.awards.sum(award => award.saving)
    and @items.size == quote.lines.size
    and every at, line in quote.lines {
      @items[at].code == line.product.code
        and @items[at].quantity == line.quantity
        and @items[at].price == line.product.price
        and @items[at].discount == line.discount
        and @items[at].names_the_offers_of(quote, at)
        and @items[at].refunds_evenly()
    }
}

// Each share is what an offer of that name took off the quote's line at this position.
spec fn Item.names_the_offers_of(self, quote: Quote, at: Int) -> Bool {
  every share in @shares {
    any award in quote.awards {
      award.offer.name == share.offer and award.shares.get(at) == share.amount
    }
  }
}

// Each unit's refund is less than a cent from the average.
spec fn Item.refunds_evenly(self) -> Bool {
  every refund in @refunds { (refund.each * @quantity - @paid).units.abs() < @quantity }
}

pub fn Receipt.of(quote: Quote, take heading: Heading) -> Receipt {
  claim result.total == quote.total() and result.discount == quote.discount()
  claim result.records(quote)

  Receipt {
    heading,
    items: List.filled_by(
      quote.lines.size,
      at => Item.of(quote.lines[at], quote.shares_on_line(at)),
    ),
    subtotal: quote.subtotal(),
    discount: quote.discount(),
    total: quote.total(),
  }
}

fn Item.of(line: Line, take shares: List<Share>) -> Item {
  proved require 0 <= line.discount <= line.list_total()
  proved require shares.sum(share => share.amount) == line.discount
  proved require every share in shares { share.amount > 0 }

  Item {
    code: line.product.code,
    name: line.product.name,
    quantity: line.quantity,
    price: line.product.price,
    discount: line.discount,
    paid: line.due(),
    shares,
    refunds: refunds_for(line.due(), line.quantity),
  }
}

// Units of one product can't be told apart when they come back, so they share its cost evenly,
// whichever of them were in a bundle. The odd cents go to the last ones returned.
fn refunds_for(paid: Usd, quantity: Quantity) -> List<Refund> {
  proved require paid >= 0

  claim result.sum(refund => refund.units) == quantity
  claim result.sum(refund => refund.each * refund.units) == paid
  claim every refund in result { (refund.each * quantity - paid).units.abs() < quantity }

  each = Usd.units(paid.units / quantity)
  odd_cents = paid.units % quantity
  if odd_cents == 0 { return [Refund { units: quantity, each }] }
  [Refund { units: quantity - odd_cents, each }, Refund { units: odd_cents, each: each + 0.01 }]
}
