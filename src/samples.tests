// Data that the tests share.
import ./carts { Cart }
import ./entries { Entry }
import ./ledgers { Filed, Ledger }
import ./money { Usd }
import ./offers { Offer }
import ./pricing
import ./products { Quantity }
import ./quotes { Quote }
import ./receipts { Heading, Receipt, Return, ReturnLine, ReturnLines, Void }
import ./shop { Shop }

pub const shop_file: [u8] = embed "../shop.json"

pub fn coffee_shop() -> Shop {
  Shop.parse(shop_file) catch e { panic("{e.message}") }
}

// Types lines such as "MUG 2, WELCOME" into an empty cart.
pub fn cart_of(lines: Str) -> Cart {
  store = coffee_shop()
  var cart = Cart.new()
  for line in lines.split(',') {
    if line.is_blank() { continue }
    Entry.parse(line).apply(store, edit cart) catch e { panic("{e.message}") }
  }

  cart
}

pub fn offer(name: Str) -> Offer {
  coffee_shop().offers.first_where(each => each.name == name) else panic("there's no {name}")
}

pub fn quote_of(lines: Str) -> Quote { Quote.at_list_price(coffee_shop(), cart_of(lines)) }

pub fn best_quote(store: Shop, cart: Cart) -> Quote {
  pricing.cheapest(store.offers, Quote.at_list_price(store, cart))
}

pub fn priced(lines: Str) -> Quote { best_quote(coffee_shop(), cart_of(lines)) }

pub fn heading(id: Str) -> Heading { Heading { id, customer: "Ann", saved_at: Moment.epoch() } }

// The lines serve as the order's id.
pub fn receipt_for(lines: Str) -> Receipt { Receipt.of(priced(lines), heading(lines)) }

pub fn anns_order() -> Receipt { receipt_for("PRESS, MUG 7, BEANS 4, SAVE10") }

pub fn as_order_one(receipt: Receipt) -> Filed {
  Filed { number: 1, ledger: Frozen.of(Ledger.of(receipt)) }
}

// Each line has a code, its units and their refund.
pub fn return_of(id: Str, lines: [(Text, Quantity, Usd)]) -> Return {
  by_code = Map.of(lines, ((code, units, refund)) => (code, ReturnLine { units, refund }))
  Return { id, recorded_at: Moment.epoch(), lines: ReturnLines(by_code) }
}

// It's voided an hour after it was recorded.
pub fn voided(recorded: Return, after_return: Size) -> Return {
  Return { ..recorded, void: Void { voided_at: recorded.recorded_at + 1h, after_return } }
}
