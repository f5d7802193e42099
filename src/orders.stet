// The order that's being taken: a cart, and its price in one shop. Only this module can change
// either, so the price can't fall behind the cart.
import ./carts { Cart }
import ./entries { Entry }
import ./pricing
import ./quotes { Quote }
import ./shop { Shop }

// The form's state is copied at every key, so the shop is shared.
pub type Order {
  pub readonly store: Frozen<Shop>,
  pub readonly cart: Cart,
  pub readonly quote: Quote,
}
  // The quote is what pricing this cart afresh gives.
  claim price_of(@store, @cart) is some(fresh) and identical(@quote, fresh)

  // The customer is charged for all that's in the cart, and for nothing else.
  claim @quote.has_the_goods_of(@store, @cart)
  claim every code, _ in @cart.quantities { @store.product(code) is not none }

// This is never none. But to a proof it is if pricing panics, which lets a type's claim call it.
pub fn price_of(store: Shop, cart: Cart) -> Quote? {
  pricing.cheapest(store.offers, Quote.at_list_price(store, cart))
}

pub fn Order.new(store: Frozen<Shop>) -> Order {
  claim identical(result.store, store) and result.cart.is_empty()

  cart = Cart.new()
  quote = price_of(store, cart) else never
  Order { store, cart, quote }
}

// Enters a line, and prices the whole cart afresh, so that nothing depends on how it came to be.
pub fn Order.enter(edit self, entry: Entry) {
  claim succeeds == entry.is_allowed(@store, old @cart)
  claim if succeeds { entry.leads_from(old @cart, @cart, @store) }
  claim if fails { identical(self, old self) }
  claim identical(@store, old @store)

  entry.apply(@store, edit @cart)
  @quote = price_of(@store, @cart) else never
}
