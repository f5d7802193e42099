// The proof that the order of typing never changes the total. A cart holds each code's net change,
// which no reordering alters, and equal carts have the same price.
import ./carts { Cart }
import ./entries { Entry }
import ./orders { Order }
import ./products { Code }
import ./quotes { equal_carts_give_the_same_quote }
import ./shop { Shop }

// An order, and the lines that it has accepted. One that's refused, such as one that takes off
// units before they're added, isn't among them.
pub type Typed { pub readonly order: Order, pub readonly accepted: List<Entry> }
  claim holds_the_net_changes(@order.cart, @order.store, @accepted)

// Enters any number of lines into a new order, as the form does.
pub fn type_in(store: Frozen<Shop>, entries: [Entry]) -> Typed {
  claim identical(result.order.store, store)

  var order = Order.new(store), accepted = List<Entry>()
  for entry in entries {
    invariant identical(order.store, store) and holds_the_net_changes(order.cart, store, accepted)

    order.enter(entry) catch _ { continue }
    accepted.push(entry)
  }

  Typed { order, accepted }
}

// The same accepted lines, in any order, give the very same quote: its total, its offers and each
// item's share.
pub proof fn the_order_of_typing_is_ignored(a: Typed, b: Typed) {
  require identical(a.order.store, b.order.store) and is_permutation(a.accepted, b.accepted)
  claim identical(a.order.quote, b.order.quote)

  store = a.order.store
  reordered_lines_make_equal_carts(store, a.accepted, b.accepted, a.order.cart, b.order.cart)
  equal_carts_give_the_same_quote(store, a.order.cart, b.order.cart)
}

spec fn net_change(entries: [Entry], code: Code) -> Int {
  entries.sum(entry => if entry.code == code { entry.change } else { 0 })
}

spec fn holds_the_net_changes(cart: Cart, store: Shop, entries: [Entry]) -> Bool {
  every code: Code {
    if store.product(code) is not none {
      cart.quantity_of(code) == net_change(entries, code) and not cart.coupons.has(code)
    } else {
      cart.quantity_of(code) == 0
        and net_change(entries, code) == if cart.coupons.has(code) { 1 } else { 0 }
    }
  }
}

proof fn reordered_lines_make_equal_carts(
  store: Shop,
  one: [Entry],
  other: [Entry],
  a: Cart,
  b: Cart,
) {
  require is_permutation(one, other)
  require holds_the_net_changes(a, store, one) and holds_the_net_changes(b, store, other)
  claim a == b
}
