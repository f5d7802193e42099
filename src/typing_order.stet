// The proof that the order of typing never changes the total. Any reordering is a series of swaps
// of neighboring lines. A swap leaves an equal cart, and equal carts start from the same quote,
// which is all that pricing is given of them.
import ./carts { Cart }
import ./entries { Entry }
import ./products { Code }
import ./quotes { Quote, line_for }
import ./shop { Shop }

// The carts may differ in the order of their lines, as they do after an earlier swap.
pub fn a_swap_leaves_equal_carts(
  store: Shop,
  a: Cart,
  b: Cart,
  first: Entry,
  second: Entry,
) -> Bool {
  require a == b
  claim result

  // A line that's refused, such as one that takes off units before they're added, isn't in the
  // order.
  forward = after_both(store, a, first, second) else return true
  backward = after_both(store, b, second, first) else return true

  // Either way, each code has had the same changes.
  prove every code: Code { forward.quantity_of(code) == backward.quantity_of(code) }
  proof same_contents_make_equal_carts(forward, backward)
  forward == backward
}

pub fn a_line_keeps_carts_equal(store: Shop, a: Cart, b: Cart, entry: Entry) -> Bool {
  require a == b
  claim result

  after(store, a, entry) == after(store, b, entry)
}

pub proof fn equal_carts_give_the_same_quote(store: Shop, a: Cart, b: Cart) {
  require a == b
  claim identical(Quote.at_list_price(store, a), Quote.at_list_price(store, b))

  map_same(store.products, product => line_for(product, a), product => line_for(product, b))
  filter_same(store.coupon_codes(), code => a.coupons.has(code), code => b.coupons.has(code))
}

proof fn same_contents_make_equal_carts(a: Cart, b: Cart) {
  require every code: Code { a.quantity_of(code) == b.quantity_of(code) }
  require every code: Code { a.coupons.has(code) == b.coupons.has(code) }
  claim a == b
}

fn after(store: Shop, cart: Cart, entry: Entry) -> Cart? {
  var changed = copy cart
  entry.apply(store, edit changed) catch _ { return none }
  changed
}

fn after_both(store: Shop, cart: Cart, first: Entry, second: Entry) -> Cart? {
  after(store, try after(store, cart, first), second)
}
