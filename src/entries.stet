// A line that the clerk types, such as "mug 2", and what it does to the cart.
import ./carts { Cart, Change }
import ./products { Code, max_quantity }
import ./shop { Shop }

pub data Entry { code: Code, change: Change }

pub data Refused { message: Text }

pub fn Entry.parse(typed: Str) -> Entry { Entry.parse_with(typed, unknown_code) }

// `refuse_code` words the refusal of a word that can't be anything's code.
pub fn Entry.parse_with(typed: Str, refuse_code: fn(Str) -> Refused) -> Entry {
  words = typed.words().list()
  if not 1 <= words.size <= 2 {
    fail Refused { message: "Type a code and a quantity, as in MUG 2." }
  }

  name = words[0].upper_ascii()
  code = Code.of(name) else fail refuse_code(name)
  Entry { code, change: if words.size == 2 { parse_change(words[1]) } else { 1 } }
}

fn parse_change(word: Str) -> Change {
  if word.to_int() is some(number) and number != 0 and Change.of(number) is some(change) {
    return change
  }

  fail Refused {
    message: "A quantity is 1 to {max_quantity.with_commas()}, with a minus to take units off.",
  }
}

fn unknown_code(code: Str) -> Refused {
  Refused { message: "No product or coupon is called {code}." }
}

pub fn Entry.apply(self, store: Shop, edit cart: Cart) {
  claim succeeds == @is_allowed(store, old cart)
  claim if fails { identical(cart, old cart) }
  claim if succeeds { @leads_from(old cart, cart, store) }

  if store.product(@code) is not none {
    @change_product(edit cart)
  } else if store.coupon_codes().has(@code) {
    @change_coupon(edit cart)
  } else {
    fail unknown_code(@code)
  }
}

// A line changes its own product or coupon, and nothing else.
pub spec fn Entry.leads_from(self, before: Cart, after: Cart, store: Shop) -> Bool {
  is_product = store.product(@code) is not none
  every code: Code {
    after.quantity_of(code)
        == before.quantity_of(code) + if is_product and code == @code { @change } else { 0 }
      and after.coupons.has(code)
        == if not is_product and code == @code { @change == 1 } else { before.coupons.has(code) }
  }
}

pub spec fn Entry.is_allowed(self, store: Shop, cart: Cart) -> Bool {
  if store.product(@code) is not none {
    return 0 <= cart.quantity_of(@code) + @change <= max_quantity
  }

  store.coupon_codes().has(@code) and @change == if cart.coupons.has(@code) { -1 } else { 1 }
}

fn Entry.change_product(self, edit cart: Cart) {
  if cart.add(@code, @change) { return }
  if @change < 0 {
    fail Refused { message: "The order has {cart.quantity_of(@code)} of {@code}." }
  }

  fail Refused { message: "A line can't have more than {max_quantity.with_commas()} units." }
}

fn Entry.change_coupon(self, edit cart: Cart) {
  match (@change, cart.coupons.has(@code)) {
    (1, false) => cart.add_coupon(@code)
    (-1, true) => cart.remove_coupon(@code)
    (-1, false) => fail Refused { message: "{@code} isn't on the order." }
    else => fail Refused { message: "A coupon counts only once." }
  }
}
