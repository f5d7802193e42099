import random
import ./samples { coffee_shop }

type Few = Int where 1 <= it <= 5

// The proof is about the lines that are accepted. This shows that ordinary ones are, in any order.
test "lines that only add are accepted however they're shuffled" (
  drawn: [(u8, Few); 12],
  seed: Int,
) {
  store = Frozen.of(coffee_shop())
  entries = store.coupon_codes().map(code => Entry { code, change: 1 })
    + drawn.map(((at, change)) => {
      Entry { code: store.products[Int(at) % store.products.size].code, change }
    })

  var shuffled = copy entries, rng = random.new(seed)
  rng.shuffle(edit shuffled)
  (a, b) = (type_in(store, entries), type_in(store, shuffled))
  expect a.accepted == entries and b.accepted == shuffled and a.order.quote == b.order.quote
}

test "units can't be taken off before they're added" {
  (add, take_off) = (Entry.parse("MUG 2"), Entry.parse("MUG -1"))
  expect type_in(Frozen.of(coffee_shop()), [take_off, add]).accepted == [add]
}
