// The shop's file of products and offers, and the checks that it makes sense.
import json { Json }
import ./money { Usd, dollars }
import ./offers { Bundle, Offer, QuantityBreak }
import ./products { Code, Name, Product }

pub data Shop is Json { name: Name, products: List<Product>, offers: List<Offer> = [] }

pub data Mistake { message: Text }

pub fn Shop.parse(source: [u8]) -> Shop {
  // Otherwise an order would have two lines for one product, and be charged for both.
  claim if succeeds {
    every j in 0..result.products.size {
      every i in 0..j { result.products[i].code != result.products[j].code }
    }
  }

  parsed = json.decode_strict<Shop>(source) catch e { fail Mistake { message: "{e}" } }

  // Products and coupons are typed into the same field, so they can't share a code.
  codes = parsed.products.map(product => product.code) + parsed.coupon_codes()
  refuse_repeats("code", codes.map(code => Text(code)))
  refuse_repeats("offer name", parsed.offers.map(offer => Text(offer.name)))
  for offer in parsed.offers {
    parsed.check_offer(offer) catch e { fail Mistake { message: "{offer.name}: {e.message}" } }
  }

  parsed
}

pub fn Shop.product(self, code: Str) -> read Product? {
  @products.first_where(product => product.code == code)
}

pub fn Shop.coupon_codes(self) -> List<Code> {
  @offers.filter_map(offer => if offer.deal is :coupon(coupon) { coupon.code } else { none })
}

fn refuse_repeats(kind: Str, names: [Text]) {
  claim if succeeds {
    every j in 0..names.size {
      every i in 0..j { names[i] != names[j] }
    }
  }

  var seen = Set<Text>()
  for name in names {
    if seen.has(name) { fail Mistake { message: "the {kind} {name} is used twice" } }
    seen.add(name)
  }
}

fn Shop.check_offer(self, offer: Offer) {
  match offer.deal {
    :bundle(bundle) => @check_bundle(bundle)
    :quantity_break(quantity_break) => @check_tiers(quantity_break)
    :coupon(coupon) => if coupon.off is :amount(amount) and amount == 0 {
      fail Mistake { message: "it takes nothing off" }
    }
  }
}

fn Shop.check_bundle(self, bundle: Bundle) {
  var apart: Usd = 0
  for code, quantity in bundle.items { apart += @list_price(code) * quantity }
  if bundle.price >= apart {
    fail Mistake { message: "it has to cost less than its items do apart, {dollars(apart)}" }
  }
}

fn Shop.check_tiers(self, quantity_break: QuantityBreak) {
  if quantity_break.tiers.is_empty() { fail Mistake { message: "it has no tiers" } }
  var from = 0, price = @list_price(quantity_break.product)
  for tier in quantity_break.tiers {
    if tier.from <= from {
      fail Mistake { message: "its tiers' quantities have to go up" }
    }

    if tier.each >= price {
      fail Mistake { message: "from {tier.from}, it has to cost less than {dollars(price)} each" }
    }

    from = tier.from
    price = tier.each
  }
}

fn Shop.list_price(self, code: Str) -> Usd {
  product = @product(code) else fail Mistake { message: "there's no product {code}" }
  product.price
}
