// Generated shops and orders, with so few products that their offers nearly always compete.
import json
import ./carts { Cart }
import ./offers { Bundle, Coupon, Deal, Offer, QuantityBreak, Reduction, Tier }
import ./money { Price, Usd }
import ./products { Code, Product, Quantity }
import ./shop { Shop }

type Few = Int where 0 <= it <= 2
type Several = Int where 0 <= it <= 6
type Step = Int where 1 <= it <= 9

type Kind = bundle | quantity_break | amount_coupon | percent_coupon

// Each kind of offer reads these fields in its own way.
data OfferSketch { kind: Kind, needs: [Few; 3], size: Step, is_exclusive: Bool, is_typed: Bool }

pub data Sketch { offers: [OfferSketch; 5], quantities: [Several; 3] }

const catalog: List<Product> = [
  Product { code: "A", name: "A", price: 10.00 },
  Product { code: "B", name: "B", price: 3.33 },
  Product { code: "C", name: "C", price: 0.25 },
]

fn coupon_code(at: Size) -> Code { Code("COUPON{at}") }

fn tenths_of(amount: Usd, tenths: Int) -> Price { Price(Usd.units(amount.units * tenths / 10)) }

fn OfferSketch.deal(self, at: Size) -> Deal {
  match @kind {
    :bundle => @bundle()
    :quantity_break => {
      product = catalog[@needs[0]]
      first = Tier { from: 1 + @needs[1], each: tenths_of(product.price, @size) }
      second = Tier { from: 4 + @needs[2], each: tenths_of(product.price, @size - 1) }
      :quantity_break(QuantityBreak { product: product.code, tiers: [first, second] })
    }
    :amount_coupon => @coupon(at, :amount(Price(Usd(@size))))
    :percent_coupon => @coupon(at, :percent(@size * 11 + 1))
  }
}

fn OfferSketch.bundle(self) -> Deal {
  needs = if @needs == [0, 0, 0] { [1, 1, 1] } else { @needs }
  var items = Map<Code, Quantity>(), apart: Usd = 0
  for at, product in catalog {
    if needs[at] > 0 { items[product.code] = needs[at] }
    apart += product.price * needs[at]
  }

  :bundle(Bundle { items, price: tenths_of(apart, @size) })
}

fn OfferSketch.coupon(self, at: Size, off: Reduction) -> Deal {
  :coupon(Coupon { code: coupon_code(at), off, min_spend: Price(Usd(20 * @needs[0])) })
}

// A deal of the same kind that saves $1 or $2, or half the total, on products that all cost $4.
fn OfferSketch.tying_deal(self, at: Size) -> Deal {
  saving = 1 + @size % 2
  match @deal(at) {
    :bundle(bundle) => {
      apart = 4 * bundle.items.values().sum(units => Int(units))
      :bundle(Bundle { ..bundle, price: Price(Usd(apart - saving)) })
    }
    :quantity_break(terms) => {
      tier = Tier { from: terms.tiers[0].from, each: Price(Usd(4 - saving)) }
      :quantity_break(QuantityBreak { ..terms, tiers: [tier] })
    }
    :coupon(coupon) => {
      off: Reduction = if coupon.off is :percent(_) {
        :percent(50)
      } else {
        :amount(Price(Usd(saving)))
      }

      :coupon(Coupon { code: coupon.code, off })
    }
  }
}

pub fn Sketch.shop(self) -> Shop { @shop_of(catalog, at => @offers[at].deal(at)) }

// Many combinations in this shop have the same total.
pub fn Sketch.shop_with_ties(self) -> Shop {
  @shop_of(
    catalog.map(product => Product { ..product, price: 4 }),
    at => @offers[at].tying_deal(at),
  )
}

// The shop goes through its file's format, which shows that it's one that a user could write.
fn Sketch.shop_of(self, products: [Product], deal_at: fn(Size) -> Deal) -> Shop {
  drawn = List.filled_by(5, at => {
    Offer { name: "Offer {at}", deal: deal_at(at), is_exclusive: @offers[at].is_exclusive }
  })

  Shop.parse(json.encode(Shop { name: "Shop", products, offers: drawn })) catch e {
    panic("{e.message}")
  }
}

pub fn Sketch.cart(self) -> Cart {
  var cart = Cart.new()
  for at, product in catalog { expect cart.add(product.code, @quantities[at]) }
  for at, offer in @offers {
    if offer.is_typed and offer.kind is :amount_coupon | :percent_coupon {
      cart.add_coupon(coupon_code(at))
    }
  }

  cart
}
