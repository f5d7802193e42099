// Generated shops and orders, with so few products that their offers nearly always compete.
import json
import ./carts { Cart }
import ./offers { Bundle, Coupon, Deal, Offer, QuantityBreak, Reduction, Tier }
import ./money { Price, Usd }
import ./products { Code, Product, Quantity }
import ./shop { Shop }

type Few = Int where 0 <= it <= 2
type Several = Int where 0 <= it <= 6
type Step = Int where 1 <= it <= 9

type Kind = bundle | quantity_break | amount_coupon | percent_coupon

// Each kind of offer reads these fields in its own way.
data OfferSketch { kind: Kind, needs: [Few; 3], size: Step, is_exclusive: Bool, is_typed: Bool }

pub data Sketch { offers: [OfferSketch; 5], quantities: [Several; 3] }

const catalog: List<Product> = [
  Product { code: "A", name: "A", price: 10.00 },
  Product { code: "B", name: "B", price: 3.33 },
  Product { code: "C", name: "C", price: 0.25 },
]

fn coupon_code(at: Size) -> Code { Code("COUPON{at}") }

fn tenths_of(amount: Usd, tenths: Int) -> Price { Price(Usd.units(amount.units * tenths / 10)) }

fn OfferSketch.deal(self, at: Size) -> Deal {
  match @kind {
    :bundle => @bundle()
    :quantity_break => {
      product = catalog[@needs[0]]
      first = Tier { from: 1 + @needs[1], each: tenths_of(product.price, @size) }
      second = Tier { from: 4 + @needs[2], each: tenths_of(product.price, @size - 1) }
      :quantity_break(QuantityBreak { product: product.code, tiers: [first, second] })
    }
    :amount_coupon => @coupon(at, :amount(Price(Usd(@size))))
    :percent_coupon => @coupon(at, :percent(@size * 11 + 1))
  }
}

fn OfferSketch.bundle(self) -> Deal {
  needs = if @needs == [0, 0, 0] { [1, 1, 1] } else { @needs }
  var items = Map<Code, Quantity>(), apart: Usd = 0
  for at, product in catalog {
    if needs[at] > 0 { items[product.code] = needs[at] }
    apart += product.price * needs[at]
  }

  :bundle(Bundle { items, price: tenths_of(apart, @size) })
}

fn OfferSketch.coupon(self, at: Size, off: Reduction) -> Deal {
  :coupon(Coupon { code: coupon_code(at), off, min_spend: Price(Usd(20 * @needs[0])) })
}

// The shop goes through its file's format, which shows that it's one that a user could write.
pub fn Sketch.shop(self) -> Shop {
  drawn = List.filled_by(5, at => {
    Offer { name: "Offer {at}", deal: @offers[at].deal(at), is_exclusive: @offers[at].is_exclusive }
  })

  Shop.parse(json.encode(Shop { name: "Shop", products: catalog, offers: drawn })) catch e {
    panic("{e.message}")
  }
}

pub fn Sketch.cart(self) -> Cart {
  var cart = Cart.new()
  for at, product in catalog { expect cart.add(product.code, @quantities[at]) }
  for at, offer in @offers {
    if offer.is_typed and offer.kind is :amount_coupon | :percent_coupon {
      cart.add_coupon(coupon_code(at))
    }
  }

  cart
}
