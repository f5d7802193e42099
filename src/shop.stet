// What the shop sells, as its file describes it.
import json { Json }
import ./money { Price }

const code_letters = ascii_set_where(c => c is 'A'..='Z' | '0'..='9' | '-')

// What the clerk types for a product or a coupon.
pub type Code = Text where is_code(it), "must be capital letters, digits and dashes after the first"

pub type Name = Text where not it.is_blank(), "can't be blank"

pub data Product is Json { code: Code, name: Name, price: Price }

pub data Shop is Json { name: Name, products: List<Product> }

// A shop file that's well formed, but doesn't make sense.
pub data Mistake { message: Text }

fn is_code(text: Str) -> Bool {
  not text.is_empty() and not text.starts_with("-") and text.bytes.all(c => code_letters.has(c))
}

pub fn Shop.parse(source: [u8]) -> Shop {
  parsed = json.decode_strict<Shop>(source) catch e { fail Mistake { message: "{e}" } }
  refuse_repeats("code", parsed.products.map(product => product.code))
  parsed
}

fn refuse_repeats(kind: Str, names: [Text]) {
  var seen = Set<Text>()
  for name in names {
    if seen.has(name) { fail Mistake { message: "the {kind} {name} is used twice" } }
    seen.add(name)
  }
}

pub fn Shop.product(self, code: Str) -> read Product? {
  @products.first_where(product => product.code == code)
}
