// What the shop sells, and how it's named and counted.
import json { Json }
import ./money { Price }

const code_letters = ascii_set_where(c => c is 'A'..='Z' | '0'..='9' | '-')

// With the limit on a price, this keeps every total far inside what a Usd can hold.
pub const max_quantity = 99_999

pub type Quantity = Int where 1 <= it <= max_quantity
pub type Units = Int where 0 <= it <= max_quantity

// What the clerk types for a product or a coupon.
pub type Code = Text where is_code(it), "must be capital letters, digits and dashes after the first"

pub type Name = Text where not it.is_blank(), "can't be blank"

pub data Product is Json { code: Code, name: Name, price: Price }

fn is_code(text: Str) -> Bool {
  not text.is_empty() and not text.starts_with("-") and text.bytes.all(c => code_letters.has(c))
}
