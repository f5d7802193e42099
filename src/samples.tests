// Data that the tests share.
import ./shop { Shop }

pub const shop_file: [u8] = embed "../shop.json"

pub fn coffee_shop() -> Shop {
  Shop.parse(shop_file) catch e { panic("{e.message}") }
}
