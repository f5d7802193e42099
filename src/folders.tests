// The orders folder on a fake disk: what tests put in it, find in it and make fail.
import io
import json
import system { FakeDisk }
import ./carts { Cart }
import ./money { Price }
import ./products { Code, Product, Quantity }
import ./quotes { Quote }
import ./receipts { Heading, Receipt, Return, Void }
import ./samples
import ./shop { Shop }

with Fs, Disk, FileInfo, FileControl = FakeDisk.new()

pub fn saved_order(number: Size) -> Receipt {
  json.decode_saved<Receipt>(io.read("orders/{number.zero_pad(6)}.json"))
}

// Puts returns in an order's file, whether or not they're right.
pub fn file_returns(number: Size, returns: [Return]) {
  var receipt = saved_order(number)
  for each in returns { receipt.add_return(each) }
  io.save("orders/{number.zero_pad(6)}.json", json.encode(receipt))
}

// Files an order of one mug.
pub fn file_order(number: Size, customer: Str) {
  heading = Heading { ..samples.heading("{number}"), customer }
  receipt = Receipt.of(samples.quote_of("MUG"), heading)
  Fs.write_file("orders/{number.zero_pad(6)}.json", json.encode(receipt))
}

// Files order 1, with 30 lines whose codes are the prefix and 0 to 29. Returns the codes.
pub fn file_a_long_order(prefix: Str, price: Price, quantity: Quantity) -> List<Code> {
  codes = List.filled_by(30, at => Code("{prefix}{at}"))
  var cart = Cart.new()
  for code in codes { expect cart.add(code, quantity) }
  store = Shop { name: "Shop", products: codes.map(code => Product { code, name: "Part", price }) }
  receipt = Receipt.of(Quote.at_list_price(store, cart), samples.heading("long"))
  Fs.write_file("orders/000001.json", json.encode(receipt))
  codes
}

// Returns each file in the folder, with its contents.
pub fn files_in(folder: Path) -> List<(Text, List<u8>)> {
  io.list_names(folder).map(name => (name, io.read("{folder}/{name}")))
}

// Returns none if the folder is missing.
pub fn folder_now() -> List<(Text, List<u8>)>? {
  if io.exists("orders") { files_in("orders") } else { none }
}

// While `action` runs, this many syncs work, and the rest fail.
pub fn with_failing_syncs<E>(good_syncs: Size, action: fn() fails E) {
  Fs.syncs_before_failure = good_syncs
  action()
  Fs.syncs_before_failure = none
}

// Makes a write in `action` fail, before or after it reaches the file. A write syncs a draft, gives
// that the file's name, and then syncs the folder.
pub fn with_failing_write<E>(reaches_file: Bool, action: fn() fails E) {
  with_failing_syncs(if reaches_file { 1 } else { 0 }, action)
}

pub fn swap_in_an_empty_folder() {
  io.rename("orders", "away")
  io.make_folders("orders")
}

// Voids return 1, as another desk would.
pub fn void_first_return() {
  var order = saved_order(1)
  order.mark_void(0, Void { voided_at: Clock.now(), after_return: order.returns.size })
  io.save("orders/000001.json", concat([json.pretty(json.encode(order)), "\n"]))
}
