// Helpers for the tests that call the archive directly, with no screen.
import json
import system { FakeDisk }
import ./archive { Archive, Attempt }
import ./ledgers { Filed }
import ./receipts { Receipt, Return }
import ./samples { anns_order, as_order_one, return_of }

with Fs, Disk, FileInfo, FileControl = FakeDisk.new()

pub fn save_once(receipt: Receipt) -> Size {
  var attempt: Attempt? = none
  var archive = Archive.open("orders")
  archive.save(receipt, edit attempt).number
}

pub fn load(number: Size) -> Receipt {
  var archive = Archive.open("orders")
  archive.load(number).receipt
}

fn id_in(contents: [u8]) -> Text? { json.try_decode<Receipt>(try contents.utf8())?.heading.id }

pub fn saved_ids() -> List<Text> {
  orders = Fs.files.filter((name, _) => name.ends_with(".json") and not name.contains("/."))
  orders.values().map(contents => id_in(contents) else panic("a file is torn"))
}

// Saves Ann's order as number 1, and returns what a desk would read.
pub fn file_anns_order() -> Filed {
  expect save_once(anns_order()) == 1
  as_order_one(anns_order())
}

pub fn next_mug(id: Str, seen: Filed) -> Return {
  return_of(id, [("MUG", 1, seen.ledger.refund_for("MUG", 1) else panic("no mug is left"))])
}
