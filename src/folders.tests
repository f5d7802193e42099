// The orders folder on a fake disk: what tests put in it, find in it and make fail.
import io
import json
import system { FakeDisk }
import ./receipts { Receipt, Return }

with Fs, Disk, FileInfo, FileControl = FakeDisk.new()

pub fn saved_order(number: Size) -> Receipt {
  json.decode_saved<Receipt>(io.read("orders/{number.zero_pad(6)}.json"))
}

// Puts returns in an order's file, whether or not they're right.
pub fn file_returns(number: Size, returns: [Return]) {
  var receipt = saved_order(number)
  for each in returns { receipt.add_return(each) }
  io.save("orders/{number.zero_pad(6)}.json", json.encode(receipt))
}

// Returns each file in the folder, with its contents.
pub fn files_in(folder: Path) -> List<(Text, List<u8>)> {
  io.list_names(folder).map(name => (name, io.read("{folder}/{name}")))
}

// Returns none if the folder is missing.
pub fn folder_now() -> List<(Text, List<u8>)>? {
  if io.exists("orders") { files_in("orders") } else { none }
}

// While `action` runs, this many syncs work, and the rest fail.
pub fn with_failing_syncs<E>(good_syncs: Size, action: fn() fails E) {
  Fs.syncs_before_failure = good_syncs
  action()
  Fs.syncs_before_failure = none
}

// Makes a write in `action` fail, before or after it reaches the file. A write syncs a draft, gives
// that the file's name, and then syncs the folder.
pub fn with_failing_write<E>(reaches_file: Bool, action: fn() fails E) {
  with_failing_syncs(if reaches_file { 1 } else { 0 }, action)
}
