// The folder of saved orders, with a numbered file for each. Several desks may share it.
import io
import json
import ./receipts { Receipt }

// How long a save waits for another desk that's saving under the same number. It polls for its
// turn.
const longest_wait = 5s

data Taken {}

// Saves the order under the next free number, and returns that.
//
// A save that fails may still have written its file. So `attempt` keeps the number that was being
// tried, and passing it again with the same order's id replaces that file and doesn't add a second.
pub fn save(
  folder: Path,
  receipt: Receipt,
  edit attempt: Size?,
  wait: Duration = longest_wait,
) -> Size {
  io.make_folders(folder)
  var number = attempt else last_number(folder) + 1
  loop {
    attempt = number
    save_unless_taken(file_of(folder, number), receipt, wait) catch Taken {} {
      number += 1
      continue
    }

    return number
  }
}

pub fn load(folder: Path, number: Size) -> Receipt {
  json.decode_saved<Receipt>(io.read(file_of(folder, number)))
}

fn save_unless_taken(file: Path, receipt: Receipt, wait: Duration) {
  io.update(file, wait: wait, contents => {
    if contents is some(saved) and id_in(saved) != receipt.heading.id { fail Taken {} }

    concat([json.pretty(json.encode(receipt)), "\n"])
  })
}

fn id_in(contents: [u8]) -> Text? { json.try_decode<Receipt>(try contents.utf8())?.heading.id }

fn file_of(folder: Path, number: Size) -> Path { "{folder}/{number.zero_pad(6)}.json" }

fn last_number(folder: Path) -> Size {
  io.list_names(folder).filter_map(name => number_in(name)).max() else 0
}

// Returns none for a file that isn't named as an order is.
fn number_in(name: [u8]) -> u32? {
  u32.of(try (try name.strip_suffix(".json")).parse_digits(10))
}
