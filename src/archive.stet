// The folder of saved orders, with a numbered file for each. Several desks may share it.
import io
import json
import ./receipts { Receipt }

// How long a save waits for another desk that's saving under the same number. It polls for its
// turn.
const longest_wait = 5s

// One desk's use of the folder. It has to last as long as the desk is open.
pub type Archive {
  folder: Path,
  highest: Size,  // of the order numbers that this desk has seen in use
}

// Why the folder isn't the one that the desk has been saving in, or isn't whole.
pub type Refusal = missing | lost(number: Size)

data Taken {}

// Makes the folder if it's missing. Later on, a missing one means that its orders are out of reach.
pub fn Archive.open(folder: Path) -> Archive {
  io.make_folders(folder)
  Archive { folder, highest: last_number(folder) }
}

// Saves the order under the next free number, and returns that. A Refusal writes nothing.
//
// A save that fails may still have written its file. So `attempt` keeps the number that was being
// tried, and passing it again with the same order's id replaces that file and doesn't add a second.
pub fn Archive.save(
  edit self,
  receipt: Receipt,
  edit attempt: Size?,
  wait: Duration = longest_wait,
) -> Size {
  last = last_number(@folder) catch io.Error { reason: :missing | :not_folder, .. } {
    fail Refusal.missing
  }

  @remember(last)
  @refuse_if_behind()
  var number = attempt else @highest + 1
  loop {
    attempt = number
    save_unless_taken(@file_of(number), receipt, wait) catch Taken {} {
      @remember(number)
      number = @highest + 1
      continue
    }

    @remember(number)
    return number
  }
}

pub fn Archive.load(self, number: Size) -> Receipt {
  json.decode_saved<Receipt>(io.read(@file_of(number)))
}

fn Archive.remember(edit self, number: Size) { @highest = max(@highest, number) }

// Older orders may be moved out, so any order from the highest up will do.
fn Archive.refuse_if_behind(self) {
  if not io.exists(@file_of(@highest)) and last_number(@folder) < @highest {
    fail Refusal.lost(@highest)
  }
}

fn save_unless_taken(file: Path, receipt: Receipt, wait: Duration) {
  io.update(file, wait: wait, contents => {
    if contents is some(saved) and id_in(saved) != receipt.heading.id { fail Taken {} }

    concat([json.pretty(json.encode(receipt)), "\n"])
  })
}

fn id_in(contents: [u8]) -> Text? { json.try_decode<Receipt>(try contents.utf8())?.heading.id }

fn Archive.file_of(self, number: Size) -> Path { "{@folder}/{number.zero_pad(6)}.json" }

fn last_number(folder: Path) -> Size {
  io.list_names(folder).filter_map(name => number_in(name)).max() else 0
}

// Returns none for a file that isn't named as an order is.
fn number_in(name: [u8]) -> u32? {
  u32.of(try (try name.strip_suffix(".json")).parse_digits(10))
}
