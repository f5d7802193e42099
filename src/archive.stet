// The folder of saved orders, with a numbered file for each. Several desks may share it.
import io
import json
import ./ledgers { Damaged, Filed, Ledger, Mismatch }
import ./money { Usd }
import ./names
import ./receipts { Heading, Receipt, Return }

// How long a desk waits for another that's writing the same file. It polls for its turn.
const longest_wait = 5s

// A listing counts numbers of up to 16 digits, which leaves a Size room for the orders after them.
type ListedNumber = Int where 0 <= it < 10_000_000_000_000_000

// One desk's use of the folder. It has to last as long as the desk is open.
pub type Archive {
  folder: Path,
  pub readonly highest: Size,  // of the order numbers that this desk has seen in use
}
  claim every method { @highest >= old @highest }

// The folder isn't the one that the desk has been saving in, or isn't whole.
pub type FolderProblem = missing | lost(number: Size)

pub FolderProblem is Shown {
  fn text(self) -> LogLine {
    match self {
      :missing => "The orders folder is missing."
      :lost(number) => "The orders folder has lost order {number}."
    }
  }
}

// Why another try at a save can't replace the file that the failed one may have left.
pub type RetryProblem =
  | has_return(number: Size)
  | damaged(number: Size)  // so there's no telling whose it is

pub RetryProblem is Shown {
  fn text(self) -> LogLine {
    match self {
      :has_return(number) => "Order {number} has a return, so it can't be changed."
      :damaged(number) => "Order {number}'s file is damaged."
    }
  }
}

// Why an order's file isn't fit for a return or a void.
pub type FileProblem = missing | damaged(Damaged) | changed(Mismatch)

pub fn FileProblem.message(self, number: Size) -> Text {
  match self {
    :missing => "Order {number}'s file is missing."
    :damaged(damage) => "Order {number} is damaged: {damage.reason}"
    :changed(:other_order) => "Order {number}'s file no longer holds the same order."
    :changed(:lost_return) => "Order {number}'s file has lost a return."
    :changed(:lost_void) => "Order {number}'s file has lost a void."
  }
}

// The number that an order was last tried under.
pub data Attempt { number: Size, has_begun_writing: Bool }

// A return's number, and its order as the file has it.
pub data Recorded { return_number: Size, order: Filed }

// An order as its file has it, once a return is void.
pub data Voided { was_already_void: Bool, order: Filed }

// What a search found, with the highest number first.
pub data Findings { matches: List<Match> = [], unreadable_files: Size = 0 }
pub data Match { number: Size, heading: Heading, total: Usd }

// What a save finds under the number that it's trying.
type Occupant = nothing | moved_out | damaged | another_order | same_order(Ledger)

// A file that has a return is kept, since writing the order again would erase that.
type SavePlan = write | keep(Ledger)

// The number isn't free, so the save has to try the next.
data Taken {}

// Makes the folder if it's missing. Later on, a missing one means that its orders are out of reach.
pub fn Archive.open(folder: Path) -> Archive {
  io.make_folders(folder)
  Archive { folder, highest: last_number(folder) }
}

// Saves the order under the next free number. Any failure but an io.Error writes nothing.
//
// A save that fails may still have written its file. So `attempt` keeps the number that was being
// tried, and passing it again with the same order's id replaces that file and doesn't add a second.
// If the file has a return by then, or is damaged, it's kept as it is.
pub fn Archive.save(
  edit self,
  receipt: Receipt,
  edit attempt: Attempt?,
  wait: Duration = longest_wait,
) -> Filed {
  // The number is remembered, and it's a new one unless this order was tried under it before.
  claim if succeeds { result.number <= @highest }
  claim if succeeds {
    result.number > old @highest or result.number == (old attempt)?.number
  }

  claim never uses files except [files.read, io.update]  // So it can't make the folder.

  @remember(last_number(@folder))
  @refuse_if_behind()
  loop {
    number = attempt?.number else (@highest + 1)
    ledger = @save_unless_taken(number, receipt, edit attempt, wait) catch Taken {} {
      @remember(number)
      attempt = none
      continue
    }

    @remember(number)
    return Filed { number, ledger: Frozen.of(ledger) }
  }
}

pub fn Archive.load(edit self, number: Size) -> Ledger {
  contents = io.read(@file_of(number))
  @remember(number)
  Ledger.parse(contents)
}

// Adds a return to its order's file, which has to hold just what the return was priced from.
//
// After an io.Error the return may be on file, and passing it again doesn't add a second. Any other
// failure writes nothing.
pub fn Archive.record_return(
  self,
  seen: Filed,
  added: Return,
  wait: Duration = longest_wait,
) -> Recorded {
  claim never uses files except [files.read, io.update]

  @update_order(seen.number, wait, saved => {
    var ledger = Ledger.parse(saved)
    return_number = ledger.record(seen.ledger, added)
    (contents_for(ledger), Recorded { return_number, order: seen.with_ledger(ledger) })
  })
}

// Voids a return in its order's file, which has to hold the order, and every return and void, that
// was seen.
//
// After an io.Error the return may be void. Any other failure writes nothing.
pub fn Archive.void_return(
  self,
  seen: Filed,
  return_number: Size,
  now: Moment,
  wait: Duration = longest_wait,
) -> Voided {
  claim never uses files except [files.read, io.update]

  @update_order(seen.number, wait, saved => {
    var ledger = Ledger.parse(saved)
    was_already_void = not ledger.void(seen.ledger, return_number, now)

    // The update syncs an unchanged file too, in case its void came from a try that failed.
    updated = if was_already_void { copy saved } else { contents_for(ledger) }
    (updated, Voided { was_already_void, order: seen.with_ledger(ledger) })
  })
}

// Finds the orders whose customer's name looks as if it contains the text.
pub fn Archive.search(edit self, text: Str) -> Findings {
  wanted = names.search_key(text)
  var findings = Findings {}
  for number in reverse numbers_in(@folder).sorted() {
    ledger = @load(number) catch _ {
      findings.unreadable_files += 1
      continue
    }

    receipt = ledger.receipt
    if names.search_key(receipt.heading.customer).contains(wanted) {
      findings.matches.push(Match { number, heading: receipt.heading, total: receipt.total })
    }
  }

  findings
}

// Takes a turn at an order's file. `change` gets its contents, and returns the new ones along with
// the answer for the caller.
fn Archive.update_order<T: Owned, E>(
  self,
  number: Size,
  wait: Duration,
  change: readonly fn([u8]) -> (List<u8>, T) fails E | Damaged | Mismatch,
) -> T {
  var answer: T? = none
  io.update(@file_of(number), wait: wait, contents => {
    (updated, outcome) = change(contents else fail FileProblem.missing)
    answer = outcome
    updated
  }) catch e {
    match take e {
      Damaged(damage) => fail FileProblem.damaged(damage)
      Mismatch(mismatch) => fail FileProblem.changed(mismatch)

      // With no folder, the update can't even take its turn.
      io.Error(problem) if answer is none and problem.reason is :missing | :not_folder =>
        fail FileProblem.missing
      other => fail other
    }
  }

  answer else panic("an update that succeeds has read its file")
}

fn Archive.save_unless_taken(
  edit self,
  number: Size,
  receipt: Receipt,
  edit attempt: Attempt?,
  wait: Duration,
) -> Ledger {
  may_have_written = attempt?.has_begun_writing == true
  var ledger = Ledger.without_returns(receipt)
  io.update(@file_of(number), wait: wait, contents => {
    @refuse_if_behind()  // The folder may have changed during the wait for this turn.
    occupant = @occupant_of(number, contents, receipt.heading)
    match plan_save(occupant, number, receipt, may_have_written) {
      :keep(on_file) => {
        ledger = on_file
        copy (contents else panic("a file that's kept was read"))  // The update still syncs it.
      }
      :write => {
        attempt = Attempt { number, has_begun_writing: true }
        ledger = Ledger.without_returns(receipt)
        contents_for(ledger)
      }
    }
  }) catch io.Error(problem) {
    attempt = attempt else Attempt { number, has_begun_writing: false }
    fail problem
  }

  ledger
}

fn Archive.occupant_of(self, number: Size, contents: [u8]?, heading: Heading) -> Occupant {
  saved = contents else return if number <= @highest { :moved_out } else { :nothing }
  ledger = Ledger.parse(saved) catch _ { return :damaged }
  if ledger.receipt.heading.id == heading.id { :same_order(ledger) } else { :another_order }
}

// Fails unless the order can have this number. If an earlier try may have written the file, no
// other number is safe until that's seen to be another order's.
fn plan_save(
  take occupant: Occupant,
  number: Size,
  receipt: Receipt,
  may_have_written: Bool,
) -> SavePlan {
  match take occupant {
    :nothing => :write
    :moved_out if may_have_written => fail FolderProblem.lost(number)
    :damaged if may_have_written => fail RetryProblem.damaged(number)
    :moved_out | :damaged | :another_order => fail Taken {}
    :same_order(on_file) if on_file.receipt.returns.is_empty() => :write
    :same_order(on_file) if on_file.receipt.is_same_sale(receipt) => :keep(on_file)
    :same_order(_) => fail RetryProblem.has_return(number)
  }
}

fn contents_for(ledger: Ledger) -> List<u8> {
  concat([json.pretty(json.encode(ledger.receipt)), "\n"])
}

fn Archive.remember(edit self, number: Size) { @highest = max(@highest, number) }

// Older orders may be moved out, so any order from the highest up will do.
fn Archive.refuse_if_behind(edit self) {
  if @highest == 0 or io.exists(@file_of(@highest)) { return }
  last = last_number(@folder)
  if last < @highest { fail FolderProblem.lost(@highest) }
  @remember(last)
}

fn Archive.file_of(self, number: Size) -> Path { "{@folder}/{name_of(number)}" }

fn name_of(number: Size) -> Text { "{number.zero_pad(6)}.json" }

fn last_number(folder: Path) -> Size { numbers_in(folder).max() else 0 }

fn numbers_in(folder: Path) -> List<ListedNumber> {
  names = io.list_names(folder) catch io.Error { reason: :missing | :not_folder, .. } {
    fail FolderProblem.missing
  }

  names.filter_map(name => number_in(name))
}

// Returns none unless this is the very name that the desk would give an order.
fn number_in(name: [u8]) -> ListedNumber? {
  number = try ListedNumber.of(try (try name.strip_suffix(".json")).parse_digits(10))
  if name == name_of(number) { number } else { none }
}
