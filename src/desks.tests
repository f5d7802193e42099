// A desk for tests to type into. A Session runs the view with no terminal.
import io
import json
import system { FakeDisk }
import extra/term_ui as ui
import ./app { App }
import ./archive { Archive }
import ./keyboard { ctrl_s, escape }
import ./receipts { Receipt, Return }
import ./samples { coffee_shop }
import ./shop { Shop }
import ./view

with Fs, Disk, FileInfo, FileControl = FakeDisk.new()

pub fn form_for(store: Shop) -> App { App.new(Frozen.of(store), Archive.open("orders")) }

pub fn saved_order(number: Size) -> Receipt {
  json.decode_saved<Receipt>(io.read("orders/{number.zero_pad(6)}.json"))
}

// Puts returns in an order's file, whether or not they're right.
pub fn file_returns(number: Size, returns: [Return]) {
  var receipt = saved_order(number)
  for each in returns { receipt.add_return(each) }
  io.save("orders/{number.zero_pad(6)}.json", json.encode(receipt))
}

pub data Desk { state: App, session: ui.Session, screen: Text = "" }

pub fn Desk.new(size: (Int, Int) = (80, 24)) -> Desk {
  var desk = Desk { state: form_for(coffee_shop()), session: ui.Session.new(size) }
  desk.press("")
  desk
}

pub fn Desk.press(edit self, keys: Str) {
  @session.send_keys(keys)
  @render()
}

pub fn Desk.render(edit self) {
  frame =
    @session.render((edit provider) => with ui.View = edit provider { view.show(edit @state) })

  @screen = frame.text()
}

// Looks for text in one row, whatever the spacing.
pub fn Desk.shows(self, text: Str) -> Bool {
  @screen.lines().any(row => row.words().list().join(" ").contains(text))
}

pub fn after_typing(keys: Str) -> Desk {
  var desk = Desk.new()
  desk.press(keys)
  desk
}

// Saves the order that the tickets' cases begin with, and returns the desk, which shows it.
pub fn after_anns_order() -> Desk {
  after_typing("press\rmug 7\rbeans 4\rsave10\r{ctrl_s}Ann Lee\r")
}

// A save syncs its file, gives that its name, and then syncs the folder.
pub const syncs_before_naming = 1

// Returns a desk whose save of one mug wrote its file, and then failed.
pub fn after_a_doubtful_save() -> Desk {
  var desk = Desk.new()
  Fs.syncs_before_failure = syncs_before_naming
  desk.press("mug\r{ctrl_s}\r")
  Fs.syncs_before_failure = none
  expect desk.shows("The order may not be saved") and saved_order(1).total == 12.00
  desk.press(escape)
  desk
}

// Returns each file in the folder, with its contents.
pub fn files_in(folder: Path) -> List<(Text, List<u8>)> {
  io.list_names(folder).map(name => (name, io.read("{folder}/{name}")))
}

// Returns none if the folder is missing.
pub fn folder_now() -> List<(Text, List<u8>)>? {
  if io.exists("orders") { files_in("orders") } else { none }
}
