// A desk for tests to type into. A Session runs the view with no terminal.
import io
import system { FakeDisk }
import extra/term_ui as ui
import ./app { App }
import ./archive { Archive }
import ./folders { saved_order, with_failing_write }
import ./keyboard { ctrl_o, ctrl_r, ctrl_s, escape }
import ./money { Usd }
import ./samples { coffee_shop }
import ./shop { Shop }
import ./view

with Fs, Disk, FileInfo, FileControl = FakeDisk.new()

pub fn form_for(store: Shop) -> App { App.new(Frozen.of(store), Archive.open("orders")) }

pub data Desk { state: App, session: ui.Session, screen: Text = "" }

pub fn Desk.new(size: (Int, Int) = (80, 24)) -> Desk {
  var desk = Desk { state: form_for(coffee_shop()), session: ui.Session.new(size) }
  desk.press("")
  desk
}

pub fn Desk.press(edit self, keys: Str) {
  @session.send_keys(keys)
  @render()
}

pub fn Desk.render(edit self) {
  frame =
    @session.render((edit provider) => with ui.View = edit provider { view.show(edit @state) })

  @screen = frame.text()
}

// Looks for text in one row, whatever the spacing.
pub fn Desk.shows(self, text: Str) -> Bool {
  @screen.lines().any(row => row.words().list().join(" ").contains(text))
}

pub fn after_typing(keys: Str) -> Desk {
  var desk = Desk.new()
  desk.press(keys)
  desk
}

// It comes to $138.50.
pub const anns_lines = "press\rmug 7\rbeans 4\rsave10\r"

// Saves Ann's order, and returns the desk, which shows it.
pub fn after_anns_order() -> Desk { after_typing("{anns_lines}{ctrl_s}Ann Lee\r") }

// Presses keys whose save, return or void fails, before or after it reaches the file.
pub fn Desk.press_and_fail(edit self, keys: Str, reaches_file: Bool = true) {
  with_failing_write(reaches_file, () => @press(keys))
}

// Returns a desk whose save of these lines wrote order 1, and then failed. Its save box is closed.
pub fn after_a_doubtful_save(lines: Str = "mug\r", customer: Str = "") -> Desk {
  var desk = after_typing(lines)
  total = desk.state.order.quote.total()
  desk.press_and_fail("{ctrl_s}{customer}\r")
  expect desk.shows("The order may not be saved") and saved_order(1).total == total
  desk.press(escape)
  desk
}

// Returns a desk that has saved Ann's order as number 1 and Bob's as number 2.
pub fn after_two_orders() -> Desk {
  after_typing("mug 2\r{ctrl_s}Ann\r\rkettle\r{ctrl_s}Bob\r\r")
}

pub const save_for_cy = "scale\r{ctrl_s}Cy\r"

pub fn Desk.refuses(self, reason: Str) -> Bool {
  @shows(reason) and @shows("You can save again once it's back.")
}

pub fn Desk.has_saved(self, number: Size, customer: Str, total: Usd) -> Bool {
  receipt = saved_order(number)
  @shows("Order {number} is saved")
    and (receipt.heading.customer, receipt.total) == (customer, total)
}

pub const open_order = "{ctrl_o}1\r"
pub const open_return_box = "{open_order}{ctrl_r}"

// Returns a new desk, with these lines in a return box for Ann's order.
pub fn returning(lines: Str) -> Desk {
  if not io.exists("orders/000001.json") { _ = after_anns_order() }
  after_typing(open_return_box + lines)
}

// Returns a desk that shows Ann's order, with these lines recorded as return 1.
pub fn after_returning(lines: Str) -> Desk {
  var desk = after_anns_order()
  desk.press("{ctrl_r}{lines}{ctrl_s}")
  desk
}
