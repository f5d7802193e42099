// A desk for tests to type into. A Session runs the view with no terminal.
import system { FakeDisk }
import extra/term_ui as ui
import ./app { App }
import ./archive { Archive }
import ./folders { saved_order, with_failing_write }
import ./keyboard { ctrl_s, escape }
import ./samples { coffee_shop }
import ./shop { Shop }
import ./view

with Fs, Disk, FileInfo, FileControl = FakeDisk.new()

pub fn form_for(store: Shop) -> App { App.new(Frozen.of(store), Archive.open("orders")) }

pub data Desk { state: App, session: ui.Session, screen: Text = "" }

pub fn Desk.new(size: (Int, Int) = (80, 24)) -> Desk {
  var desk = Desk { state: form_for(coffee_shop()), session: ui.Session.new(size) }
  desk.press("")
  desk
}

pub fn Desk.press(edit self, keys: Str) {
  @session.send_keys(keys)
  @render()
}

pub fn Desk.render(edit self) {
  frame =
    @session.render((edit provider) => with ui.View = edit provider { view.show(edit @state) })

  @screen = frame.text()
}

// Looks for text in one row, whatever the spacing.
pub fn Desk.shows(self, text: Str) -> Bool {
  @screen.lines().any(row => row.words().list().join(" ").contains(text))
}

pub fn after_typing(keys: Str) -> Desk {
  var desk = Desk.new()
  desk.press(keys)
  desk
}

// It comes to $138.50.
pub const anns_lines = "press\rmug 7\rbeans 4\rsave10\r"

// Saves Ann's order, and returns the desk, which shows it.
pub fn after_anns_order() -> Desk { after_typing("{anns_lines}{ctrl_s}Ann Lee\r") }

// Presses keys whose save, return or void fails, before or after it reaches the file.
pub fn Desk.press_and_fail(edit self, keys: Str, reaches_file: Bool = true) {
  with_failing_write(reaches_file, () => @press(keys))
}

// Returns a desk whose save of these lines wrote order 1, and then failed. Its save box is closed.
pub fn after_a_doubtful_save(lines: Str = "mug\r", customer: Str = "") -> Desk {
  var desk = after_typing(lines)
  total = desk.state.order.quote.total()
  desk.press_and_fail("{ctrl_s}{customer}\r")
  expect desk.shows("The order may not be saved") and saved_order(1).total == total
  desk.press(escape)
  desk
}
