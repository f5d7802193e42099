import system { FakeDisk }
import ./desks {
  after_anns_order, after_returning, after_typing, open_order, open_return_box, returning,
}
import ./folders { folder_now }
import ./keyboard { ctrl_c, ctrl_q, ctrl_s, ctrl_x }
import ./samples { cart_of }

with Fs, Disk, FileInfo, FileControl = FakeDisk.new()

test "quitting asks first if there's an order to lose" {
  expect after_typing(ctrl_q).session.has_quit()

  var desk = after_typing("mug\r" + each(ctrl_q, ctrl_c, "{ctrl_s}{ctrl_c}"))
  expect desk.shows("Discard it and quit?") and not desk.session.has_quit()
  desk.press("Y")
  expect desk.session.has_quit()
}

test "quitting asks about the return, and then about any order on the form" {
  _ = after_anns_order()
  on_the_form = each("", "kettle\r")
  quit = each(ctrl_q, ctrl_c, ctrl_q + ctrl_c)
  var desk = after_typing("{on_the_form}{open_return_box}mug\rpre{quit}")
  expect desk.shows("Drop its lines and quit?") and not desk.session.has_quit()
  desk.press("n")
  expect desk.shows("Total refund $9.02") and desk.shows("Return › pre")

  desk.press("{quit}y")
  expect desk.state.order.cart == cart_of(on_the_form.trim())
  if not on_the_form.is_empty() {
    expect desk.shows("Discard it and quit?") and not desk.session.has_quit()
    desk.press("y")
  }

  expect desk.session.has_quit()
}

test "a box with no lines is no reason to ask before quitting" {
  expect returning(ctrl_q).session.has_quit()
}

test "Ctrl-C at a void's question asks about the order on the form, and voids nothing" {
  var desk = after_returning("press\r")
  before = folder_now()
  desk.press("kettle\r{open_order}{ctrl_x}1\r{ctrl_c}")
  expect desk.shows("Discard it and quit?")
  desk.press("n")
  expect desk.state.dialog is none and desk.shows("Total $59.00") and folder_now() == before
}
