import system { FakeDisk }
import ./desks { after_typing }
import ./keyboard { ctrl_n }
import ./samples { cart_of }

with Fs, Disk, FileInfo, FileControl = FakeDisk.new()

test "an order is discarded only after a Y" {
  var desk = after_typing("mug\r{ctrl_n}\r+n")
  expect desk.state.order.cart == cart_of("MUG") and desk.state.dialog is none
  desk.press("{ctrl_n}y")
  expect desk.state.order.cart.is_empty() and not desk.session.has_quit()
}
