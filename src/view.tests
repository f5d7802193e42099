import system { FakeDisk }
import ./desks { Desk, after_typing }
import ./keyboard {
  backspace, clear_field, ctrl_n, ctrl_o, ctrl_r, ctrl_s, ctrl_t, ctrl_x, delete, escape, page_down,
  up,
}
import ./samples { best_quote, cart_of, coffee_shop }

with Fs, Disk, FileInfo, FileControl = FakeDisk.new()

test "a line that's refused stays to be corrected, and Escape drops it" {
  var desk = after_typing("mugg\r")
  expect desk.shows("No product or coupon is called MUGG.") and desk.state.order.cart.is_empty()
  desk.press("{backspace}\r")
  expect desk.state.order.cart == cart_of("MUG") and not desk.shows("No product")
  desk.press("cup\r{escape}")
  expect desk.state.typed == "" and not desk.shows("No product")
}

test "single keys change and remove the selected line" {
  expect after_typing("mug\rbeans\r+++-").state.order.cart == cart_of("MUG, BEANS 3")
  expect after_typing("mug 5\rbeans\r{up}{delete}+").state.order.cart == cart_of("BEANS 2")
  expect after_typing("mug\rwelcome\r{delete}").state.order.cart == cart_of("MUG")
  expect after_typing("+-{delete}").state.order.cart.is_empty()
}

test "a minus in a typed line isn't a command" {
  expect after_typing("mug 5\rbeans\rmug -2\r").state.order.cart == cart_of("MUG 3, BEANS")
}

test "part of a name finds a product, and Tab fills in its code" {
  var desk = after_typing("french")
  expect desk.shows("Tab: PRESS French press $34.95")
  desk.press("\t2\r")
  expect desk.state.order.cart == cart_of("PRESS 2")
}

table Keys  | text: Str {
  beans     | "beans 3\r"
  grinder   | "grinder\r"
  set       | "kettle\rscale\r"
  bulk      | "beans 99999\r"
  coupons   | "welcome\rsave10\r"
  stray     | "é"
  more      | "+"
  fewer     | "-"
  previous  | up
  remove    | delete
  scroll    | page_down
  complete  | "\t"
  enter     | "\r"
  back      | escape
  yes       | "y"
  save      | ctrl_s
  compare   | ctrl_t
  look_up   | "{ctrl_o}1"
  find      | "{ctrl_o}{clear_field}a\r"
  save_as   | "{ctrl_s}Ann\r"
  take_back | ctrl_r
  void      | ctrl_x
  to_void   | "mug\r{ctrl_s}\r{ctrl_r}mug\r{ctrl_s}{ctrl_x}1\r"
  new_order | ctrl_n
}

test "whatever is pressed, the form has the price of its cart" (
  steps: [Keys; 20],
  columns: u8,
  rows: u8,
) {
  var desk = Desk.new((1 + Int(columns), 1 + rows % 50))
  store = coffee_shop()
  for step in steps {
    desk.press(step.text)
    expect desk.state.order.quote == best_quote(store, desk.state.order.cart)
    expect desk.state.order.cart.is_empty() or desk.state.selected_code() is not none
  }
}
