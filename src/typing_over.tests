// Typing over a saved order or the comparison, which closes it and goes to the form.
import json
import sim
import system { FakeDisk }
import ./desks { after_anns_order, after_typing }
import ./folders { folder_now, saved_order }
import ./keyboard {
  alt_k, backspace, clear_field, ctrl_o, ctrl_r, ctrl_s, ctrl_t, ctrl_x, delete, escape, left,
  pasted, up,
}
import ./samples { return_of }

with Fs, Disk, FileInfo, FileControl = FakeDisk.new()

test "the next order can be typed over a receipt, a key at a time or all at once" {
  is_at_once = each(false, true)
  var desk = after_anns_order()
  for (lines, total) in [("kettle\rmug 2\r", "$83.00"), ("filter\rmug 2\r", "$29.99")] {
    if is_at_once {
      desk.press(lines)
    } else {
      for key in lines.chars { desk.press("{key}") }
    }

    expect desk.state.dialog is none and desk.shows("Total {total}")
    desk.press("{ctrl_s}\r")
  }

  expect desk.shows("Order 3 is saved") and saved_order(3).total == 29.99
  for number in 1..=3 { expect saved_order(number).returns.is_empty() }
}

test "a line can be typed over the comparison" {
  desk = after_typing("mug 2\r{ctrl_t}kettle\r")
  expect desk.state.dialog is none and desk.shows("Total $83.00")
}

// Keys that act on the form without opening a box.
table FormKeys | text: Str {
  line         | "mug 2\r"
  other_line   | "filter\r"
  coupon       | "save10\r"
  half_a_line  | "gri"
  digit        | "1"
  more         | "+"
  enter        | "\r"
  complete     | "\t"
  backspace    | backspace
  left         | left
  up           | up
  delete       | delete
}

// Types `earlier` and then `later` at two desks, of which one opens a box in between.
fn expect_box_to_give_way(earlier: Str, later: Str) {
  Fs.write_file("orders/000001.json", order_with_a_return)
  before = folder_now()
  (opening, title) = each(("{ctrl_o}1\r", "Order 1 is saved"), (ctrl_t, "Combinations"))
  var desk = after_typing(earlier + opening)
  expect desk.shows(title)
  desk.press(later)

  plain = after_typing(earlier + later)
  expect desk.state.dialog is none and folder_now() == before
  expect desk.state.order.cart == plain.state.order.cart
  expect (desk.state.typed, desk.state.selected) == (plain.state.typed, plain.state.selected)
}

const order_with_a_return: Text = {
  var order = samples.anns_order()
  order.add_return(return_of("a", [("PRESS", 1, 27.51)]))
  json.encode(order)
}

test "any character acts over a saved order or the comparison as it does on the form" {
  expect_box_to_give_way("mug 2\r", "{Char(u8(each(32..127)))}")
}

test "whatever is on the form, typing or pasting over either box gives the same order" (
  earlier: [FormKeys; 4],
  later: [FormKeys; 4],
) {
  set_time_limit(120s)
  first: Text = sim.one_of(["u", "é", "-", pasted("press\r\n2\n")])
  expect_box_to_give_way(
    earlier.map(keys => keys.text).join(""),
    first + later.map(keys => keys.text).join(""),
  )
}

test "typing over either box goes in at the cursor" {
  expect_box_to_give_way("mug 2{left}", each("13", pasted("13")) + "\r")
}

test "an order can be typed over a return that's just been recorded, which can then be voided" {
  var desk = after_anns_order()
  desk.press("{ctrl_r}press\r{ctrl_s}")
  expect desk.shows("Return 1 is recorded. Refund $27.51.")
  desk.press("save10\rgrinder\r")
  expect desk.shows("Total $89.00") and desk.shows("SAVE10 Coupon, not used")
  desk.press("{ctrl_o}1\r{ctrl_x}1\ry")
  expect desk.shows("Return 1 is void. $27.51 is no longer refunded.")
}

test "keys that don't type leave either box open, and don't reach the form" {
  _ = after_anns_order()
  var desk = after_typing("mug\rbeans\r{each("", "gri")}{each("{ctrl_o}1\r", ctrl_t)}")
  before = copy desk.state
  for key in ["\t", backspace, alt_k, delete, up, clear_field, ctrl_s, ctrl_o, ctrl_t] {
    desk.press(key)
    expect desk.state.dialog == before.dialog and desk.state.order.cart == before.order.cart
    expect (desk.state.typed, desk.state.selected) == (before.typed, before.selected)
    expect not desk.shows("ctrl+s")
  }

  desk.press(each("\r", escape))
  expect desk.state.dialog is none and desk.state.typed == before.typed
}
