import io
import json
import sim
import system { FakeDisk }
import zone
import ./desks { Desk, after_anns_order, after_typing }
import ./folders { file_order, file_returns, folder_now, saved_order }
import ./keyboard {
  alt_k, backspace, clear_field, ctrl_o, ctrl_r, ctrl_s, ctrl_t, ctrl_x, delete, down, end, escape,
  home, left, page_down, pasted, up,
}
import ./samples { return_of }

with Fs, Disk, FileInfo, FileControl = FakeDisk.new()

fn file_three_orders_and_a_damaged_one() {
  _ = after_anns_order()
  _ = after_typing("kettle\r{ctrl_s}Bob\r\rscale\r{ctrl_s}Joanna\r")
  Fs.write_file("orders/000004.json", "damaged")
}

test "part of a name lists its orders, the highest first, and Enter opens the chosen one" {
  file_three_orders_and_a_damaged_one()
  var desk = after_typing("{ctrl_o}ANN\r")
  today = zone.format("%Y-%m-%d", Clock.now())
  expect desk.shows("3 Joanna {today} $42.00") and desk.shows("1 Ann Lee {today} $138.50")
  expect desk.shows("1 file couldn't be read.") and not desk.shows("Bob")
  expect desk.state.listing()?.findings.matches.map(found => found.number) == [3, 1]

  desk.press("{down}\r")
  expect desk.shows("Order 1 is saved") and desk.shows("Total $138.50")

  desk.press("\r{ctrl_o}zed\r")
  expect desk.shows("No order is for zed.") and desk.shows("1 file couldn't be read.")
  desk.press("{clear_field}2\r")
  expect desk.shows("Order 2 is saved") and desk.shows("Bob")
}

test "a list is dropped when its text changes or its box closes" {
  file_three_orders_and_a_damaged_one()
  var desk = after_typing("{ctrl_o}ann\r l")
  expect not desk.shows("Joanna") and not desk.shows("couldn't be read")
  desk.press("\r")
  expect desk.shows("1 Ann Lee") and not desk.shows("Joanna")

  desk.press(escape)
  desk.press(ctrl_o)
  expect not desk.shows("Ann Lee")
  desk.press("\r{clear_field}2\r")
  expect desk.shows("Order 2 is saved")
}

test "what was sought outlasts its box, until an order is opened" {
  var desk = after_anns_order()
  desk.press("\r{ctrl_o}ann\r")
  expect desk.shows("1 Ann Lee")
  desk.press(escape)
  desk.press(ctrl_o)
  expect desk.shows("│ ann │") and not desk.shows("Ann Lee")
  desk.press("\r")
  expect desk.shows("1 Ann Lee")
  desk.press("\r")
  expect desk.shows("Order 1 is saved")
  desk.press("\r{ctrl_o}")
  expect desk.shows("Order number or customer's name")
}

test "case is ignored in any alphabet, and digits may be part of a name" {
  (name, sought) =
    each(("Zoë Öz", " ZOË ö "), ("Οδυσσεύς", "ΟΔΥΣ"), ("Bay 12", "y 1"), ("A-1", "a-1"))
  file_order(1, name)
  file_order(2, "Zoe Oz")
  desk = after_typing("{ctrl_o}{sought}\r")
  expect desk.state.listing()?.findings.matches.map(found => found.number) == [1]
  expect not desk.shows("couldn't be read")
}

test "a search finds names that look the same, which are kept as they were typed" {
  names = ["Pat O’Brien", "Jo O'Brien", "Ann  Lee", "Mary\u{a0}Ann Fox"]
  for at, name in names {
    expect after_typing("mug\r{ctrl_s}{name}\r").screen.contains(name)
    expect saved_order(at + 1).heading.customer == name
  }

  (sought, numbers): (Str, List<Size>) = each(
    ("o'brien", [2, 1]),
    ("O’BRIEN", [2, 1]),
    ("ann lee", [3]),
    ("ann   lee", [3]),
    ("mary ann", [4]),
    ("obrien", []),
    ("annlee", []),
  )
  desk = after_typing("{ctrl_o}{sought}\r")
  expect desk.state.listing()?.findings.matches.map(found => found.number) == numbers
  for number in numbers { expect desk.screen.contains(names[number - 1]) }
}

test "a search counts the orders' files that it can't read, and no others" {
  for number in 1..=3 { file_order(number, "Ann") }
  Fs.write_file("orders/notes.txt", "Ann")
  Fs.write_file("orders/000002.json", "[]")
  Fs.denied = ["orders/000003.json"]
  desk = after_typing("{ctrl_o}ann\r")
  expect desk.shows("1 Ann") and desk.shows("2 files couldn't be read.")
}

test "a search says so if the folder is missing" {
  var desk = Desk.new()
  io.remove("orders")
  desk.press("{ctrl_o}ann\r")
  expect desk.shows("The orders folder is missing.") and not desk.shows("No order")
}

test "a long list of orders scrolls, below the field and above the warning" {
  for number in 1..=60 { file_order(number, "Ann{"e".repeat(number * 2)}") }
  Fs.write_file("orders/000061.json", "damaged")
  var desk = after_typing("{ctrl_o}aNN\r")
  expect desk.shows("60 Anne") and not desk.shows("10 Anne") and desk.shows("1970-01-01 $12.00")
  expect desk.shows("aNN") and desk.shows("1 file couldn't be read.")

  desk.press(down.repeat(50))
  expect desk.shows("10 Anne") and not desk.shows("60 Anne")
  expect desk.shows("aNN") and desk.shows("1 file couldn't be read.")
  desk.press("\r")
  expect desk.shows("Order 10 is saved")
}

test "a saved order shows its returns, and only the refund prices that are left" {
  expect not after_anns_order().shows("Refunded")
  file_returns(1, [return_of("a", [("MUG", 2, 18.05), ("PRESS", 1, 27.51)])])
  desk = after_typing("{ctrl_o}1\r")
  expect desk.shows("Return 1 1970-01-01 00:00 UTC 3 units $45.56") and desk.shows("2 MUG, 1 PRESS")
  expect desk.shows("2 returned. Refund 5 at $9.03") and not desk.shows("$9.02")
  expect desk.shows("1 returned.") and not desk.shows("at $27.51")
  expect desk.shows("Refund 1 at $11.94, then 3 at $11.95")
  expect desk.shows("Total $138.50") and desk.shows("Refunded $45.56 of $138.50")
}

test "a void return stays listed, and no longer counts" {
  _ = after_anns_order()
  first = return_of("a", [("MUG", 2, 18.05), ("PRESS", 1, 27.51)])
  file_returns(1, [samples.voided(first, 2), return_of("b", [("MUG", 3, 27.09)])])
  desk = after_typing("{ctrl_o}1\r")
  expect desk.shows("Return 1 1970-01-01 00:00 UTC 3 units VOID $45.56")
  expect desk.shows("Voided 1970-01-01 01:00 UTC: 2 MUG, 1 PRESS")
  expect desk.shows("Return 2 1970-01-01 00:00 UTC 3 units $27.09")
  expect desk.shows("3 returned. Refund 1 at $9.02, then 3 at $9.03")
  expect desk.shows("Refund 1 at $27.51") and not desk.shows("1 returned.")
  expect desk.shows("Refunded $27.09 of $138.50")
}

test "an order with a wrong return is damaged, for a look-up and for a search" {
  _ = after_anns_order()
  file_returns(1, [return_of("a", [("PRESS", 2, 55.02)])])
  expect after_typing("{ctrl_o}1\r").shows("Order 1 is damaged: return 1 contradicts")
  expect after_typing("{ctrl_o}ann\r").shows("1 file couldn't be read.")
}

test "a long list of returns scrolls, and what's been refunded stays in view" {
  _ = after_typing("filter 40\r{ctrl_s}\r")
  file_returns(1, List.filled_by(40, at => return_of("{at}", [("FILTER", 1, 5.99)])))
  var desk = after_typing("{ctrl_o}1\r")
  expect desk.shows("Refunded $239.60 of $239.60") and not desk.shows("Return 40")
  desk.press(page_down.repeat(6))
  expect desk.shows("Refunded $239.60 of $239.60") and desk.shows("Return 40")
}

test "the next order can be typed over a receipt, a key at a time or all at once" {
  is_at_once = each(false, true)
  var desk = after_anns_order()
  for (lines, total) in [("kettle\rmug 2\r", "$83.00"), ("filter\rmug 2\r", "$29.99")] {
    if is_at_once {
      desk.press(lines)
    } else {
      for key in lines.chars { desk.press("{key}") }
    }

    expect desk.state.dialog is none and desk.shows("Total {total}")
    desk.press("{ctrl_s}\r")
  }

  expect desk.shows("Order 3 is saved") and saved_order(3).total == 29.99
  for number in 1..=3 { expect saved_order(number).returns.is_empty() }
}

test "a line can be typed over the comparison" {
  desk = after_typing("mug 2\r{ctrl_t}kettle\r")
  expect desk.state.dialog is none and desk.shows("Total $83.00")
}

// Keys that act on the form without opening a box.
table FormKeys | text: Str {
  line         | "mug 2\r"
  other_line   | "filter\r"
  coupon       | "save10\r"
  half_a_line  | "gri"
  digit        | "1"
  more         | "+"
  enter        | "\r"
  complete     | "\t"
  backspace    | backspace
  left         | left
  up           | up
  delete       | delete
}

// Types `earlier` and then `later` at two desks, of which one opens a box in between.
fn expect_box_to_give_way(earlier: Str, later: Str) {
  Fs.write_file("orders/000001.json", order_with_a_return)
  before = folder_now()
  (opening, title) = each(("{ctrl_o}1\r", "Order 1 is saved"), (ctrl_t, "Combinations"))
  var desk = after_typing(earlier + opening)
  expect desk.shows(title)
  desk.press(later)

  plain = after_typing(earlier + later)
  expect desk.state.dialog is none and folder_now() == before
  expect desk.state.order.cart == plain.state.order.cart
  expect (desk.state.typed, desk.state.selected) == (plain.state.typed, plain.state.selected)
}

const order_with_a_return: Text = {
  var order = samples.anns_order()
  order.add_return(return_of("a", [("PRESS", 1, 27.51)]))
  json.encode(order)
}

test "any character acts over a saved order or the comparison as it does on the form" {
  expect_box_to_give_way("mug 2\r", "{Char(u8(each(32..127)))}")
}

test "whatever is on the form, typing or pasting over either box gives the same order" (
  earlier: [FormKeys; 4],
  later: [FormKeys; 4],
) {
  set_time_limit(120s)
  first: Text = sim.one_of(["u", "é", "-", pasted("press\r\n2\n")])
  expect_box_to_give_way(
    earlier.map(keys => keys.text).join(""),
    first + later.map(keys => keys.text).join(""),
  )
}

test "typing over either box goes in at the cursor" {
  expect_box_to_give_way("mug 2{left}", each("13", pasted("13")) + "\r")
}

test "an order can be typed over a return that's just been recorded, which can then be voided" {
  var desk = after_anns_order()
  desk.press("{ctrl_r}press\r{ctrl_s}")
  expect desk.shows("Return 1 is recorded. Refund $27.51.")
  desk.press("save10\rgrinder\r")
  expect desk.shows("Total $89.00") and desk.shows("SAVE10 Coupon, not used")
  desk.press("{ctrl_o}1\r{ctrl_x}1\ry")
  expect desk.shows("Return 1 is void. $27.51 is no longer refunded.")
}

test "keys that don't type leave either box open, and don't reach the form" {
  _ = after_anns_order()
  var desk = after_typing("mug\rbeans\r{each("", "gri")}{each("{ctrl_o}1\r", ctrl_t)}")
  before = copy desk.state
  for key in ["\t", backspace, alt_k, delete, up, clear_field, ctrl_s, ctrl_o, ctrl_t] {
    desk.press(key)
    expect desk.state.dialog == before.dialog and desk.state.order.cart == before.order.cart
    expect (desk.state.typed, desk.state.selected) == (before.typed, before.selected)
    expect not desk.shows("ctrl+s")
  }

  desk.press(each("\r", escape))
  expect desk.state.dialog is none and desk.state.typed == before.typed
}

test "the arrows, Home and End scroll a long receipt" {
  var desk = Desk.new((80, 12))
  desk.press("beans\rkettle\rmug\rscale\r{ctrl_s}Ann\r")
  top = copy desk.screen
  desk.press(down)
  expect not desk.shows("Ann") and desk.shows("1 BEANS")
  desk.press(up)
  expect desk.screen == top and not desk.shows("1 SCALE")
  desk.press(end)
  expect desk.shows("Refund 1 at $42.00")
  desk.press(home)
  expect desk.screen == top
}

test "a long comparison scrolls" {
  var desk = Desk.new((80, 5))
  desk.press("kettle\rdripper\rfilter\rgrinder\rscale\rwelcome\rsave10\r{ctrl_t}")
  expect not desk.shows("Catalog coupon $179.99")
  desk.press(page_down)
  expect desk.shows("Catalog coupon $179.99")
}
