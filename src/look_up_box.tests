import io
import system { FakeDisk }
import zone
import ./desks { Desk, after_anns_order, after_typing, form_for }
import ./folders { file_order, saved_order }
import ./keyboard { clear_field, ctrl_o, ctrl_s, down, escape }
import ./samples { cart_of, coffee_shop }
import ./shop { Shop }

with Fs, Disk, FileInfo, FileControl = FakeDisk.new()

test "a saved order keeps its refund prices, and can be looked up in the middle of another" {
  _ = after_typing("mug 6\r{ctrl_s}\r")

  var desk = Desk.new()
  desk.state = form_for(Shop { ..coffee_shop(), offers: [] })
  desk.press("beans\r{ctrl_o}1\r")
  expect desk.shows("Refund 6 at $9.50")
  desk.press(escape)
  expect desk.state.order.cart == cart_of("BEANS") and desk.state.dialog is none
}

test "a look-up that fails says why" {
  Fs.files["orders/000002.json"] = copy "[]".bytes
  expect after_typing("{ctrl_o}1\r").shows("There's no order 1.")
  expect after_typing("{ctrl_o}2\r").shows("Order 2 is damaged")
  expect after_typing("{ctrl_o}{each("", " ", "-1", "9".repeat(30))}\r")
    .shows("Type the order's number.")
  expect after_typing("{ctrl_o}../shop\r").shows("No order is for ../shop.")
}

fn file_three_orders_and_a_damaged_one() {
  _ = after_anns_order()
  _ = after_typing("kettle\r{ctrl_s}Bob\r\rscale\r{ctrl_s}Joanna\r")
  Fs.write_file("orders/000004.json", "damaged")
}

test "part of a name lists its orders, the highest first, and Enter opens the chosen one" {
  file_three_orders_and_a_damaged_one()
  var desk = after_typing("{ctrl_o}ANN\r")
  today = zone.format("%Y-%m-%d", Clock.now())
  expect desk.shows("3 Joanna {today} $42.00") and desk.shows("1 Ann Lee {today} $138.50")
  expect desk.shows("1 file couldn't be read.") and not desk.shows("Bob")
  expect desk.state.listing()?.findings.matches.map(found => found.number) == [3, 1]

  desk.press("{down}\r")
  expect desk.shows("Order 1 is saved") and desk.shows("Total $138.50")

  desk.press("\r{ctrl_o}zed\r")
  expect desk.shows("No order is for zed.") and desk.shows("1 file couldn't be read.")
  desk.press("{clear_field}2\r")
  expect desk.shows("Order 2 is saved") and desk.shows("Bob")
}

test "a list is dropped when its text changes or its box closes" {
  file_three_orders_and_a_damaged_one()
  var desk = after_typing("{ctrl_o}ann\r l")
  expect not desk.shows("Joanna") and not desk.shows("couldn't be read")
  desk.press("\r")
  expect desk.shows("1 Ann Lee") and not desk.shows("Joanna")

  desk.press(escape)
  desk.press(ctrl_o)
  expect not desk.shows("Ann Lee")
  desk.press("\r{clear_field}2\r")
  expect desk.shows("Order 2 is saved")
}

test "what was sought outlasts its box, until an order is opened" {
  var desk = after_anns_order()
  desk.press("\r{ctrl_o}ann\r")
  expect desk.shows("1 Ann Lee")
  desk.press(escape)
  desk.press(ctrl_o)
  expect desk.shows("│ ann │") and not desk.shows("Ann Lee")
  desk.press("\r")
  expect desk.shows("1 Ann Lee")
  desk.press("\r")
  expect desk.shows("Order 1 is saved")
  desk.press("\r{ctrl_o}")
  expect desk.shows("Order number or customer's name")
}

test "case is ignored in any alphabet, and digits may be part of a name" {
  (name, sought) =
    each(("Zoë Öz", " ZOË ö "), ("Οδυσσεύς", "ΟΔΥΣ"), ("Bay 12", "y 1"), ("A-1", "a-1"))
  file_order(1, name)
  file_order(2, "Zoe Oz")
  desk = after_typing("{ctrl_o}{sought}\r")
  expect desk.state.listing()?.findings.matches.map(found => found.number) == [1]
  expect not desk.shows("couldn't be read")
}

test "a search finds names that look the same, which are kept as they were typed" {
  names = ["Pat O’Brien", "Jo O'Brien", "Ann  Lee", "Mary\u{a0}Ann Fox"]
  for at, name in names {
    expect after_typing("mug\r{ctrl_s}{name}\r").screen.contains(name)
    expect saved_order(at + 1).heading.customer == name
  }

  (sought, numbers): (Str, List<Size>) = each(
    ("o'brien", [2, 1]),
    ("O’BRIEN", [2, 1]),
    ("ann lee", [3]),
    ("ann   lee", [3]),
    ("mary ann", [4]),
    ("obrien", []),
    ("annlee", []),
  )
  desk = after_typing("{ctrl_o}{sought}\r")
  expect desk.state.listing()?.findings.matches.map(found => found.number) == numbers
  for number in numbers { expect desk.screen.contains(names[number - 1]) }
}

test "a search counts the orders' files that it can't read, and no others" {
  for number in 1..=3 { file_order(number, "Ann") }
  Fs.write_file("orders/notes.txt", "Ann")
  Fs.write_file("orders/000002.json", "[]")
  Fs.denied = ["orders/000003.json"]
  desk = after_typing("{ctrl_o}ann\r")
  expect desk.shows("1 Ann") and desk.shows("2 files couldn't be read.")
}

test "a search says so if the folder is missing" {
  var desk = Desk.new()
  io.remove("orders")
  desk.press("{ctrl_o}ann\r")
  expect desk.shows("The orders folder is missing.") and not desk.shows("No order")
}

test "a long list of orders scrolls, below the field and above the warning" {
  for number in 1..=60 { file_order(number, "Ann{"e".repeat(number * 2)}") }
  Fs.write_file("orders/000061.json", "damaged")
  var desk = after_typing("{ctrl_o}aNN\r")
  expect desk.shows("60 Anne") and not desk.shows("10 Anne") and desk.shows("1970-01-01 $12.00")
  expect desk.shows("aNN") and desk.shows("1 file couldn't be read.")

  desk.press(down.repeat(50))
  expect desk.shows("10 Anne") and not desk.shows("60 Anne")
  expect desk.shows("aNN") and desk.shows("1 file couldn't be read.")
  desk.press("\r")
  expect desk.shows("Order 10 is saved")
}
