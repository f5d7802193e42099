import io
import system { FakeDisk }
import tasks
import ./desks { Desk, after_anns_order, after_returning, after_typing, open_order }
import ./folders { file_a_long_order, files_in, folder_now, saved_order }
import ./keyboard { ctrl_o, ctrl_r, ctrl_s, ctrl_x, escape, page_down }
import ./samples { cart_of }

with Fs, Disk, FileInfo, FileControl = FakeDisk.new()

test "a return is shown, voided, and listed as void after a restart" {
  var desk = after_returning("mug 2\rbeans\r")
  recorded_at = time_of(Clock.now())
  expect desk.shows("Ctrl-R takes a return. Ctrl-X voids one.")
  _ = tasks.sleep(1h)
  desk.press("{ctrl_x}1\r")
  expect desk.shows("2 MUG Stoneware mug $18.05")
    and desk.shows("1 BEANS House beans, 12 oz $11.94")
  expect desk.shows("Total refund $29.99") and desk.shows("Void return 1?")
  desk.press(each("y", "Y"))
  expect desk.shows("Return 1 is void. $29.99 is no longer refunded.")

  var restarted = after_typing(open_order)
  expect restarted.shows("Return 1 {recorded_at} 3 units VOID $29.99")
  expect restarted.shows("Voided {time_of(Clock.now())}: 2 MUG, 1 BEANS")
  expect restarted.shows("Refunded $0.00 of $138.50") and not restarted.shows("returned.")
  restarted.press(ctrl_r)
  for row in ["BEANS House beans, 12 oz 4", "MUG Stoneware mug 7", "PRESS French press 1"] {
    expect restarted.shows(row)
  }
}

test "a void return's number isn't used again, and it can't be voided again" {
  var desk = after_returning("mug 2\rbeans\r")
  desk.press("{ctrl_x}1\ry{ctrl_r}press\r{ctrl_s}")
  expect desk.shows("Return 2 is recorded. Refund $27.51.")
  expect desk.shows("Refunded $27.51 of $138.50")
  before = folder_now()
  desk.press("{ctrl_x}1\r")
  expect desk.shows("Return 1 is already void.")
  desk.press("3\r")
  expect desk.shows("Order 1 has no return 3.") and folder_now() == before
}

test "a void leaves the other returns and the form alone" {
  _ = after_anns_order()
  var desk = after_typing("kettle\r{open_order}{ctrl_r}press\r{ctrl_s}{ctrl_r}beans 4\r{ctrl_s}")
  before = saved_order(1)
  desk.press("{ctrl_x}1\ry")
  expect desk.shows("Return 2 {time_of(Clock.now())} 4 units $47.79")
  expect desk.shows("Refunded $47.79 of $138.50") and desk.state.order.cart == cart_of("KETTLE")
  expect saved_order(1).returns[1] == before.returns[1]
  expect saved_order(1).as_sold() == before.as_sold()
}

test "Ctrl-X needs a return, and going back writes nothing" {
  var desk = after_anns_order()
  desk.press(ctrl_x)
  expect desk.shows("Order 1 has no returns.")
  desk.press("{ctrl_r}press\r{ctrl_s}")
  before = folder_now()
  desk.press(each("{ctrl_x}1\rn", "{ctrl_x}1\r{escape}", "{ctrl_x}1{escape}", "{ctrl_x}1\r\rN"))
  expect desk.shows("Order 1 is saved") and desk.shows("Refunded $27.51 of $138.50")
  expect folder_now() == before
}

test "going back drops the typed number, and what the desk had last said" {
  var desk = after_returning("press\r")
  desk.press("{ctrl_x}1{escape}")
  expect desk.shows("Order 1 is saved") and not desk.shows("Return 1 is recorded.")
  desk.press(ctrl_x)
  expect desk.shows("Return number")
  desk.press("\r")
  expect desk.shows("Type the return's number.")
}

test "of two desks that are asked about one return, only the first voids it" {
  var first = after_returning("press\r"), second = after_typing("{open_order}{ctrl_x}1\r")
  first.press("{ctrl_x}1\ry")
  expect first.shows("Return 1 is void.")
  before = folder_now()
  _ = tasks.sleep(1m)
  second.press("y")
  expect second.shows("Return 1 is already void.") and second.shows("VOID $27.51")
  expect folder_now() == before
}

test "a void waits for its order's file" {
  var desk = after_returning("press\r")
  desk.press("{ctrl_x}1\r")
  io.rename("orders/000001.json", "away.json")
  desk.press("y")
  expect desk.shows("Order 1's file is missing.") and not desk.shows("may be void")
  expect files_in("orders").is_empty()

  io.rename("away.json", "orders/000001.json")
  desk.press(each("y", "n{ctrl_x}1\ry"))
  expect desk.shows("Return 1 is void. $27.51 is no longer refunded.")
}

// The release before voids wrote this.
const old_return: [u8] = embed "../test/return_before_voids.json"

test "a return that the last release recorded can be voided" {
  _ = after_anns_order()
  Fs.write_file("orders/000002.json", old_return)
  var desk = after_typing("{ctrl_o}2\r{ctrl_r}")
  expect desk.shows("Everything has been returned.")
  desk.press("{ctrl_x}1\ry")
  expect desk.shows("Refunded $0.00 of $42.00")
  desk.press(ctrl_r)
  expect desk.shows("SCALE Brewing scale 1") and desk.shows("Return ›")
}

test "any other number is refused, and the next can be typed" {
  var desk = after_returning("press\r")
  wrong = each("0", "-1", "2", "99999999999999999999")
  desk.press("{ctrl_x}{wrong}\r")
  expect desk.shows("Order 1 has no return {wrong}.")
  desk.press("{each("", "one", "1.5", "1 2")}\r")
  expect desk.shows("Type the return's number.")
  desk.press(" 01 \r")
  expect desk.shows("Void return 1?")
}

test "Ctrl-X and Enter go by what other desks have done since the order was shown" {
  var desk = after_anns_order(), other = after_typing("{open_order}{ctrl_r}press\r{ctrl_s}")
  desk.press(ctrl_x)
  other.press("{ctrl_x}1\ry{ctrl_r}mug\r{ctrl_s}")
  desk.press("1\r")
  expect desk.shows("Return 1 is already void.")
  desk.press("2\ry")
  expect desk.shows("Return 2 is void. $9.02 is no longer refunded.")
}

test "a file that's damaged or isn't what was shown is refused, at any step" {
  var desk = after_anns_order()
  older_copy = io.read_text("orders/000001.json")
  desk.press("{ctrl_r}press\r{ctrl_s}")
  file = io.read_text("orders/000001.json")
  (contents, reason): (Text, Str) = each(
    ("[]", "Order 1 is damaged"),
    (older_copy, "Order 1's file has lost a return."),
    (file.replace(saved_order(1).returns[0].id, "another"), "Order 1's file has lost a return."),
    (file.replace("Ann Lee", "Bob"), "Order 1's file no longer holds the same order."),
  )
  (earlier, later) = each(("", ctrl_x), ("{ctrl_x}1", "\r"), ("{ctrl_x}1\r", "y"))
  desk.press(earlier)
  io.save("orders/000001.json", contents)
  before = folder_now()
  desk.press(later)
  expect desk.shows(reason) and not desk.shows("may be void") and folder_now() == before
}

test "Y is refused while the file has lost another return, and works once it's back" {
  var desk = after_returning("press\r")
  older_copy = io.read("orders/000001.json")
  desk.press("{ctrl_r}beans 4\r{ctrl_s}{ctrl_x}1\r")
  newer = io.read("orders/000001.json")
  io.save("orders/000001.json", older_copy)
  desk.press("y")
  expect desk.shows("Order 1's file has lost a return.") and desk.shows("Void return 1?")
  expect io.read("orders/000001.json") == older_copy

  io.save("orders/000001.json", newer)
  desk.press("y")
  expect desk.shows("Return 1 is void.") and desk.shows("Refunded $47.79 of $138.50")
}

test "Y is refused by a file that has lost a void, even if its own return is void there" {
  var desk = after_returning("press\r{ctrl_s}{ctrl_r}beans 4\r")
  older_copy = io.read("orders/000001.json")
  desk.press("{ctrl_x}2\ry{ctrl_x}1\r")
  io.save("orders/000001.json", older_copy)
  if each(false, true) { _ = after_typing("{open_order}{ctrl_x}1\ry") }

  before = folder_now()
  desk.press("y")
  expect desk.shows("Order 1's file has lost a void.") and desk.shows("Void return 1?")
  expect folder_now() == before
}

test "Y isn't stopped by a new return, or a new void of another" {
  var desk = after_returning("press\r{ctrl_s}{ctrl_r}beans 4\r")
  desk.press("{ctrl_x}1\r")
  _ = after_typing("{open_order}{ctrl_x}2\ry{ctrl_r}mug\r{ctrl_s}")
  desk.press("y")
  expect desk.shows("Return 1 is void.") and desk.shows("Refunded $9.02 of $138.50")
}

// Returns a desk whose void of the press failed, before or after it reached the file.
fn after_a_failed_void(reaches_file: Bool) -> Desk {
  var desk = after_returning("press\r")
  desk.press_and_fail("{ctrl_x}1\ry", reaches_file)
  expect desk.shows("Return 1 may be void") and desk.shows("It's safe to try again.")
  expect saved_order(1).returns[0].is_void() == reaches_file
  desk
}

test "a void that missed the file can be tried again" {
  var desk = after_a_failed_void(false)
  desk.press("y")
  expect desk.shows("Return 1 is void. $27.51 is no longer refunded.")
}

test "trying a void again doesn't touch a later return of the same goods" {
  var desk = after_a_failed_void(true)
  expect after_typing("{open_order}{ctrl_r}press\r{ctrl_s}").shows("Return 2 is recorded.")
  before = folder_now()
  desk.press("y")
  expect desk.shows("Return 1 is already void.") and desk.shows("Refunded $27.51 of $138.50")
  expect folder_now() == before
}

test "leaving a failed void shows what the file has" {
  reaches_file = each(false, true)
  var desk = after_a_failed_void(reaches_file)
  desk.press("n")
  expect desk.shows("Order 1 is saved") and desk.shows("VOID") == reaches_file
}

test "while the folder is away, the desk still says that a failed void may be on file" {
  var desk = after_a_failed_void(true)
  io.rename("orders", "away")
  desk.press("y")
  expect desk.shows("Order 1's file is missing.") and desk.shows("Return 1 may be void")
  desk.press("n")
  expect desk.shows("There's no order 1.") and desk.shows("The return may be void")
  expect folder_now() is none
}

test "a long return scrolls, with its amount and the question in view" {
  codes = file_a_long_order("P", 1, 1)
  lines = codes.map(code => "{code}\r").join("")

  var desk = after_typing("{open_order}{ctrl_r}{lines}{ctrl_s}{ctrl_x}1\r")
  expect desk.shows("1 P0 Part") and not desk.shows("1 P29 Part")
  desk.press(page_down.repeat(2))
  expect desk.shows("1 P29 Part") and desk.shows("Total refund $30.00")
  expect desk.shows("Void return 1?")
  desk.press("n{ctrl_x}1\r")
  expect desk.shows("1 P0 Part")
}

test "after a void of the cheaper units, returning the rest refunds exactly what was paid" {
  var desk = after_returning("mug\rbeans\r")
  desk.press("{ctrl_r}mug\rbeans\r{ctrl_s}{ctrl_x}1\ry")
  expect desk.shows("Refunded $20.98 of $138.50")
  desk.press("{ctrl_r}mug 6\rbeans 3\rpress\r{ctrl_s}")
  expect desk.shows("Return 3 is recorded. Refund $117.52.")
  expect after_typing(open_order).shows("Refunded $138.50 of $138.50")
}
