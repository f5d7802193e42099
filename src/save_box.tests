import system { FakeDisk }
import ./desks { after_typing }
import ./folders { saved_order }
import ./keyboard { ctrl_n, ctrl_s, escape }

with Fs, Disk, FileInfo, FileControl = FakeDisk.new()

test "saving shows the refund prices, and starts a new order" {
  var desk = after_typing("mug 3\rwelcome\rfilter 7\r{ctrl_s}Ann-Marie\r")
  expect desk.shows("Order 1 is saved") and desk.shows("Ann-Marie")
  expect desk.shows("7 FILTER Paper filters $41.93 - $6.29 = $35.64")
  expect desk.shows("Refund 6 at $5.09, then 1 at $5.10")
  expect saved_order(1).total == 66.24

  desk.press("\rmug\r{ctrl_s}\r")
  expect desk.shows("Order 2 is saved") and not desk.shows("Ann-Marie")
  expect saved_order(2).total == 12.00
}

test "an order isn't saved with no goods, or with a line half typed" {
  expect after_typing("welcome\r{ctrl_s}").shows("There's nothing to save yet.")
  expect after_typing("mug\rbeans 2{ctrl_s}").shows("Enter or clear the line")
}

test "the customer's name outlasts the save box, but not its order" {
  var desk = after_typing("mug\r{ctrl_s}Bob{escape}")
  desk.press("scale\r{ctrl_s}")
  expect desk.shows("Total $54.00") and desk.shows("Bob")
  desk.press(escape)
  desk.press("{ctrl_n}ymug\r{ctrl_s}")
  expect desk.shows("Customer's name (optional)") and not desk.shows("Bob")
}
