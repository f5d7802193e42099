import system { FakeDisk }
import ./desks { Desk, after_anns_order, after_typing }
import ./folders { file_returns }
import ./keyboard { ctrl_o, ctrl_s, down, end, home, page_down, up }
import ./samples { coffee_shop, return_of }

with Fs, Disk, FileInfo, FileControl = FakeDisk.new()

test "a saved order shows its returns, and only the refund prices that are left" {
  expect not after_anns_order().shows("Refunded")
  file_returns(1, [return_of("a", [("MUG", 2, 18.05), ("PRESS", 1, 27.51)])])
  desk = after_typing("{ctrl_o}1\r")
  expect desk.shows("Return 1 1970-01-01 00:00 UTC 3 units $45.56") and desk.shows("2 MUG, 1 PRESS")
  expect desk.shows("2 returned. Refund 5 at $9.03") and not desk.shows("$9.02")
  expect desk.shows("1 returned.") and not desk.shows("at $27.51")
  expect desk.shows("Refund 1 at $11.94, then 3 at $11.95")
  expect desk.shows("Total $138.50") and desk.shows("Refunded $45.56 of $138.50")
}

test "a void return stays listed, and no longer counts" {
  _ = after_anns_order()
  first = return_of("a", [("MUG", 2, 18.05), ("PRESS", 1, 27.51)])
  file_returns(1, [samples.voided(first, 2), return_of("b", [("MUG", 3, 27.09)])])
  desk = after_typing("{ctrl_o}1\r")
  expect desk.shows("Return 1 1970-01-01 00:00 UTC 3 units VOID $45.56")
  expect desk.shows("Voided 1970-01-01 01:00 UTC: 2 MUG, 1 PRESS")
  expect desk.shows("Return 2 1970-01-01 00:00 UTC 3 units $27.09")
  expect desk.shows("3 returned. Refund 1 at $9.02, then 3 at $9.03")
  expect desk.shows("Refund 1 at $27.51") and not desk.shows("1 returned.")
  expect desk.shows("Refunded $27.09 of $138.50")
}

test "an order with a wrong return is damaged, for a look-up and for a search" {
  _ = after_anns_order()
  file_returns(1, [return_of("a", [("PRESS", 2, 55.02)])])
  expect after_typing("{ctrl_o}1\r").shows("Order 1 is damaged: return 1 contradicts")
  expect after_typing("{ctrl_o}ann\r").shows("1 file couldn't be read.")
}

test "a long receipt can be scrolled to its last item, and its total stays in view" {
  var desk = Desk.new((80, 16))
  for product in coffee_shop().products { desk.press("{product.code}\r") }
  desk.press("{ctrl_s}\r")
  expect desk.shows("Subtotal $296.69") and not desk.shows("1 SCALE Brewing scale")
  desk.press(page_down.repeat(3))
  expect desk.shows("Subtotal $296.69") and desk.shows("1 SCALE Brewing scale")
}

test "a long list of returns scrolls, and what's been refunded stays in view" {
  _ = after_typing("filter 40\r{ctrl_s}\r")
  file_returns(1, List.filled_by(40, at => return_of("{at}", [("FILTER", 1, 5.99)])))
  var desk = after_typing("{ctrl_o}1\r")
  expect desk.shows("Refunded $239.60 of $239.60") and not desk.shows("Return 40")
  desk.press(page_down.repeat(6))
  expect desk.shows("Refunded $239.60 of $239.60") and desk.shows("Return 40")
}

test "the arrows, Home and End scroll a long receipt" {
  var desk = Desk.new((80, 12))
  desk.press("beans\rkettle\rmug\rscale\r{ctrl_s}Ann\r")
  top = copy desk.screen
  desk.press(down)
  expect not desk.shows("Ann") and desk.shows("1 BEANS")
  desk.press(up)
  expect desk.screen == top and not desk.shows("1 SCALE")
  desk.press(end)
  expect desk.shows("Refund 1 at $42.00")
  desk.press(home)
  expect desk.screen == top
}
