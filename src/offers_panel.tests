import system { FakeDisk }
import ./desks { Desk, after_typing }
import ./keyboard { page_down }

with Fs, Disk, FileInfo, FileControl = FakeDisk.new()

test "an empty order shows each offer's terms" {
  desk = Desk.new()
  expect desk.shows("Barista set 1 GRINDER + 1 KETTLE + 1 SCALE for $160.00 (exclusive)")
  expect desk.shows("Beans by the case BEANS at $13.00 from 4, $11.50 from 12")
  expect desk.shows("Welcome coupon 15% off with code WELCOME (exclusive)")
  expect desk.shows("Catalog coupon $10.00 off $100.00 or more with code SAVE10")
}

test "the winners and the losers are shown, on a narrow screen or a wide one" {
  var desk = Desk.new(each((80, 24), (140, 30)))
  desk.press("kettle\rdripper\rfilter\rgrinder\rscale\r")
  expect desk.shows("WON Barista set Saves $30.00 on 1 bundle.")
  expect desk.shows("LOST Pour-over kit Its KETTLE went to Barista set.")
}

test "Page Down reaches the offers that don't fit" {
  var desk = Desk.new((80, 16))
  expect not desk.shows("Catalog coupon")
  desk.press(page_down)
  expect desk.shows("Catalog coupon")
}

test "the offer that's cheapest to unlock is listed first" {
  desk = after_typing("press\rmug 2\rwelcome\r")
  expect desk.shows("Breakfast for two Add 1 BEANS to get it, for $2.59 more.")
  names = desk.state.standings.map(standing => standing.offer.name)
  expect names[..2] == ["Welcome coupon", "Breakfast for two"]
}
