import system { FakeDisk }
import ./desks { Desk, after_typing }
import ./keyboard { ctrl_t, page_down }

with Fs, Disk, FileInfo, FileControl = FakeDisk.new()

test "the combinations are compared side by side" {
  desk = after_typing("kettle\rdripper\rfilter\rgrinder\rscale\rwelcome\rsave10\r{ctrl_t}")
  expect desk.shows("WON Pour-over kit + Welcome coupon $175.10")
  expect desk.shows("Barista set + Catalog coupon $179.99")

  // Both losers do best in the same combination, which is listed once.
  expect desk.state.contenders().size == 2
}

test "a long comparison scrolls" {
  var desk = Desk.new((80, 5))
  desk.press("kettle\rdripper\rfilter\rgrinder\rscale\rwelcome\rsave10\r{ctrl_t}")
  expect not desk.shows("Catalog coupon $179.99")
  desk.press(page_down)
  expect desk.shows("Catalog coupon $179.99")
}
