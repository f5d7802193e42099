import io
import json
import system { FakeDisk }
import ./archive { Archive }
import ./dates { time_of }
import ./desks { Desk, after_anns_order, after_typing, form_for, open_return_box, returning }
import ./folders {
  file_a_long_order, file_returns, files_in, folder_now, saved_order, void_first_return,
}
import ./keyboard { clear_field, ctrl_c, ctrl_o, ctrl_q, ctrl_r, ctrl_s, escape }
import ./money { Usd }
import ./products { Product }
import ./receipts { Receipt }
import ./samples { coffee_shop, return_of }
import ./shop { Shop }

with Fs, Disk, FileInfo, FileControl = FakeDisk.new()

test "a return is priced as it's typed, recorded, and shown after a restart" {
  var desk = returning("mug 2\rbeans\r")
  expect desk.shows("MUG Stoneware mug 7 2 $18.05") and desk.shows("PRESS French press 1")
  expect desk.shows("BEANS House beans, 12 oz 4 1 $11.94") and desk.shows("Total refund $29.99")
  desk.press(ctrl_s)
  expect desk.shows("Return 1 is recorded. Refund $29.99.")

  restarted = after_typing("{ctrl_o}1\r")
  expect restarted.shows("Return 1 {time_of(Clock.now())} 3 units $29.99")
  expect restarted.shows("Refunded $29.99 of $138.50") and not restarted.shows("is recorded")
  expect restarted.shows("2 returned. Refund 5 at $9.03")
  expect restarted.shows("1 returned. Refund 3 at $11.95") and restarted.shows("Refund 1 at $27.51")
}

test "the rest can be returned, and no more" {
  var desk = returning("mug 2\rbeans\r{ctrl_s}{ctrl_r}mug 6\r")
  expect desk.shows("Only 5 MUG can still be returned.") and desk.shows("Total refund $0.00")
  desk.press("{clear_field}kettle\r")
  expect desk.shows("Order 1 has no KETTLE.") and desk.shows("Return › kettle")
  desk.press(escape)
  desk.press("save10\r")
  expect desk.shows("Order 1 has no SAVE10.")

  desk.press("{clear_field}mug 5\rbeans 3\rpress\r{ctrl_s}")
  expect desk.shows("Return 2 is recorded. Refund $108.51.")
  expect desk.shows("Refunded $138.50 of $138.50")
  desk.press(ctrl_r)
  expect desk.shows("Everything has been returned.") and not desk.shows("Return ›")
}

test "a bundle's items are refunded their shares of its price, in any number of returns" {
  var desk = after_typing("kettle\rdripper\rfilter\rgrinder\rscale\r{ctrl_s}\r")
  desk.press("{ctrl_r}kettle\r{ctrl_s}")
  expect desk.shows("Return 1 is recorded. Refund $49.68.")
  desk.press("{ctrl_r}grinder\rscale\r{ctrl_s}")
  expect desk.shows("Return 2 is recorded. Refund $110.32.")
  expect desk.shows("Refunded $160.00 of $189.99")
}

test "a return isn't recorded with no lines, or with one half typed" {
  expect returning(ctrl_s).shows("There's nothing to return yet.")
  expect returning("mug\rpress{ctrl_s}").shows("Enter or clear the line")
  expect saved_order(1).returns.is_empty()
}

test "a desk that another has overtaken records nothing until its lines are right" {
  var first = returning("mug\rpress\r"), second = returning("mug\rpress\r")
  expect first.shows("Total refund $36.53") and second.shows("Total refund $36.53")
  first.press(ctrl_s)
  before = folder_now()

  second.press(ctrl_s)
  expect second.shows("Another return was recorded. Check the amounts.")
  expect second.shows("MUG Stoneware mug 6 1 $9.03") and second.shows("French press 0 1 TOO MANY")
  second.press(ctrl_s)
  expect second.shows("Only 0 PRESS can still be returned.") and folder_now() == before

  second.press("press -1\r{ctrl_s}")
  expect second.shows("Return 2 is recorded. Refund $9.03.")
  expect second.shows("Refunded $45.56 of $138.50")
}

// The release before returns wrote this.
const old_order: [u8] = embed "../test/order_before_returns.json"

test "an old order takes a return at its own prices, and the form is left as it is" {
  Fs.write_file("orders/000001.json", old_order)
  products: List<Product> = [
    Product { code: "KETTLE", name: "Kettle", price: 59 },
    Product { code: "PRESS", name: "Press", price: 50 },
  ]
  var desk = Desk.new()
  desk.state = form_for(Shop { name: "Shop", products })
  desk.press("kettle\r{open_return_box}mug 3\rmug -1\rpress\r{ctrl_s}")
  expect desk.shows("Return 1 is recorded. Refund $45.56.")
  expect saved_order(1).as_sold() == json.decode_saved<Receipt>(old_order)

  desk.press("\r{ctrl_s}\r")
  expect desk.shows("Order 2 is saved") and saved_order(2).total == 59.00
}

test "free units come back for nothing" {
  var desk = Desk.new()
  desk.state =
    form_for(Shop { name: "Shop", products: [Product { code: "PIN", name: "Pin", price: 0 }] })
  desk.press("pin 2\r{ctrl_s}\r{ctrl_r}pin\r{ctrl_s}")
  expect desk.shows("Return 1 is recorded. Refund $0.00.") and desk.shows("Refund 1 at $0.00")
  desk.press("{ctrl_r}pin\r{ctrl_s}{ctrl_r}")
  expect desk.shows("Everything has been returned.")
}

test "a return waits for its order's file, and moves with it" {
  var desk = returning("beans 2\r")
  io.rename("orders/000001.json", "away.json")
  desk.press(ctrl_s)
  expect desk.shows("Order 1's file is missing.") and desk.shows("4 2 $23.89")
  expect files_in("orders").is_empty() and not desk.shows("may be on file")

  io.rename("away.json", "orders/000001.json")
  desk.press(ctrl_s)
  expect desk.shows("Return 1 is recorded. Refund $23.89.")

  var elsewhere = Desk.new()
  elsewhere.state = App.new(Frozen.of(coffee_shop()), Archive.open("other"))
  io.rename("orders/000001.json", "other/000001.json")
  elsewhere.press("{ctrl_o}1\r")
  expect elsewhere.shows("Refunded $23.89 of $138.50")
}

test "a file that's damaged or isn't what the box read is refused, and the lines stay" {
  _ = after_anns_order()
  older_copy = io.read_text("orders/000001.json")
  var desk = returning("press\r{ctrl_s}{ctrl_r}mug\r")
  (contents, reason): (Text, Str) = each(
    ("[]", "Order 1 is damaged"),
    (older_copy, "Order 1's file has lost a return."),
    (json.encode(samples.anns_order()), "Order 1's file no longer holds the same order."),
  )
  io.save("orders/000001.json", contents)
  before = folder_now()
  desk.press(ctrl_s)
  expect desk.shows(reason) and desk.shows("7 1 $9.02") and folder_now() == before
}

test "Ctrl-R goes by the file as it is now, and opens no box on another order" {
  var desk = after_anns_order()
  file_returns(1, [return_of("a", [("MUG", 1, 9.02)])])
  desk.press("{ctrl_r}mug\r{ctrl_s}")
  expect desk.shows("Return 2 is recorded. Refund $9.03.")

  io.save("orders/000001.json", json.encode(samples.receipt_for("SCALE")))
  desk.press(ctrl_r)
  expect desk.shows("no longer holds the same order") and desk.shows("1 SCALE")
  io.remove("orders/000001.json")
  desk.press(ctrl_r)
  expect desk.shows("There's no order 1.") and not desk.shows("Return ›")
}

test "a long order scrolls to the typed line, with the field, the total and any warning in view" {
  codes = file_a_long_order("X".repeat(32), 1_000_000, 99_999)
  desk = returning("{codes[29]} 99998\r{"y".repeat(each(1, 500))}\r")
  expect desk.shows("99,999 99,998 $99,998,000,000.00") and desk.shows("Order 1 has no")
  expect desk.shows("Total refund $99,998,000,000.00") and desk.shows("Return ›")
}

// Returns a desk whose return of one mug failed, before or after it reached the file.
fn after_a_failed_return(reaches_file: Bool) -> Desk {
  var desk = returning("mug\r")
  desk.press_and_fail(ctrl_s, reaches_file)
  expect desk.shows("Recording failed") and desk.shows("This return may be on file")
  expect saved_order(1).returns.size == if reaches_file { 1 } else { 0 }
  desk
}

test "a failed return's lines are locked, and trying again records it once" {
  var desk = after_a_failed_return(each(false, true))
  desk.press("{each("press", "mug -1")}\r")
  expect desk.shows("The lines are locked") and desk.shows("Total refund $9.02")
  desk.press(ctrl_s)
  expect desk.shows("Return 1 is recorded. Refund $9.02.") and saved_order(1).returns.size == 1
}

test "a first try that reached the file keeps its number and amount, despite a later return" {
  var first = after_a_failed_return(true)
  expect returning("mug\r{ctrl_s}").shows("Return 2 is recorded. Refund $9.03.")
  first.press("beans\r")
  expect first.shows("The lines are locked")
  first.press(ctrl_s)
  expect first.shows("Return 1 is recorded. Refund $9.02.") and saved_order(1).returns.size == 2
  expect first.shows("Refunded $18.05 of $138.50")
}

test "a first try that missed the file is unlocked and priced afresh after another return" {
  var first = after_a_failed_return(false)
  expect returning("mug 7\r{ctrl_s}").shows("Return 1 is recorded. Refund $63.20.")
  first.press(ctrl_s)
  expect first.shows("Another return was recorded.") and not first.shows("may be on file")
  first.press("mug -1\rpress\r{ctrl_s}")
  expect first.shows("Return 2 is recorded. Refund $27.51.")
}

test "a refusal doesn't unlock a return that may be on file" {
  var desk = after_a_failed_return(true)
  io.rename("orders", "away")
  desk.press(ctrl_s)
  expect desk.shows("Order 1's file is missing.") and desk.shows("This return may be on file")
  io.rename("away", "orders")
  desk.press("press\r{ctrl_s}")
  expect desk.shows("Return 1 is recorded. Refund $9.02.") and saved_order(1).returns.size == 1
}

test "a void while a return is being typed prices its lines afresh" {
  var desk = returning("mug\r{ctrl_s}{ctrl_r}mug\r")
  expect desk.shows("Total refund $9.03")
  void_first_return()
  before = folder_now()
  desk.press(ctrl_s)
  expect desk.shows("A return was voided. Check the amounts.") and folder_now() == before
  expect desk.shows("MUG Stoneware mug 7 1 $9.02")
  desk.press(ctrl_s)
  expect desk.shows("Return 2 is recorded. Refund $9.02.")
}

test "Ctrl-R goes by a void that the screen doesn't show yet" {
  var desk = returning("mug 7\rbeans 4\rpress\r{ctrl_s}")
  void_first_return()
  desk.press("{ctrl_r}press\r{ctrl_s}")
  expect desk.shows("Return 2 is recorded. Refund $27.51.")
}

test "a return is refused by a file that has lost a void" {
  var desk = returning("press\r{ctrl_s}")
  older_copy = io.read("orders/000001.json")
  void_first_return()
  desk.press("{ctrl_r}press\r")
  io.save("orders/000001.json", older_copy)
  desk.press(ctrl_s)
  expect desk.shows("Order 1's file has lost a void.") and desk.shows("Total refund $27.51")
  expect io.read("orders/000001.json") == older_copy
}

test "a first try that has been voided stays void, and isn't to be refunded" {
  var desk = after_a_failed_return(true)
  void_first_return()
  before = folder_now()
  desk.press(ctrl_s)
  expect desk.shows("Return 1 was recorded, but is now void. Don't refund it.")
  expect not desk.shows("Refund $9.02") and folder_now() == before
}

test "leaving asks before it drops a return's lines" {
  var desk = returning("mug\r")
  desk.press(escape)
  expect desk.shows("This return isn't recorded") and not desk.shows("may be on file")
  desk.press(each("n", escape))
  expect desk.shows("Total refund $9.02")

  desk.press(escape)
  desk.press("Y")
  expect desk.shows("Order 1 is saved") and saved_order(1).returns.is_empty()
  desk.press(ctrl_r)
  expect desk.shows("Total refund $0.00")
  desk.press(escape)
  expect desk.shows("Order 1 is saved") and not desk.session.has_quit()
}

test "leaving a failed return warns again, and then shows what the file has" {
  reaches_file = each(false, true)
  var desk = after_a_failed_return(reaches_file)
  desk.press(each(escape, ctrl_q, ctrl_c))
  expect desk.shows("This return may be on file") and not desk.shows("isn't recorded")
  desk.press("nmug\r")
  expect desk.shows("The lines are locked")

  desk.press(escape)
  desk.press("y")
  expect desk.shows("Order 1 is saved") and desk.shows("Refunded $9.02 of") == reaches_file
}

test "a return can be dropped while its file is away" {
  var desk = returning("mug\r")
  io.remove("orders/000001.json")
  desk.press(escape)
  desk.press("y")
  expect desk.state.dialog is none and desk.shows("There's no order 1.")
}

// The refund prices of Ann's order, one for each unit, in the order that they're taken.
table Goods | code: Str | prices: List<Usd> {
  beans     | "BEANS"   | [11.94, 11.95, 11.95, 11.95]
  mug       | "MUG"     | [9.02, 9.03, 9.03, 9.03, 9.03, 9.03, 9.03]
  press     | "PRESS"   | [27.51]
}

type SmallChange = Int where -2 <= it <= 4
type Recording = works | fails_before_file | fails_after_file | finds_no_file
type Turn { at_second_desk: Bool, goods: Goods, change: SmallChange, recording: Recording? }

// A slow model of the rules for returns in NOTES.md. A return is a count of units for each of the
// goods.
data Filing { units: List<Int>, refund: Usd }

// `returns_read` counts those that the box has read, and `number` is set once this one is on file.
data Clerk {
  units: List<Int> = [0, 0, 0],
  returns_read: Size = 0,
  is_locked: Bool = false,
  number: Size? = none,
}

fn prices_left(goods: Goods, filings: [Filing]) -> List<Usd> {
  copy goods.prices[filings.sum(filing => filing.units[Int(goods)])..]
}

// Returns none if a line has too many units.
fn Clerk.refund(self, filings: [Filing]) -> Usd? {
  var total: Usd = 0
  for goods in Goods.all {
    prices = prices_left(goods, filings[..@returns_read])
    if @units[Int(goods)] > prices.size { return none }
    total += prices[..@units[Int(goods)]].sum()
  }

  total
}

fn Clerk.type_line(edit self, goods: Goods, change: Int, filings: [Filing]) {
  wanted = @units[Int(goods)] + change
  fits = change < 0 or wanted <= prices_left(goods, filings[..@returns_read]).size
  if not @is_locked and wanted >= 0 and fits { @units[Int(goods)] = wanted }
}

// Returns whether the desk says that the return is recorded.
fn Clerk.record(edit self, recording: Recording, edit filings: List<Filing>) -> Bool {
  refund = @refund(filings) else return false
  if @units.sum() == 0 or recording is :finds_no_file { return false }
  if @number is none and filings.size > @returns_read {
    (@returns_read, @is_locked) = (filings.size, false)
    return false
  }

  if @number is none and recording is not :fails_before_file {
    filings.push(Filing { units: @units, refund })
    @number = filings.size
  }

  @is_locked = true
  recording is :works
}

fn Desk.record(edit self, recording: Recording) {
  match recording {
    :works => @press(ctrl_s)
    :fails_before_file => @press_and_fail(ctrl_s, reaches_file: false)
    :fails_after_file => @press_and_fail(ctrl_s)
    :finds_no_file => {
      io.rename("orders/000001.json", "away.json")
      @press(ctrl_s)
      io.rename_new("away.json", "orders/000001.json")
    }
  }
}

test "whatever two desks do and whatever fails, the file has each return once, as it was shown" (
  turns: [Turn; 10],
) {
  set_time_limit(120s)
  var boxes = [returning(""), returning("")], clerks = [Clerk {}, Clerk {}]
  var filings = List<Filing>()
  sold = saved_order(1)
  for turn in turns {
    at = if turn.at_second_desk { 1 } else { 0 }
    edit desk = boxes[at]
    edit clerk = clerks[at]
    desk.press("{turn.goods.code} {turn.change}\r{clear_field}")
    clerk.type_line(turn.goods, turn.change, filings)
    shown = clerk.refund(filings)
    expect desk.shows(
      if shown is some(total) { "Total refund {dollars(total)}" } else { "TOO MANY" }
    )

    recording = turn.recording else continue
    desk.record(recording)
    is_recorded = clerk.record(recording, edit filings)
    order = saved_order(1)
    expect order.as_sold() == sold
    expect filings == order.returns.map(each => Filing {
      units: Goods.all.map(goods => each.lines.get(goods.code)?.units else 0),
      refund: each.refund(),
    })

    expect desk.shows("is recorded. Refund") == is_recorded
    expect desk.shows("may be on file") == (clerk.is_locked and not is_recorded)
    if is_recorded {
      expect desk.shows(
        "Return {clerk.number else 0} is recorded. Refund {dollars(shown else -1)}."
      )
      desk.press(ctrl_r)
      clerk = Clerk { returns_read: filings.size }
      if desk.shows("Everything has been returned.") { break }
    }
  }

  // Whatever came back before, returning the rest refunds exactly what was paid.
  rest = Goods.all.map(goods => "{goods.code} {prices_left(goods, filings).size}\r{clear_field}")
  if Goods.all.any(goods => not prices_left(goods, filings).is_empty()) {
    _ = returning(rest.join("") + ctrl_s)
  }

  expect returning("").shows("Refunded $138.50 of $138.50")
}
