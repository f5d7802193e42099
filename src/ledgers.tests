import ./receipts { Refund }
import ./samples { anns_order, return_of, voided }

fn file_with(returns: [Return]) -> Text {
  var receipt = anns_order()
  for each in returns { receipt.add_return(each) }
  json.encode(receipt)
}

test "units take the refund prices in order, going on from earlier returns" {
  fresh = Ledger.parse(file_with([]))
  expect fresh.refund_for("MUG", 2) == 18.05 and fresh.refund_for("BEANS", 1) == 11.94
  expect fresh.refund_for("MUG", 7) == 63.20 and fresh.refund_for("MUG", 8) is none
  expect fresh.refund_for("KETTLE", 1) is none and fresh.refunded() == 0

  later = Ledger.parse(file_with([return_of("a", [("MUG", 2, 18.05), ("PRESS", 1, 27.51)])]))
  expect later.refund_for("MUG", 2) == 18.06 and later.refund_for("MUG", 6) is none
  expect later.refund_for("PRESS", 1) is none and later.refunded() == 45.56
}

test "an order whose returns contradict it is damaged" {
  first = return_of("a", [("MUG", 1, 9.02), ("PRESS", 1, 27.51)])
  expect Ledger.parse(file_with([first, return_of("b", [("MUG", 6, 54.18)])])).refunded() == 90.71

  wrong: (Text, Quantity, Usd) = each(
    ("PRESS", 1, 27.51),
    ("PRESS", 1, 0),
    ("MUG", 7, 63.21),
    ("MUG", 1, 9.02),
    ("MUG", 1, -9.03),
    ("KETTLE", 1, 0),
  )
  expect Ledger.parse(file_with([first, return_of("b", [wrong])])) fails Damaged {
    reason: "return 2 contradicts its quantities or refund prices",
  }
}

test "returns that add up, but took their prices out of order, are damage" {
  swapped = [return_of("a", [("MUG", 1, 9.03)]), return_of("b", [("MUG", 1, 9.02)])]
  expect Ledger.parse(file_with(swapped)) fails Damaged { .. }
}

test "a return with no lines, no units or a repeated line is damage" {
  file = file_with([return_of("a", [("MUG", 1, 9.02)])])
  line = `"MUG":{"units":1,"refund":9.02}`
  wrong = each("", `"MUG":{"units":0,"refund":0}`, `"MUG":{"units":-1,"refund":0}`, "{line},{line}")
  expect file.contains(line) and Ledger.parse(file).refunded() == 9.02
  expect Ledger.parse(file.replace(line, wrong)) fails Damaged { .. }
}

test "an order that lists a code twice is damaged" {
  expect Ledger.parse(file_with([]).replace(`"PRESS"`, `"MUG"`)) fails Damaged { .. }
}

test "an order with no returns is written as it was before there were any" {
  expect not file_with([]).contains("returns")
}

test "a return that isn't void is written as it was before there were voids" {
  expect not file_with([return_of("a", [("MUG", 1, 9.02)])]).contains("void")
}

test "a void frees its own prices, and leaves a later return's alone" {
  first = return_of("a", [("MUG", 1, 9.02), ("PRESS", 1, 27.51)])
  file = file_with([voided(first, 2), return_of("b", [("MUG", 1, 9.03)])])
  ledger = Ledger.parse(file)
  expect ledger.refunded() == 9.03 and json.encode(ledger.receipt) == file
  expect ledger.refund_for("MUG", 1) == 9.02 and ledger.refund_for("MUG", 6) == 54.17
  expect ledger.refund_for("MUG", 7) is none and ledger.refund_for("PRESS", 1) == 27.51
}

test "a return can only have a void one's units and prices if it came after the void" {
  line: (Text, Quantity, Usd) = each(("MUG", 1, 9.02), ("PRESS", 1, 27.51))
  (first, second) = (return_of("a", [line]), return_of("b", [line]))
  expect Ledger.parse(file_with([voided(first, 1), second])).refunded() == line.2
  expect Ledger.parse(file_with([voided(first, 2), second])) fails Damaged {
    reason: "return 2 contradicts its quantities or refund prices",
  }
}

test "a void doesn't excuse a wrong return" {
  wrong = return_of("a", [("MUG", 1, 9.03)])
  expect Ledger.parse(file_with([voided(wrong, 1)])) fails Damaged { .. }
}

test "a void that's before its return, or after one that isn't there, is damage" {
  second = voided(return_of("b", [("MUG", 1, 9.03)]), each(0, 1, 3))
  expect Ledger.parse(file_with([return_of("a", [("MUG", 1, 9.02)]), second])) fails Damaged {
    reason: "return 2's void is out of order",
  }
}

test "prices that were edited by hand are taken in order, and still add up after a void" {
  edited = json.encode(samples.receipt_for("MUG 3")).replace(
    `{"units":3,"each":12.00}`,
    `{"units":1,"each":1.00},{"units":1,"each":35.00},{"units":1,"each":0.00}`,
  )
  var ledger = Ledger.parse(edited)
  expect ledger.add(return_of("a", [("MUG", 1, 1.00)]))
  expect ledger.add(return_of("b", [("MUG", 1, 35.00)]))
  ledger.void_at(0, Void { voided_at: Moment.epoch(), after_return: 2 })
  expect ledger.refund_for("MUG", 1) == 0.50 and ledger.refund_for("MUG", 2) == 1.00
}

// Lists each unit's refund, which is the slow and obvious way to go through them in order.
fn unit_prices(refunds: [Refund]) -> List<Usd> {
  refunds.flat_map(refund => List.filled(refund.units, refund.each))
}

type FewUnits = Int where 1 <= it <= 12

test "however an item's returns are split, they refund each unit's price once" (
  sold: FewUnits,
  splits: List<FewUnits>,
) {
  var ledger = Ledger.of(samples.receipt_for("FILTER {sold}, GRINDER 2, SAVE10"))
  item = ledger.receipt.items[0]
  var prices = unit_prices(item.refunds)
  for units in splits + List.filled(sold, FewUnits(1)) {
    due: Usd? = if units <= prices.size { prices[..units].sum() } else { none }
    expect ledger.refund_for("FILTER", units) == due
    expect ledger.add(return_of("a", [("FILTER", units, due else 0)])) == (due is not none)
    if due is not none { prices.remove_range(0, units) }
    expect ledger.units_left(item) == prices.size and ledger.refunded() <= item.paid
  }

  expect ledger.refunded() == item.paid and Ledger.parse(json.encode(ledger.receipt)) == ledger
}

type Step = take_back(FewUnits) | void(u8)

// In the slow model, each return keeps its units' prices, and a void puts them back.
data Taken { prices: List<Usd>, is_void: Bool = false }

test "whichever returns are voided, the rest refund each unit's price once" (
  sold: FewUnits,
  steps: [Step; 20],
) {
  var ledger = Ledger.of(samples.receipt_for("FILTER {3 * sold}, GRINDER 2, SAVE10"))
  item = ledger.receipt.items[0]
  var left = unit_prices(item.refunds), returns = List<Taken>()
  for at, step in steps {
    seen = copy ledger
    match step {
      :take_back(units) if units <= left.size => {
        expect ledger.refund_for("FILTER", units) == left[..units].sum()
        returns.push(Taken { prices: left[..units] })
        added = return_of("{at}", [("FILTER", units, left[..units].sum())])
        expect ledger.record(seen, added) == returns.size
        left.remove_range(0, units)
      }
      :take_back(units) => expect ledger.refund_for("FILTER", units) is none
      :void(choice) => if not returns.is_empty() {
        position = Int(choice) % returns.size
        edit taken = returns[position]
        expect ledger.void(seen, position + 1, Moment.epoch()) == not taken.is_void
        if not taken.is_void { left = (left + taken.prices).sorted() }
        taken.is_void = true
      }
    }

    expect unit_prices(item.refunds_after(ledger.back("FILTER"))) == left
    expect ledger.refunded() + left.sum() == item.paid
    expect ledger.receipt.returns.map(each => (each.refund(), each.is_void()))
      == returns.map(taken => (taken.prices.sum(), taken.is_void))
    expect Ledger.parse(json.encode(ledger.receipt)) == ledger
  }
}
