// A saved order whose returns are known to be right. Only this module can add a return to one or
// void it, and a file's go through the same steps as new ones, so none can refund a unit twice.
import json
import ./money { Usd }
import ./products { Quantity }
import ./receipts { Item, Receipt, Return, Tally, Void }

pub type Ledger {
  pub readonly receipt: Receipt,
  returned: Map<Text, Tally> = Map(),  // by code
}
  claim every code: Text { @back(code).units == units_in(@receipt.returns, code) }
  claim every code: Text { @back(code).refund == refunds_in(@receipt.returns, code) }

  // No return charges the customer.
  claim every code: Text {
    every each in @receipt.returns { (each.lines.get(code)?.refund else 0) >= 0 }
  }

  // Only what was sold comes back. However that's split, it gets the item's first refund prices,
  // until one of the item's returns is voided.
  claim every code: Text {
    if @receipt.item(code) is some(item) {
      item.can_have(@back(code))
        and if (every each in @receipt.returns { not (each.is_void() and each.lines.has(code)) }) {
          refunds_in(@receipt.returns, code) == item.worth_of_first(@back(code).units)
        }
    } else {
      units_in(@receipt.returns, code) == 0 and refunds_in(@receipt.returns, code) == 0
    }
  }

// The shop never refunds more than was paid for an item, and refunds all of it once it's all back.
pub proof fn refunds_are_fair(ledger: Ledger, code: Text) {
  claim if ledger.receipt.item(code) is some(item) {
    0 <= refunds_in(ledger.receipt.returns, code) <= item.paid
      and if units_in(ledger.receipt.returns, code) == item.quantity {
        refunds_in(ledger.receipt.returns, code) == item.paid
      }
  }
}

pub spec fn units_in(returns: [Return], code: Text) -> Int {
  returns.sum(each => if each.is_void() { 0 } else { each.lines.get(code)?.units else 0 })
}

pub spec fn refunds_in(returns: [Return], code: Text) -> Usd {
  returns.sum(each => if each.is_void() { 0 } else { each.lines.get(code)?.refund else 0 })
}

// An order under its number, as its file had it when a desk last read or wrote that. The form's
// state is copied at every key, so the ledger is shared.
pub data Filed { number: Size, ledger: Frozen<Ledger> }

pub fn Filed.with_ledger(self, take ledger: Ledger) -> Filed {
  Filed { number: @number, ledger: Frozen.of(ledger) }
}

pub data Damaged { reason: Text }

// Why an order's file no longer holds what a desk read from it.
pub type Mismatch = other_order | lost_return | lost_void

// A return has been recorded or voided since the desk read the order, which is now this.
pub data Overtaken { ledger: Ledger }

pub fn Ledger.parse(contents: [u8]) -> Ledger {
  receipt = json.decode_saved<Receipt>(contents) catch e { fail Damaged { reason: "{e}" } }
  Ledger.of(receipt)
}

// Checks an order by replaying its history. A void frees units and prices for the returns that came
// after it, and not for those before, so each is replayed at its own place among the returns.
pub fn Ledger.of(receipt: Receipt) -> Ledger {
  claim if succeeds { identical(result.receipt, receipt) }

  // A return names its items by their codes.
  if Set.of(receipt.items.map(item => item.code)).size < receipt.items.size {
    fail Damaged { reason: "it lists a code twice" }
  }

  var ledger = Ledger.without_returns(receipt)

  // The file keeps a void with the return that it marks, which may be long before its place. So it
  // waits here, with that return's position, under the number of the return that it came after.
  var waiting_voids = Map<Size, List<(Size, Void)>>()
  for at, each in receipt.returns {
    invariant ledger.has_first_returns_of(receipt, at)

    if not ledger.add(each.as_recorded()) {
      fail Damaged { reason: "return {at + 1} contradicts its quantities or refund prices" }
    }

    if each.void is some(void) {
      waiting_voids.get_or_insert(void.after_return, []).push((at, void))
    }

    due = waiting_voids.get(at + 1) else continue
    for (position, void) in due {
      invariant ledger.has_first_returns_of(receipt, at + 1)

      ledger.void_at(position, void)
    }
  }

  // A void was never replayed if its place is before its own return, or after the last one.
  for at, each in receipt.returns {
    if ledger.receipt.returns[at].void != each.void {
      fail Damaged { reason: "return {at + 1}'s void is out of order" }
    }
  }

  ledger
}

// Their voids may be still to come.
spec fn Ledger.has_first_returns_of(self, receipt: Receipt, count: Int) -> Bool {
  identical(@receipt.as_sold(), receipt.as_sold())
    and @receipt.returns.size == count
    and count <= receipt.returns.size
    and every at, each in @receipt.returns {
      identical(each.as_recorded(), receipt.returns[at].as_recorded())
    }
}

pub fn Ledger.without_returns(receipt: Receipt) -> Ledger { Ledger { receipt: receipt.as_sold() } }

pub fn Ledger.back(self, code: Str) -> Tally { @returned.get(code) else Tally {} }

pub fn Ledger.units_left(self, item: Item) -> Int { item.quantity - @back(item.code).units }

pub fn Ledger.refunded(self) -> Usd {
  @receipt.returns.sum(each => if each.is_void() { 0 } else { each.refund() })
}

// Returns what the next units of an item are refunded, or none if that many aren't left.
pub fn Ledger.refund_for(self, code: Str, units: Quantity) -> Usd? {
  claim if @receipt.item(code) is some(item) and @back(code).units + units <= item.quantity {
    result is some(refund)
      and if @back(code).refund == item.worth_of_first(@back(code).units) {
        refund == item.worth_of_first(@back(code).units + units) - @back(code).refund
      }
  } else {
    result is none
  }

  item = try @receipt.item(code)
  if units > @units_left(item) { return none }
  item.refund_for_next(@back(code), units)
}

// It's the same order, with each return and void that was seen. It may have gained others.
spec fn Ledger.has_all_of(self, seen: Ledger) -> Bool {
  @receipt.is_same_sale(seen.receipt)
    and seen.receipt.returns.size <= @receipt.returns.size
    and every at, earlier in seen.receipt.returns {
      @receipt.returns[at].as_recorded() == earlier.as_recorded()
        and if earlier.is_void() { @receipt.returns[at].is_void() }
    }
}

// Returns none if this is the order that was seen, with all the returns and voids that it had then.
pub fn Ledger.mismatch_with(self, seen: Ledger) -> Mismatch? {
  claim (result is none) == @has_all_of(seen)

  if not @receipt.is_same_sale(seen.receipt) { return :other_order }
  for at, earlier in seen.receipt.returns {
    current = @receipt.returns.get(at) else return :lost_return
    if not current.is_same_return(earlier) { return :lost_return }
    if earlier.is_void() and not current.is_void() { return :lost_void }
  }

  none
}

// Adds a return that was priced from `seen`, unless an earlier try did. Returns its number.
pub fn Ledger.record(edit self, seen: Ledger, take added: Return) -> Size {
  require not added.is_void()

  // It never changes what was sold or paid, or an earlier return.
  claim identical(@receipt.as_sold(), (old @receipt).as_sold())
  claim if fails { identical(self, old self) }
  claim if succeeds {
    1 <= result <= @receipt.returns.size and @receipt.returns[result - 1].id == (old added).id
  }

  // A return that's there isn't added again. A new one is added as it was priced, and only to the
  // returns that the desk had seen.
  claim if (old @receipt.returns).any(each => each.id == (old added).id) {
    identical(self, old self)
  } else if succeeds {
    identical(@receipt.returns, old @receipt.returns + [old added])
      and old @receipt.returns == seen.receipt.returns
  }

  // It's refused if anything that was seen has been lost, and only if the order has changed.
  claim if succeeds { (old self).has_all_of(seen) }
  claim if old @receipt == seen.receipt { succeeds }

  if @mismatch_with(seen) is some(mismatch) { fail mismatch }
  if @receipt.returns.find_where(each => each.id == added.id) is some(at) { return at + 1 }
  if @receipt.returns != seen.receipt.returns { fail Overtaken { ledger: self } }
  if not @add(added) {
    panic("the return wasn't priced from the order that was seen")
  }

  @receipt.returns.size
}

// Voids the return that has this number in `seen`. Returns false if it's void already.
pub fn Ledger.void(edit self, seen: Ledger, return_number: Size, now: Moment) -> Bool {
  require 1 <= return_number <= seen.receipt.returns.size

  // It never changes what was sold or paid, or another return. Its own keeps all that was recorded.
  claim identical(@receipt.as_sold(), (old @receipt).as_sold())
  claim @receipt.returns.size == (old @receipt.returns).size
  claim every position, each in old @receipt.returns {
    identical(@receipt.returns[position].as_recorded(), each.as_recorded())
      and (position == return_number - 1 or @receipt.returns[position].void == each.void)
  }

  // It succeeds just if this is the order that was seen, and nothing that was seen has been lost.
  claim succeeds == (old self).has_all_of(seen)

  // That return ends up void, and an earlier void stands.
  claim if succeeds {
    @receipt.returns[return_number - 1].is_void()
      and result == not (old @receipt.returns)[return_number - 1].is_void()
  }

  claim if fails or not result { identical(self, old self) }

  if @mismatch_with(seen) is some(mismatch) { fail mismatch }
  at = return_number - 1
  if @receipt.returns[at].is_void() { return false }

  @void_at(at, Void { voided_at: now, after_return: @receipt.returns.size })
  true
}

// Returns false, and changes nothing, unless each line has the refund that's due for it.
fn Ledger.add(edit self, take added: Return) -> Bool {
  require not added.is_void()

  claim identical(@receipt.as_sold(), (old @receipt).as_sold())
  claim if result {
    identical(@receipt.returns, old @receipt.returns + [old added])
  } else {
    identical(self, old self)
  }

  if not added.lines.all((code, line) => @refund_for(code, line.units) == line.refund) {
    return false
  }

  count_in(added, edit @returned)
  @receipt.add_return(added)
  true
}

fn Ledger.void_at(edit self, at: Size, void: Void) {
  require at < @receipt.returns.size and not @receipt.returns[at].is_void()

  claim identical(@receipt.as_sold(), (old @receipt).as_sold())
  claim @receipt.returns.size == (old @receipt.returns).size
  claim every position, each in old @receipt.returns {
    identical(
      @receipt.returns[position],
      if position == at { Return { ..each, void } } else { each },
    )
  }

  count_out(@receipt.returns[at], edit @returned)
  @receipt.mark_void(at, void)
}

fn count_in(added: Return, edit returned: Map<Text, Tally>) {
  claim every code: Text {
    (returned.get(code)?.units else 0)
        == ((old returned).get(code)?.units else 0) + (added.lines.get(code)?.units else 0)
      and (returned.get(code)?.refund else 0)
        == ((old returned).get(code)?.refund else 0) + (added.lines.get(code)?.refund else 0)
  }

  for code, line in added.lines {
    edit back = returned.get_or_insert(code, Tally {})
    back = Tally { units: back.units + line.units, refund: back.refund + line.refund }
  }
}

fn count_out(voided: Return, edit returned: Map<Text, Tally>) {
  claim every code: Text {
    (returned.get(code)?.units else 0)
        == ((old returned).get(code)?.units else 0) - (voided.lines.get(code)?.units else 0)
      and (returned.get(code)?.refund else 0)
        == ((old returned).get(code)?.refund else 0) - (voided.lines.get(code)?.refund else 0)
  }

  for code, line in voided.lines {
    edit back = returned.get(code) else panic("a return is counted before it's voided")
    back = Tally { units: back.units - line.units, refund: back.refund - line.refund }
  }
}
