// The return that's being typed. It only counts units, and its amounts always come from the order
// as it was last read, so what's recorded is what the box shows.
import ./entries { Entry, Refused }
import ./ledgers { Filed }
import ./money { Usd }
import ./products { Quantity }
import ./receipts { Return, ReturnLine, ReturnLines }

pub type Draft {
  pub readonly order: Filed,
  id: Text,  // the same for every try, so that it can't be recorded twice
  pub readonly units: Map<Text, Quantity> = Map(),

  // After a failed try the lines are locked, since they may be on file as they are.
  pub readonly may_be_on_file: Bool = false,
}

pub fn Draft.new(order: Filed, take id: Text) -> Draft { Draft { order, id } }

// Enters a line such as "mug 2", and returns its item's position in the order.
pub fn Draft.enter(edit self, typed: Str) -> Size {
  claim if fails { identical(self, old self) }
  claim if old @may_be_on_file { fails }

  if @may_be_on_file {
    fail Refused { message: "The lines are locked until the return is recorded." }
  }

  entry = Entry.parse_with(typed, code => @not_sold(code))
  at = @position_of(entry.code) else fail @not_sold(entry.code)
  had: Int = @units.get(entry.code) else 0
  wanted = had + entry.change
  if wanted < 0 {
    fail Refused { message: "The return has {had.with_commas()} of {entry.code}." }
  }

  // A line that has too many units can always be lowered, even if that isn't enough.
  if entry.change > 0 and wanted > @order.ledger.units_left(@order.ledger.receipt.items[at]) {
    fail @too_many(entry.code)
  }

  if wanted == 0 {
    @units.retain((code, _) => code != entry.code)
  } else {
    @units[entry.code] = Quantity(wanted)
  }

  at
}

// Returns none if there's no line for this code, or it has more units than are left.
pub fn Draft.refund_on(self, code: Str) -> Usd? {
  @order.ledger.refund_for(code, try @units.get(code))
}

// This leaves out any line that has too many units.
pub fn Draft.total(self) -> Usd { @units.keys().filter_map(code => @refund_on(code)).sum() }

// A line only comes to have too many units when another desk's return takes some of them.
pub fn Draft.has_too_many(self, code: Str) -> Bool { @units.has(code) and @refund_on(code) is none }

// Returns the position in the order of the first item whose line has too many units.
pub fn Draft.first_excess(self) -> Size? {
  @order.ledger.receipt.items.find_where(item => @has_too_many(item.code))
}

// Returns whether the return has just these lines, each with the refund that the box is given.
pub spec fn Draft.is_shown_as(self, added: Return) -> Bool {
  added.id == @id and every code: Text {
    added.lines.get(code)?.units == @units.get(code)
      and added.lines.get(code)?.refund == @refund_on(code)
  }
}

pub fn Draft.finish(self, now: Moment) -> Return {
  claim if succeeds { @is_shown_as(result) }

  var lines = Map<Text, ReturnLine>()
  for code, units in @units {
    lines[code] = ReturnLine { units, refund: @refund_on(code) else fail @too_many(code) }
  }

  Return {
    id: @id,
    recorded_at: now,
    lines: ReturnLines.of(lines) else fail Refused { message: "There's nothing to return yet." },
  }
}

// Keeps the lines, and goes by the order as it is after another desk's return or void. That order
// doesn't have this return, so no earlier try reached the file.
pub fn Draft.repriced(self, order: Filed) -> Draft {
  Draft { ..self, order, may_be_on_file: false }
}

pub fn Draft.after_failure(self) -> Draft { Draft { ..self, may_be_on_file: true } }

fn Draft.position_of(self, code: Str) -> Size? {
  @order.ledger.receipt.items.find_where(item => item.code == code)
}

fn Draft.not_sold(self, code: Str) -> Refused {
  Refused { message: "Order {@order.number} has no {code}." }
}

fn Draft.too_many(self, code: Str) -> Refused {
  item = @order.ledger.receipt.item(code) else return @not_sold(code)
  Refused {
    message: "Only {@order.ledger.units_left(item).with_commas()} {code} can still be returned.",
  }
}
