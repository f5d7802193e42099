// Finding a saved order, and reading it to be shown. None of this touches the order on the form.
part of app

// The orders that a search by name found.
pub type Listing {
  pub readonly findings: Frozen<Findings>,
  pub selected: Size = 0,  // a position in the matches
}

// Returns none unless the look-up box is open, with a search's findings.
pub fn App.listing(self) -> read Listing? {
  if @dialog is some(:look_up(some(listing))) { listing } else { none }
}

// Shows a saved order, or lists a customer's. The order that's being typed is left as it is.
pub fn App.look_up(edit self) {
  if @listing() is some(listing)
      and listing.findings.matches.get(listing.selected) is some(chosen) {
    return @show_order(chosen.number)
  }

  sought = Text(unicode.trim(@sought))
  if not sought.is_empty() and not is_whole_number(sought) { return @search(sought) }
  number = parse_number(sought) else return @warn("Type the order's number.")
  @show_order(number)
}

// What was found no longer applies once the text has changed.
pub fn App.drop_listing(edit self) { @open_dialog(:look_up(none)) }

// Returns whether a failed save left this order's file. That may not outlast a power cut, and the
// next save may replace it.
pub fn App.is_on_the_form(self, heading: Heading) -> Bool { heading.id == @order_id }

fn App.search(edit self, name: Str) {
  @drop_listing()
  findings = @archive.search(name) catch e {
    return @warn(match e {
      FolderProblem(problem) => "{problem}"
      io.Error(problem) => "The orders can't be read: {problem}"
    })
  }

  is_empty = findings.matches.is_empty()
  @open_dialog(:look_up(Listing { findings: Frozen.of(findings) }))
  if is_empty { @warn("No order is for {name}.") }
}

fn App.show_order(edit self, number: Size) {
  order = @load(number) else return
  @sought.clear()
  @open_dialog(:receipt(order))
}

// Shows an order as its file has it now. Returns none, and warns of the reason, if that can't be
// read or no longer has all that was shown.
fn App.show_again(edit self, shown: Filed) -> Filed? {
  order = try @load(shown.number)
  @open_dialog(:receipt(order))
  mismatch = order.ledger.mismatch_with(shown.ledger) else return order
  @warn("{FileProblem.changed(mismatch).message(order.number)} This is what it has now.")
  none
}

// Returns none, and warns of the reason, if the order can't be shown.
fn App.load(edit self, number: Size) -> Filed? {
  ledger = @archive.load(number) catch e {
    @warn(match e {
      io.Error { reason: :missing, .. } => "There's no order {number}."
      io.Error(problem) => "Order {number} can't be read: {problem}"
      Damaged(damage) => FileProblem.damaged(damage).message(number)
    })

    return none
  }

  if @is_on_the_form(ledger.receipt.heading) {
    @warn("Order {number} is still on the form. Save it again to be sure of it.")
    return none
  }

  Filed { number, ledger: Frozen.of(ledger) }
}
