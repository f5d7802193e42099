// Taking a return. None of this touches the order on the form.
part of app

// Opens the return box for the saved order that's shown.
pub fn App.begin_return(edit self) {
  some(:receipt(shown)) = copy @dialog else return
  order = @show_again(shown) else return
  if order.ledger.receipt.items.all(item => order.ledger.units_left(item) == 0) {
    return @warn("Everything has been returned.")
  }

  (@typed_return, @selected_item) = ("", 0)
  @open_dialog(:return_box(Draft.new(order, new_id())))
}

// Enters the line that's been typed. One that's refused stays, if it could be corrected.
pub fn App.submit_return_line(edit self) {
  if @typed_return.is_blank() { return @typed_return.clear() }
  if edit @dialog is some(:return_box(draft)) {
    @selected_item = draft.enter(@typed_return) catch e {
      if draft.may_be_on_file { @typed_return.clear() }
      return @warn(e.message)
    }

    (@typed_return, @warning) = ("", "")
  }
}

// Records the return and shows its order. If it can't be recorded, its lines stay as they are.
pub fn App.record_return(edit self) {
  claim before Archive.record_return(_, seen, added, _) {
    old @dialog is some(:return_box(shown))
      and identical(seen, shown.order)
      and shown.is_shown_as(added)
  }

  claim Archive.record_return.calls.size <= 1
  claim identical(@order, old @order)

  some(:return_box(draft)) = copy @dialog else return
  if not @typed_return.is_blank() { return @warn(half_typed) }
  added = draft.finish(Clock.now()) catch e { return @reopen(draft, e.message) }

  number = draft.order.number
  recorded = @archive.record_return(draft.order, added) catch e {
    return match take e {
      Overtaken(newer) => @reprice(draft, draft.order.with_ledger(newer.ledger))
      FileIsMissing(_) => @warn("Order {number}'s file is missing.")
      Damaged(damage) => @warn("Order {number} is damaged: {damage.reason}")
      Mismatch(mismatch) => @warn(describe(mismatch, number))
      io.Error(problem) =>
        @reopen(draft.after_failure(), "Recording failed: {problem}. It's safe to try again.")
    }
  }

  // An earlier try may have been the one to reach the file, so the amount comes from there.
  on_file = recorded.order.ledger.receipt.returns[recorded.return_number - 1]
  @open_dialog(:receipt(copy recorded.order))
  if on_file.is_void() {
    return @warn("Return {recorded.return_number} was recorded, but is now void. Don't refund it.")
  }

  @notice = "Return {recorded.return_number} is recorded. Refund {dollars(on_file.refund())}."
}

// Returns the return that's being typed, if it has any lines.
pub fn App.return_to_lose(self) -> Draft? {
  match try @dialog {
    :return_box(draft) | :drop_return(draft, _) if not draft.units.is_empty() => draft
    else => none
  }
}

// Drops the return, and shows its order as the file has it now.
pub fn App.leave_return(edit self, order_number: Size) {
  @close_dialog()
  @show_order(order_number)
}

fn App.reprice(edit self, draft: Draft, newer: Filed) {
  has_more = newer.ledger.receipt.returns.size > draft.order.ledger.receipt.returns.size
  change = if has_more { "Another return was recorded." } else { "A return was voided." }
  @reopen(draft.repriced(newer), "{change} Check the amounts.")
}

// Shows the box with this draft, and brings any line that has to be corrected into view.
fn App.reopen(edit self, take draft: Draft, warning: Str) {
  @selected_item = draft.first_excess() else @selected_item
  @open_dialog(:return_box(draft))
  @warn(warning)
}

fn describe(mismatch: Mismatch, number: Size) -> Text {
  match mismatch {
    :other_order => "Order {number}'s file no longer holds the same order."
    :lost_return => "Order {number}'s file has lost a return."
    :lost_void => "Order {number}'s file has lost a void."
  }
}
