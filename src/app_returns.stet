// Taking a return. None of this touches the order on the form.
part of app

// The return box's state, which it keeps while the clerk is asked whether to drop the return.
pub type Returning {
  pub readonly draft: Draft,
  pub typed: Text = "",
  pub selected: Size = 0,  // a position in the order's items
}

// Opens the return box for the saved order that's shown.
pub fn App.begin_return(edit self) {
  some(:receipt(shown)) = copy @dialog else return
  order = @show_again(shown) else return
  if order.ledger.receipt.items.all(item => order.ledger.units_left(item) == 0) {
    return @warn("Everything has been returned.")
  }

  @open_dialog(:return_box(Returning { draft: Draft.new(order, new_id()) }))
}

// Enters the line that's been typed. One that's refused stays, if it could be corrected.
pub fn App.submit_return_line(edit self) {
  some(:return_box(box)) = edit @dialog else return
  if box.typed.is_blank() { return box.typed.clear() }
  box.selected = box.draft.enter(box.typed) catch e {
    if box.draft.may_be_on_file { box.typed.clear() }
    return @warn(e.message)
  }

  box.typed.clear()
  @warning.clear()
}

// Records the return and shows its order. If it can't be recorded, its lines stay as they are.
pub fn App.record_return(edit self) {
  claim before Archive.record_return(_, seen, added, _) {
    old @dialog is some(:return_box(shown))
      and identical(seen, shown.draft.order)
      and shown.draft.is_shown_as(added)
  }

  claim Archive.record_return.calls.size <= 1
  claim identical(@order, old @order)

  some(:return_box(box)) = copy @dialog else return
  if not box.typed.is_blank() { return @warn(half_typed) }
  draft = box.draft
  added = draft.finish(Clock.now()) catch e { return @revise(draft, e.message) }

  recorded = @archive.record_return(draft.order, added) catch e {
    return match take e {
      Overtaken(newer) => @reprice(draft, draft.order.with_ledger(newer.ledger))
      FileProblem(problem) => @warn(problem.message(draft.order.number))
      io.Error(problem) =>
        @revise(draft.after_failure(), "Recording failed: {problem}. It's safe to try again.")
    }
  }

  // An earlier try may have been the one to reach the file, so the amount comes from there.
  on_file = recorded.order.ledger.receipt.returns[recorded.return_number - 1]
  @open_dialog(:receipt(copy recorded.order))
  if on_file.is_void() {
    return @warn("Return {recorded.return_number} was recorded, but is now void. Don't refund it.")
  }

  @notice = "Return {recorded.return_number} is recorded. Refund {dollars(on_file.refund())}."
}

// Returns the return that's being typed, if it has any lines.
pub fn App.return_to_lose(self) -> Returning? {
  match try @dialog {
    :return_box(box) | :drop_return(box, _) if not box.draft.units.is_empty() => box
    else => none
  }
}

// Drops the return, and shows its order as the file has it now.
pub fn App.leave_return(edit self, order_number: Size) {
  @close_dialog()
  @show_order(order_number)
}

fn App.reprice(edit self, draft: Draft, newer: Filed) {
  has_more = newer.ledger.receipt.returns.size > draft.order.ledger.receipt.returns.size
  change = if has_more { "Another return was recorded." } else { "A return was voided." }
  @revise(draft.repriced(newer), "{change} Check the amounts.")
}

// Puts this draft in the box, and brings any line that has to be corrected into view.
fn App.revise(edit self, take draft: Draft, warning: Str) {
  some(:return_box(box)) = edit @dialog else panic("only the return box records a return")
  box.selected = draft.first_excess() else box.selected
  box.draft = draft
  @warn(warning)
}
