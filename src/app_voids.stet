// Voiding a return. None of this touches the order on the form.
part of app

// The state of the box that asks for a return's number.
pub type Choosing { pub readonly order: Filed, pub typed: Text = "" }

// The return that the clerk is being asked about, in its order as that was read.
pub data Voiding {
  order: Filed,
  return_number: Size,
  may_be_void: Bool = false,  // after a try that failed
} where 1 <= return_number <= order.ledger.receipt.returns.size

pub fn Voiding.shown(self) -> read Return { @order.ledger.receipt.returns[@return_number - 1] }

// Asks for the number of one of the returns on the saved order that's shown.
pub fn App.begin_void(edit self) {
  some(:receipt(shown)) = copy @dialog else return
  order = @show_again(shown) else return
  if order.ledger.receipt.returns.is_empty() {
    return @warn("Order {order.number} has no returns.")
  }

  @open_dialog(:choose_void(Choosing { order }))
}

// Shows the return whose number has been typed, and asks whether to void it.
pub fn App.choose_void(edit self) {
  some(:choose_void(box)) = edit @dialog else return
  (shown, typed) = (copy box.order, Text(unicode.trim(box.typed)))
  box.typed.clear()
  if not is_whole_number(typed) { return @warn("Type the return's number.") }

  order = @show_again(shown) else return
  @open_dialog(:choose_void(Choosing { order }))
  if parse_number(typed) is some(chosen) and 1 <= chosen <= order.ledger.receipt.returns.size {
    if order.ledger.receipt.returns[chosen - 1].is_void() { return @warn(already_void(chosen)) }
    @open_dialog(:confirm_void(Voiding { order, return_number: chosen }))
  } else {
    @warn("Order {order.number} has no return {typed}.")
  }
}

// Voids the return and shows its order. If it can't be voided yet, the question stays.
pub fn App.void_return(edit self) {
  claim before Archive.void_return(_, seen, chosen, _, _) {
    old @dialog is some(:confirm_void(shown))
      and identical(seen, shown.order)
      and chosen == shown.return_number
  }

  claim Archive.void_return.calls.size <= 1
  claim identical(@order, old @order)

  some(:confirm_void(voiding)) = copy @dialog else return
  return_number = voiding.return_number
  voided = @archive.void_return(voiding.order, return_number, Clock.now()) catch e {
    return match e {
      FileProblem(problem) => @warn(problem.message(voiding.order.number))
      io.Error(problem) => {
        @open_dialog(:confirm_void(Voiding { ..voiding, may_be_void: true }))
        @warn("Voiding failed: {problem}.\nIt's safe to try again.")
      }
    }
  }

  @open_dialog(:receipt(voided.order))
  if voided.was_already_void { return @warn(already_void(return_number)) }
  refund = voiding.shown().refund()
  @notice = "Return {return_number} is void. {dollars(refund)} is no longer refunded."
}

// Goes back to the order, as the file has it now if that can be read.
pub fn App.leave_void(edit self, shown: Filed, may_be_void: Bool = false) {
  @open_dialog(:receipt(shown))
  if @show_again(shown) is none and may_be_void {
    @warning.add("\nThe return may be void, from a try that failed.")
  }
}

fn already_void(return_number: Size) -> Text { "Return {return_number} is already void." }
