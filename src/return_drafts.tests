import ./samples { anns_order, as_order_one, return_of }

fn draft_of(lines: [Str]) -> Draft {
  var draft = Draft.new(as_order_one(anns_order()), "id")
  for line in lines { _ = draft.enter(line) }
  draft
}

fn after_two_mugs_and_the_press() -> Filed {
  var receipt = anns_order()
  receipt.add_return(return_of("a", [("MUG", 2, 18.05), ("PRESS", 1, 27.51)]))
  as_order_one(receipt)
}

// Returns why the line is refused when five mugs are left, and two of them are in the return.
fn refusal(typed: Str) -> Text {
  var draft = draft_of(["mug 2"])
  draft = draft.repriced(after_two_mugs_and_the_press())
  before = copy draft
  _ = draft.enter(typed) catch e {
    expect draft == before
    return e.message
  }

  "accepted"
}

test "lines add up as on the form, and the return has the amounts that they show" {
  draft = draft_of(["mug 3", "press", " Beans ", "mug -1", "press -1"])
  expect draft.refund_on("MUG") == 18.05 and draft.refund_on("PRESS") is none
  expect draft.total() == 29.99 and draft.first_excess() is none
  expect draft.finish(Moment.epoch()) == return_of("id", [("MUG", 2, 18.05), ("BEANS", 1, 11.94)])
}

test "a line that's refused says why, and changes nothing" {
  expect refusal("mug 3") == "accepted" and refusal("mug -2") == "accepted"
  expect refusal(each("mug 4", "mug 99999")) == "Only 5 MUG can still be returned."
  expect refusal("press") == "Only 0 PRESS can still be returned."
  expect refusal("mug -3") == "The return has 2 of MUG."
  expect refusal(each("kettle", "kettle -1")) == "Order 1 has no KETTLE."
  expect refusal("save10") == "Order 1 has no SAVE10."
  expect refusal("m?g") == "Order 1 has no M?G."
  expect refusal("mug 0").starts_with("A quantity is 1 to 99,999")
}

test "no text makes it panic" (typed: Text) { _ = refusal(typed) }

test "a return with no lines can't be finished" {
  expect draft_of(["mug", "mug -1"]).finish(Moment.epoch()) fails Refused { .. }
}

test "a line that another return has left too large is lowered before it's finished" {
  var draft = draft_of(["beans", "mug 7"])
  draft = draft.repriced(after_two_mugs_and_the_press())
  for _ in 0..2 {
    expect draft.first_excess() == 1 and draft.total() == 11.94
    expect draft.finish(Moment.epoch()) fails Refused {
      message: "Only 5 MUG can still be returned.",
    }

    _ = draft.enter("mug -1")
  }

  expect draft.first_excess() is none and draft.finish(Moment.epoch()).refund() == 57.09
}
