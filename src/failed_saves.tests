// What becomes of an order whose save has failed, and of the file that the save may have left.
import io
import json
import sim
import system { FakeDisk }
import tasks
import ./archive { Archive, Attempt, FileProblem, RetryProblem }
import ./archives { file_anns_order, load, next_mug, save_once, saved_ids }
import ./desks {
  Desk, after_a_doubtful_save, after_two_orders, after_typing, anns_lines, returning, save_for_cy,
}
import ./folders {
  file_returns, files_in, folder_now, saved_order, swap_in_an_empty_folder, void_first_return,
  with_failing_syncs, with_failing_write,
}
import ./keyboard { clear_field, ctrl_c, ctrl_n, ctrl_o, ctrl_q, ctrl_r, ctrl_s, delete, escape }
import ./ledgers { Filed, Ledger }
import ./receipts { Heading, Receipt }
import ./samples { anns_order, cart_of, priced, receipt_for, return_of }

with Fs, Disk, FileInfo, FileControl = FakeDisk.new()

test "an order that can't be saved is kept, and can be saved later" {
  var desk = Desk.new()
  Fs.free_bytes = 0
  desk.press("mug\r{ctrl_s}\r")
  expect desk.shows("The order may not be saved") and desk.state.order.cart == cart_of("MUG")

  Fs.free_bytes = 1_000_000
  desk.press("\r")
  expect desk.shows("Order 1 is saved")
}

test "a save that reported a failure doesn't leave a second copy of the order" {
  var desk = Desk.new()
  with_failing_syncs(each(0, 1, 2, 3), () => desk.press("mug\r{ctrl_s}\r"))
  if desk.state.order.cart.is_empty() { return }  // The save needed fewer syncs than that.

  desk.press(escape)
  desk.press("+{ctrl_s}\r")
  expect io.list_names("orders") == ["000001.json"] and saved_order(1).total == 24.00
}

test "an order whose file may exist isn't discarded as one that has none" {
  var desk = after_a_doubtful_save()
  desk.press(each("", delete) + each(ctrl_n, ctrl_q, ctrl_c))
  expect desk.shows("may be on file as order 1") and not desk.shows("isn't saved")
}

test "an order that the next save would replace isn't shown as saved" {
  var desk = after_a_doubtful_save()
  desk.press("{ctrl_o}1\r")
  expect not desk.shows("Order 1 is saved") and desk.shows("Order 1 is still on the form")

  // The clerk clears its line, and takes another customer's order.
  desk.press(escape)
  desk.press("{delete}beans\r{ctrl_s}")
  expect desk.shows("may be on file as order 1") and desk.shows("Saving replaces that.")
}

test "a search doesn't show a failed save's file as saved" {
  var desk = after_a_doubtful_save()
  desk.press_and_fail("{ctrl_s}Ann\r")
  desk.press(escape)
  desk.press("{ctrl_o}ann\r")
  expect desk.shows("1 (still on the form) Ann")
  desk.press("\r")
  expect desk.shows("Order 1 is still on the form") and not desk.shows("Order 1 is saved")
}

test "another desk shows a failed save's file as saved, and notices at Ctrl-R that it has changed" {
  var first = after_a_doubtful_save(anns_lines, "Ann Lee"), second = after_typing("{ctrl_o}1\r")
  expect second.shows("Order 1 is saved") and second.shows("Total $138.50")
  first.press("mug -7\r{ctrl_s}\r")
  expect first.has_saved(1, "Ann Lee", 86.95)

  second.press(ctrl_r)
  expect second.shows("Total $86.95") and not second.shows("Return ›")
  expect second.shows("Order 1's file no longer holds the same order. This is what it has now.")
}

table Action   | keys: Str {
  add          | "mug\r"
  clear        | delete
  save         | "{ctrl_s}\r"
  failing_save | "{ctrl_s}\r"
  look_up      | "{ctrl_o}{clear_field}1\r"
  discard      | ctrl_n
}

fn orders_on_file() -> Map<Size, List<u8>> {
  var found = Map<Size, List<u8>>()
  for number in 1..=8 {
    if Fs.files.get("orders/00000{number}.json") is some(bytes) { found[number] = bytes }
  }

  found
}

test "whatever the clerk does after a failed save, the desk tells the truth about its files" (
  actions: [Action; 8],
) {
  var desk = after_a_doubtful_save(), said_to_be_saved = Map<Size, List<u8>>()
  for action in actions {
    if action is :failing_save { desk.press_and_fail(action.keys) } else { desk.press(action.keys) }
    for number, bytes in orders_on_file() {
      if said_to_be_saved.get(number) is some(promised) {
        expect bytes == promised
      } else if desk.shows("Order {number} is saved") {
        said_to_be_saved[number] = bytes
      } else if action is :discard {
        expect desk.shows("on file as order {number}")
      }
    }

    desk.press(escape)
  }
}

test "trying again is refused too, and the desk still says that the order may be on file" {
  var desk = after_two_orders()
  desk.press_and_fail(save_for_cy)
  swap_in_an_empty_folder()
  desk.press("\r")
  expect desk.refuses("The orders folder has lost order 2.") and files_in("orders").is_empty()
  expect desk.shows("may be on file as order 3") and desk.shows("Esc goes back.")

  io.remove("orders")
  io.rename("away", "orders")
  desk.press("\r")
  expect desk.has_saved(3, "Cy", 42.00) and files_in("orders").size == 3
}

test "trying again doesn't take the number of another desk's order that was moved out" {
  var desk = after_two_orders()
  Disk.open_to_change.answer_next(:failed(:denied))
  desk.press(save_for_cy)
  expect desk.shows("may be on file as order 3")

  _ = after_two_orders()
  io.remove("orders/000003.json")
  desk.press("\r")
  expect desk.has_saved(5, "Cy", 42.00)
}

test "trying again waits for a file that was moved out and may be this order's" {
  var desk = after_a_doubtful_save()
  _ = after_two_orders()
  io.rename("orders/000001.json", "away.json")
  desk.press("{ctrl_s}\r")
  expect desk.refuses("The orders folder has lost order 1.") and files_in("orders").size == 2

  io.rename("away.json", "orders/000001.json")
  desk.press("\r")
  expect desk.has_saved(1, "", 12.00) and files_in("orders").size == 3
}

test "if a failed save's file is gone for good, the order can be discarded and typed again" {
  var desk = after_a_doubtful_save()
  _ = after_two_orders()
  io.remove("orders/000001.json")
  desk.press("{ctrl_s}\r")
  expect desk.refuses("The orders folder has lost order 1.")

  desk.press(escape)
  desk.press("{ctrl_n}ymug\r{ctrl_s}\r")
  expect desk.has_saved(4, "", 12.00)
}

fn Desk.expect_refusal_for_damage(edit self) {
  before = folder_now()
  @press("\r")
  expect @shows("Order 1's file is damaged.") and folder_now() == before
  expect @state.order.cart == cart_of("PRESS, MUG 7, BEANS 4, SAVE10")
  expect @state.customer == "Ann Lee"
}

test "trying again waits for a damaged file to be mended, and then keeps its return" {
  var desk = after_a_doubtful_save(anns_lines, "Ann Lee")
  desk.press(ctrl_s)
  _ = after_typing("{ctrl_o}1\r{ctrl_r}press\r{ctrl_s}")
  whole = io.read("orders/000001.json")
  for size in [whole.size - 2, 0] {
    io.save("orders/000001.json", whole[..size])
    desk.expect_refusal_for_damage()
  }

  io.save("orders/000001.json", whole)
  desk.press("\r")
  expect desk.shows("Order 1 is saved") and desk.shows("Refunded $27.51 of $138.50")
  expect io.list_names("orders") == ["000001.json"]
}

test "a failed save's damaged file holds up that order, and no other" {
  var desk = after_a_doubtful_save(anns_lines, "Ann Lee")
  desk.press(ctrl_s)
  whole = io.read("orders/000001.json")
  io.save("orders/000001.json", whole[..whole.size / 2])
  desk.expect_refusal_for_damage()
  expect after_typing(save_for_cy).has_saved(2, "Cy", 42.00)
  desk.expect_refusal_for_damage()

  desk.press(escape)
  desk.press("{ctrl_n}ymug\r{ctrl_s}\r")
  expect desk.has_saved(3, "", 12.00)
}

test "a failed save's file can't be changed once it has a return" {
  var desk = after_a_doubtful_save()
  file_returns(1, [return_of("a", [("MUG", 1, 12.00)])])
  desk.press("kettle\r{ctrl_s}\r")
  expect desk.shows("Order 1 has a return, so it can't be changed.") and not desk.shows("it's back")
  expect desk.state.order.cart == samples.cart_of("MUG, KETTLE")

  desk.press(escape)
  desk.press("kettle -1\r{ctrl_s}\r")
  expect desk.shows("Order 1 is saved") and desk.shows("Refunded $12.00 of $12.00")
}

test "another desk's return fixes what a failed save's order can be" {
  var first = after_a_doubtful_save("mug 2\r")
  expect returning("mug\r{ctrl_s}").shows("Return 1 is recorded. Refund $12.00.")
  first.press("kettle\r{ctrl_s}\r")
  expect first.shows("Order 1 has a return, so it can't be changed.")
  expect first.state.order.cart == cart_of("MUG 2, KETTLE")

  first.press(escape)
  first.press("kettle -1\r{ctrl_s}\r")
  expect first.shows("Order 1 is saved") and first.shows("Refunded $12.00 of $24.00")
  expect io.list_names("orders") == ["000001.json"]
}

test "trying a failed save again doesn't erase a void return" {
  var first = after_a_doubtful_save("mug 2\r")
  _ = returning("mug\r{ctrl_s}")
  void_first_return()
  before = folder_now()
  (line, answer) = each(("", "VOID $12.00"), ("kettle\r", "Order 1 has a return, so it can't"))
  first.press("{line}{ctrl_s}\r")
  expect first.shows(answer) and folder_now() == before
}

test "a return is refused if a failed save's order was changed while it was being typed" {
  var first = after_a_doubtful_save("mug 2\r"), second = returning("mug\r")
  is_changed = each(false, true)
  _ = tasks.sleep(1m)
  first.press("{if is_changed { "welcome\r" } else { "" }}{ctrl_s}\r")
  second.press(ctrl_s)
  expect second.shows(if is_changed { "no longer holds the same order" } else { "Refund $12.00." })
  expect saved_order(1).returns.is_empty() == is_changed
}

// The rest of these call the archive directly.

test "a second attempt replaces the first one's file" {
  var archive = Archive.open("orders"), attempt: Attempt? = none
  expect archive.save(receipt_for("MUG"), edit attempt).number == 1
  expect save_once(receipt_for("BEANS")) == 2
  expect archive.save(receipt_for("MUG"), edit attempt).number == 1
}

// Returns the file of an order of two mugs, of which one has come back.
fn file_with_a_return() -> Text {
  var receipt = receipt_for("MUG 2")
  receipt.add_return(return_of("a", [("MUG", 1, 12.00)]))
  json.encode(receipt)
}

fn save_again(receipt: Receipt) -> Filed {
  var archive = Archive.open("orders")
  var attempt: Attempt? = Attempt { number: 1, has_begun_writing: true }
  archive.save(receipt, edit attempt)
}

test "a second attempt keeps a file that has a return, and makes it outlast a power cut" {
  io.make_folders("orders")
  with_failing_write(reaches_file: true, () => {
    expect io.save("orders/000001.json", file_with_a_return()) fails io.Error { .. }
  })

  later = Heading { ..samples.heading("MUG 2"), saved_at: Clock.now() }
  filed = save_again(Receipt.of(samples.quote_of("MUG 2"), later))
  expect filed.number == 1 and filed.ledger.value == Ledger.parse(file_with_a_return())
  Disk.restart(each(0..9))
  expect io.read_text("orders/000001.json") == file_with_a_return()
}

test "a second attempt can't change the name, items or amounts of a file that has a return" {
  Fs.write_file("orders/000001.json", file_with_a_return())
  (lines, customer) = each(
    ("MUG 2", "Bob"),
    ("MUG 3", "Ann"),
    ("DRIPPER", "Ann"),
    ("MUG 2, SCALE", "Ann"),
    ("MUG 2, WELCOME", "Ann"),
  )
  changed = Receipt.of(priced(lines), Heading { ..samples.heading("MUG 2"), customer })
  expect save_again(changed) fails RetryProblem.has_return(1)
  expect io.read_text("orders/000001.json") == file_with_a_return() and saved_ids().size == 1
}

test "a damaged return doesn't let its order be replaced, or saved twice" {
  damaged = file_with_a_return().replace(`"units":1`, each(`"units":3`, `"units":0`, `"unit":1`))
  Fs.write_file("orders/000001.json", damaged)
  expect save_again(receipt_for("MUG 2")) fails RetryProblem.damaged(1)
  expect io.read_text("orders/000001.json") == damaged and io.list_names("orders").size == 1
}

test "another order's return doesn't hold up a second attempt" {
  Fs.write_file("orders/000001.json", file_with_a_return())
  expect save_again(receipt_for("BEANS")).number == 2
}

test "if a second attempt changes an order while a return is recorded, just one of them succeeds" {
  seen = file_anns_order()
  archive = Archive.open("orders")
  changed = Receipt.of(samples.quote_of("MUG"), anns_order().heading)
  (is_saved, is_recorded) = simulate(
    only: [:slow],
    () => tasks.all(
      () => {
        var desk = copy archive, attempt: Attempt? = Attempt { number: 1, has_begun_writing: true }
        _ = desk.save(changed, edit attempt, wait: forever) catch RetryProblem.has_return(1) {
          return false
        }

        true
      },
      () => {
        _ = archive.record_return(
          seen,
          next_mug("a", seen),
          wait: forever,
        ) catch FileProblem.changed(:other_order) {
          return false
        }

        true
      },
    ),
  )

  expect is_saved != is_recorded
  expect load(1).as_sold() == if is_saved { changed } else { anns_order() }
  expect load(1).returns.size == if is_recorded { 1 } else { 0 }
}

type Damage = cut_short | drop(u8) | overwrite(u8) | insert(u8)

fn Damage.done_to(self, file: [u8], at: Size) -> List<u8> {
  match self {
    :cut_short => copy file[..at]
    :drop(count) => concat([file[..at], file[min(at + 1 + count, file.size)..]])
    :overwrite(byte) => concat([file[..at], [byte], file[at + 1..]])
    :insert(byte) => concat([file[..at], [byte], file[at..]])
  }
}

// Tries two mugs again, once their failed save's file has come to hold this.
fn expect_no_second_copy(contents: [u8]) {
  Fs.write_file("orders/000001.json", contents)
  order = receipt_for("MUG 2")
  on_file = Ledger.parse(contents) catch _ {
    expect save_again(order) fails RetryProblem.damaged(1)
    expect io.list_names("orders").size == 1 and io.read("orders/000001.json") == contents
    return
  }

  // A sound order with another id is just what another desk would have saved there.
  is_anothers = on_file.receipt.heading.id != order.heading.id
  number = save_again(order).number catch RetryProblem.has_return(1) { 1 }
  expect number == if is_anothers { 2 } else { 1 }
  expect io.list_names("orders").size == number
}

fn either_file() -> Text {
  each(file_with_a_return(), json.encode(receipt_for("MUG 2")))
}

test "wherever a failed save's file is cut, its order isn't saved twice" {
  file = either_file()
  for size in 0..=file.size { expect_no_second_copy(file.bytes[..size]) }
}

test "however a failed save's file is damaged, its order isn't saved twice" (damage: Damage) {
  file = either_file()
  expect_no_second_copy(damage.done_to(file, Sim.below(file.size)))
}
