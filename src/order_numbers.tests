// Which number an order gets, which files count as orders, and when the folder holds up a save.
import io
import sim
import system { FakeDisk }
import tasks
import ./archive { Archive, Attempt, FolderProblem }
import ./archives { load, save_once, saved_ids }
import ./desks { Desk, after_anns_order, after_two_orders, after_typing, save_for_cy }
import ./folders {
  file_order, files_in, folder_now, saved_order, swap_in_an_empty_folder, with_failing_write,
}
import ./keyboard { ctrl_n, ctrl_o, ctrl_s, escape }
import ./receipts { Receipt }
import ./samples { receipt_for }

with Fs, Disk, FileInfo, FileControl = FakeDisk.new()

test "a file that isn't named as the desk would name it is no order" {
  var desk = after_anns_order()
  for name in ["2026", "0000005"] { Fs.write_file("orders/{name}.json", `{}`) }
  desk.press("mug\r{ctrl_s}\r")
  expect desk.shows("Order 2 is saved")
  desk.press("\r{ctrl_o}ann\r")
  expect desk.shows("1 Ann Lee") and not desk.shows("couldn't be read")

  Fs.write_file("orders/000007.json", `{}`)
  desk.press(escape)
  desk.press("mug\r{ctrl_s}\r")
  expect desk.shows("Order 8 is saved")
}

test "a name of 16 digits or fewer counts as an order, and a longer one doesn't" {
  var desk = after_anns_order()
  Fs.write_file("orders/20270107120000000.json", `{}`)
  desk.press("mug\r{ctrl_s}\r")
  expect desk.shows("Order 2 is saved")
  Fs.write_file("orders/20270107120000.json", `{}`)
  desk.press("mug\r{ctrl_s}\r")
  expect desk.shows("Order 20270107120001 is saved")
}

test "a save is refused while the folder is missing, and works once it's back" {
  var desk = after_two_orders()
  before = files_in("orders")
  io.rename("orders", "away")
  desk.press(save_for_cy)
  expect desk.refuses("The orders folder is missing.") and not io.exists("orders")

  io.rename("away", "orders")
  desk.press("\r")
  expect desk.has_saved(3, "Cy", 42.00)
  expect files_in("orders").size == 3 and files_in("orders")[..2] == before
}

test "an empty folder in the real one's place is refused, and the order isn't on file" {
  var desk = after_two_orders()
  swap_in_an_empty_folder()
  desk.press(save_for_cy)
  expect desk.refuses("The orders folder has lost order 2.") and files_in("orders").is_empty()

  desk.press(escape)
  desk.press(ctrl_n)
  expect desk.shows("This order isn't saved") and not desk.shows("may be on file")
}

test "a save is refused until the latest order is put back" {
  var desk = after_two_orders()
  io.rename("orders/000002.json", "away.json")
  desk.press(save_for_cy)
  expect desk.refuses("The orders folder has lost order 2.")

  io.rename("away.json", "orders/000002.json")
  desk.press("\r")
  expect desk.has_saved(3, "Cy", 42.00)
}

test "an older order may be moved out" {
  var desk = after_two_orders()
  io.remove("orders/000001.json")
  desk.press(save_for_cy)
  expect desk.has_saved(3, "Cy", 42.00)
}

test "a desk's own orders may be moved out once another has saved a later one" {
  var desk = after_two_orders()
  expect after_typing("filter\r{ctrl_s}\r").has_saved(3, "", 5.99)
  io.remove("orders/000001.json")
  io.remove("orders/000002.json")
  desk.press(save_for_cy)
  expect desk.has_saved(4, "Cy", 42.00)
}

test "a number that was looked up isn't given again" {
  var desk = after_two_orders()
  _ = after_typing("filter\r{ctrl_s}\r")
  desk.press("{ctrl_o}3\r\r")
  io.remove("orders/000003.json")
  desk.press(save_for_cy)
  expect desk.refuses("The orders folder has lost order 3.")
}

test "a number that a search has seen isn't given again" {
  var desk = Desk.new()
  file_order(1, "Ann")
  desk.press("{ctrl_o}{each("ann", "zed")}\r")
  desk.press(escape)
  io.remove("orders/000001.json")
  desk.press("mug\r{ctrl_s}\r")
  expect desk.shows("The orders folder has lost order 1.")
}

type Mishap = drop_folder | empty_folder | take_oldest | take_latest | put_all_back
type Task = save | discard | look_up_latest
type Turn { mishap: Mishap?, at_second_desk: Bool, task: Task }

// `ever_filed` has each file that the folder has held.
fn Mishap.happen(self, edit ever_filed: Map<Text, List<u8>>) {
  files = folder_now() else []
  for (name, contents) in files { ever_filed[name] = contents }
  match self {
    :drop_folder => io.remove_tree("orders")
    :empty_folder => {
      io.remove_tree("orders")
      io.make_folders("orders")
    }
    :take_oldest => if files.first() is some((name, _)) { io.remove("orders/{name}") }
    :take_latest => if files.last() is some((name, _)) { io.remove("orders/{name}") }
    :put_all_back => for name, contents in ever_filed { Fs.write_file("orders/{name}", contents) }
  }
}

fn number_of(name: Str) -> Size {
  Size(name.trim_suffix(".json").to_int() else panic("{name}"))
}

// Saves one more order, and checks that against the numbers that this desk has seen in use.
fn Desk.expect_right_save(edit self, edit seen: Set<Size>) {
  @press("mug\r{ctrl_s}x")
  (before, cart, customer) = (folder_now(), @state.order.cart, @state.customer)
  on_file = (before else []).map(((name, _)) => number_of(name))
  seen.extend(on_file)
  highest = seen.keys().max() else 0
  @press("\r")

  if before is some(files) and on_file.has(highest) {
    some(:receipt(order)) = @state.dialog else panic("it wasn't saved: {@screen}")
    number = order.number
    expect not seen.has(number) and number == highest + 1
    expect saved_order(number).heading.customer == customer
    expect files_in("orders").size == files.size + 1 and files_in("orders")[..files.size] == files
    seen.add(number)
  } else {
    expect @refuses(if before is none { "folder is missing." } else { "lost order {highest}." })
    expect folder_now() == before and not @shows("may be on file")
    expect (@state.order.cart, @state.customer) == (cart, customer)
  }
}

test "whatever happens to the folder, a desk gives a number that's new to it or changes nothing" (
  turns: [Turn; 10],
) {
  set_time_limit(120s)
  var desks = [after_two_orders(), Desk.new()], ever_filed = Map<Text, List<u8>>()
  var seen: [Set<Size>; 2] = [Set.of([1, 2]), Set.of([1, 2])]
  for turn in turns {
    if turn.mishap is some(mishap) { mishap.happen(edit ever_filed) }
    at = if turn.at_second_desk { 1 } else { 0 }
    edit desk = desks[at]
    match turn.task {
      :save => desk.expect_right_save(edit seen[at])
      :discard => desk.press("mug\r{ctrl_n}y")
      :look_up_latest => if (folder_now() else []).last() is some((name, _)) {
        desk.press("{ctrl_o}{number_of(name)}\r")
        seen[at].add(number_of(name))
      }
    }

    desk.press(escape)
  }
}

// The rest of these call the archive directly.

test "orders are numbered from 1, and read back" {
  (mugs, beans) = (receipt_for("MUG 7"), receipt_for("BEANS 5, WELCOME"))
  expect save_once(mugs) == 1 and save_once(beans) == 2
  expect load(1) == mugs and load(2) == beans
  expect load(3) fails io.Error { reason: :missing, .. }
}

test "numbers go on from the highest, and other files are left alone" {
  Fs.files["orders/000041.json"] = copy "damaged".bytes
  Fs.files["orders/99999999999999999999.json"] = []
  Fs.files["orders/notes.txt"] = []
  expect save_once(receipt_for("MUG")) == 42

  var archive = Archive.open("orders")
  var attempt: Attempt? = Attempt { number: 41, has_begun_writing: false }
  expect archive.save(receipt_for("BEANS"), edit attempt).number == 43
  expect Fs.files["orders/000041.json"] == "damaged"
}

test "a file counts just if it's named with six digits, or more with no leading zero" {
  digits = "0".repeat(each(0..9)) + "123456789".repeat(2)[..each(1..=16)]
  (prefix, suffix) = each(("", ".json"), ("", ".JSON"), ("", ".json~"), ("+", ".json"), ("", ""))
  Fs.files["orders/{prefix}{digits}{suffix}"] = []
  is_an_order = (prefix, suffix) == ("", ".json")
    and (digits.size == 6 or (digits.size > 6 and not digits.starts_with("0")))

  var archive = Archive.open("orders")
  expect archive.search("ann").unreadable_files == if is_an_order { 1 } else { 0 }
  expect save_once(receipt_for("MUG")) - 1 == if is_an_order { digits.to_int() } else { 0 }
}

test "numbers go on past the highest that a listing counts" {
  highest = each(Int(u32.max_value()), 9_999_999_999_999_999)
  Fs.files["orders/{highest}.json"] = []
  var archive = Archive.open("orders")
  for count in 1..=2 {
    var attempt: Attempt? = none
    expect archive.save(receipt_for("MUG {count}"), edit attempt).number == highest + count
  }
}

test "a folder that's swapped while a save waits for its turn is refused" {
  sim.set_max_delay(0ms)  // Otherwise the desk may look in the middle of the swap.
  Fs.files["orders/000001.json"] = []
  var archive = Archive.open("orders"), attempt: Attempt? = none
  Disk.draft_in_turn.answer_next(:failed(:busy))
  _ = tasks.all(
    () => {
      expect archive.save(receipt_for("BEANS"), edit attempt) fails FolderProblem.lost(1)
    },
    () => {
      while Disk.draft_in_turn never called { _ = tasks.sleep(10us) }
      io.rename("orders", "away", durable: false)
      io.make_folders("orders", durable: false)
    },
  )

  expect attempt is none and io.list_names("orders").is_empty()
}

type Step = save | fail_before_writing | fail_after_writing | move_out_older
type SaverTurn { at_second_saver: Bool, step: Step }

// Saves one order after another. The current one is in doubt once a save of it has failed after
// writing.
type Saver { archive: Archive, order: Receipt, attempt: Attempt? = none, is_in_doubt: Bool = false }

fn order_with_id(id: Str) -> Receipt { Receipt.of(samples.quote_of("MUG"), samples.heading(id)) }

fn Saver.new(id: Str) -> Saver {
  Saver { archive: Archive.open("orders"), order: order_with_id(id) }
}

fn Saver.try_to_save(edit self) -> Size? {
  @archive.save(@order, edit @attempt).number catch _ { none }
}

fn Saver.save(edit self, step: Step) {
  if step is :fail_before_writing { Disk.open_to_change.answer_next(:failed(:denied)) }
  var number: Size? = none
  if step is :fail_after_writing {
    with_failing_write(reaches_file: true, () => { number = @try_to_save() })
  } else {
    number = @try_to_save()
  }

  if number is some(saved) {
    expect load(saved) == @order
    self = Saver { archive: @archive, order: order_with_id("{@order.heading.id}+") }
  } else {
    expect step is not :save or @is_in_doubt
    if step is :fail_after_writing { @is_in_doubt = true }
  }
}

test "with failed saves and older orders moved out, each order has one number of its own" (
  turns: [SaverTurn; 12],
) {
  var savers = [Saver.new("a"), Saver.new("b")]
  io.make_folders("older")
  for turn in turns {
    if turn.step is :move_out_older {
      names = io.list_names("orders")
      for name in names.first_items(max(names.size - 1, 0)) {
        io.rename_new("orders/{name}", "older/{name}")
      }
    } else {
      savers[if turn.at_second_saver { 1 } else { 0 }].save(turn.step)
    }
  }

  // This fails if a number is in both folders.
  for name in io.list_names("older") { io.rename_new("older/{name}", "orders/{name}") }
  for edit saver in savers {
    saver.save(:save)
    expect saver.attempt is none
  }

  // An id gains a character with each order that its saver saves.
  expect Set.of(saved_ids()).size == saved_ids().size
  expect saved_ids().size == savers.sum(saver => saver.order.heading.id.size - 1)
}
