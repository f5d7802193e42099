import sim
import system { FakeDisk }
import tasks
import ./samples { receipt_for }

with Fs, Disk, FileInfo, FileControl = FakeDisk.new()

fn save_once(receipt: Receipt) -> Size {
  var attempt: Size? = none
  save("orders", receipt, edit attempt)
}

// Tries as a clerk would, until the desk says that the order is saved.
fn save_with_retries(receipt: Receipt) -> Size? {
  var attempt: Size? = none
  for _ in 0..10 {
    return save("orders", receipt, edit attempt) catch _ { continue }
  }

  none
}

fn saved_ids() -> List<Text> {
  orders = Fs.files.filter((name, _) => name.ends_with(".json") and not name.contains("/."))
  orders.values().map(contents => id_in(contents) else panic("a file is torn"))
}

test "orders are numbered from 1, and read back" {
  (mugs, beans) = (receipt_for("MUG 7"), receipt_for("BEANS 5, WELCOME"))
  expect save_once(mugs) == 1 and save_once(beans) == 2
  expect load("orders", 1) == mugs and load("orders", 2) == beans
  expect load("orders", 3) fails io.Error { reason: :missing, .. }
}

test "numbers go on from the highest, and other files are left alone" {
  Fs.files["orders/000041.json"] = copy "damaged".bytes
  Fs.files["orders/99999999999999999999.json"] = []
  Fs.files["orders/notes.txt"] = []
  expect save_once(receipt_for("MUG")) == 42

  var attempt: Size? = 41
  expect save("orders", receipt_for("BEANS"), edit attempt) == 43
  expect Fs.files["orders/000041.json"] == "damaged"
}

test "a second attempt replaces the first one's file" {
  var attempt: Size? = none
  expect save("orders", receipt_for("MUG"), edit attempt) == 1
  expect save_once(receipt_for("BEANS")) == 2
  expect save("orders", receipt_for("MUG"), edit attempt) == 1
}

test "whatever fails while three desks save at once, no order is lost or saved twice" {
  orders = ["MUG", "BEANS", "SCALE"].map(lines => receipt_for(lines))
  numbers = simulate(() => tasks.map(orders, receipt => save_with_retries(receipt)))
  Disk.restart(Sim.below(9))

  ids = saved_ids()
  expect Set.of(ids).size == ids.size
  for at, number in numbers {
    if number is some(saved) { expect load("orders", saved) == orders[at] }
  }
}
