// Saves, returns and voids in an order's file, from several desks at once and while the disk fails.
import sim
import system { FakeDisk }
import tasks
import ./archives { file_anns_order, load, next_mug, saved_ids }
import ./folders { with_failing_write }
import ./ledgers { Overtaken }
import ./samples { anns_order, as_order_one, priced, receipt_for }

with Fs, Disk, FileInfo, FileControl = FakeDisk.new()

// `number` is none if the desk never said that the order was saved.
data Clerk { order: Receipt, attempt: Attempt? = none, number: Size? = none }

// Tries as a clerk would, until the desk says that the order is saved. Waiting for a turn is costly
// to simulate, so this does most of its waiting between tries.
fn save_with_retries(take archive: Archive, order: Receipt) -> Clerk {
  var clerk = Clerk { order }
  for _ in 0..10 {
    clerk.number = archive.save(order, edit clerk.attempt, wait: 20ms).number catch _ {
      _ = tasks.sleep(5s)
      continue
    }

    break
  }

  clerk
}

const three_orders: List<Receipt> = [receipt_for("MUG"), receipt_for("BEANS"), receipt_for("SCALE")]

// Returns whether the order's last try began to write a file that's gone, below one that's there.
fn Clerk.is_stranded(self) -> Bool {
  some(Attempt { number, has_begun_writing: true }) = @attempt else return false
  name = "{number.zero_pad(6)}.json"
  names = io.list_names("orders")
  not names.has(name) and names.any(other => other > name)
}

fn expect_three_desks_to_save(faults: [sim.FaultKind]) {
  archive = Archive.open("orders")
  var clerks = simulate(
    only: faults,
    () => tasks.map(three_orders, order => save_with_retries(archive, order)),
  )
  Disk.restart(Sim.below(9))

  ids = saved_ids()
  expect Set.of(ids).size == ids.size

  // Now that the disk works, one more try is enough for those who gave up.
  for edit clerk in clerks {
    if clerk.number is none {
      var reopened = Archive.open("orders")
      if clerk.is_stranded() {
        expect reopened.save(clerk.order, edit clerk.attempt) fails FolderProblem.lost(_)
        clerk.attempt = none  // The power cut took its file, so the clerk starts over.
      }

      clerk.number = reopened.save(clerk.order, edit clerk.attempt).number
    }
  }

  expect saved_ids().sorted() == ["BEANS", "MUG", "SCALE"]
  for clerk in clerks {
    expect clerk.number is some(number) and load(number) == clerk.order
  }
}

test "whatever fails while three desks save at once, no order is lost or saved twice" {
  expect_three_desks_to_save(sim.FaultKind.all)
}

// One simulation only has time for some of its faults, so these divide them up, and try them all.
test "three desks outlast each error" { expect_three_desks_to_save([:error]) }

test "three desks outlast each lost request" { expect_three_desks_to_save([:lost_request]) }
test "three desks outlast each lost reply" { expect_three_desks_to_save([:lost_reply]) }
test "three desks outlast each late call" { expect_three_desks_to_save([:late_request, :slow]) }
test "three desks outlast each outage" { expect_three_desks_to_save([:outage]) }

// A long search reported this run for how often it waited. The errors play no part in that. The
// first desk's read hangs for 30 s while it has the turn, and the other two poll until it lets go.
test "a desk that's stuck holds up each try at the others for five seconds, and no more" {
  stuck = "late_request(Fs.read, 1, 2ms)"
  errors = ", error(Disk.open_to_change, 2, failed(other)), errors(Disk.open, 25, failed(full))"
  faults = stuck + each("", errors)
  archive = Archive.open("orders")
  times =
    simulate(replay: faults, () => tasks.map(three_orders, order => time_each_try(archive, order)))

  expect times[0].size == 2 and times[0][0] < 31s
  expect times[1..].all(tries => tries.size <= 7 and tries.all(time => time < 5.1s))
  expect times[1..].all(tries => tries.any(time => time >= 5s))
  expect saved_ids().sorted() == ["BEANS", "MUG", "SCALE"]
}

fn time_each_try(take archive: Archive, order: Receipt) -> List<Duration> {
  var attempt: Attempt? = none, times = List<Duration>()
  for _ in 0..10 {
    started = Clock.monotonic()
    number: Size? = archive.save(order, edit attempt).number catch _ { none }
    times.push(Clock.monotonic() - started)
    if number is not none { break }
  }

  times
}

fn return_a_mug(id: Str, seen: Filed) -> Recorded {
  Archive.open("orders").record_return(seen, next_mug(id, seen))
}

test "a return is recorded once, and only on the order that it was priced from" {
  at_first = file_anns_order()
  first = return_a_mug("a", at_first)
  expect first.return_number == 1 and load(1) == first.order.ledger.receipt
  expect return_a_mug("b", at_first) fails Overtaken { .. }
  expect load(1) == first.order.ledger.receipt

  second = return_a_mug("b", first.order)
  expect second.return_number == 2 and second.order.ledger.refunded() == 18.05
  expect return_a_mug("a", at_first) == Recorded { return_number: 1, order: second.order }
  expect load(1) == second.order.ledger.receipt and load(1).as_sold() == anns_order()
}

test "a return is refused by a file that has lost one, even if it has gained another" {
  at_first = file_anns_order()
  older_copy = io.read("orders/000001.json")
  seen = return_a_mug("a", at_first).order
  io.save("orders/000001.json", older_copy)
  for at in 0..each(0, 1, 2) { _ = return_a_mug("other {at}", as_order_one(load(1))) }

  before = load(1)
  expect return_a_mug("b", seen) fails FileProblem.changed(:lost_return)
  expect load(1) == before
}

test "a return is refused by another order or a changed one, but not by one that was saved again" {
  seen = file_anns_order()
  heading = anns_order().heading
  (lines, changed) = each(
    (heading.id, Heading { ..heading, id: "another" }),
    (heading.id, Heading { ..heading, customer: "Bob" }),
    ("PRESS, MUG 7, BEANS 4", heading),
  )
  io.save("orders/000001.json", json.encode(Receipt.of(priced(lines), changed)))
  expect return_a_mug("a", seen) fails FileProblem.changed(:other_order)
  expect load(1) == Receipt.of(priced(lines), changed)

  io.save("orders/000001.json", json.encode(anns_order()).replace("1970", "1971"))
  expect return_a_mug("a", seen).return_number == 1
}

test "a return is refused if its file is damaged or missing, or its folder is" {
  seen = file_anns_order()
  archive = Archive.open("orders")
  io.save("orders/000001.json", "damaged")
  expect archive.record_return(seen, next_mug("a", seen)) fails FileProblem.damaged(_)
  expect io.read_text("orders/000001.json") == "damaged"

  io.remove("orders/000001.json")
  expect archive.record_return(seen, next_mug("a", seen)) fails FileProblem.missing
  expect io.list_names("orders").is_empty()

  io.remove("orders")
  expect archive.record_return(seen, next_mug("a", seen)) fails FileProblem.missing
  expect not io.exists("orders")
}

test "trying a return again makes it outlast a power cut" {
  seen = file_anns_order()
  archive = Archive.open("orders")
  with_failing_write(reaches_file: each(false, true), () => {
    expect archive.record_return(seen, next_mug("a", seen)) fails io.Error { .. }
  })

  expect archive.record_return(seen, next_mug("a", seen)).return_number == 1
  Disk.restart(each(0..9))
  expect load(1).returns == [next_mug("a", seen)]
}

test "a return that was priced after a failed one is refused if a power cut undoes that" {
  at_first = file_anns_order()
  archive = Archive.open("orders")
  with_failing_write(reaches_file: true, () => {
    expect archive.record_return(at_first, next_mug("a", at_first)) fails io.Error { .. }
  })

  seen = as_order_one(load(1))
  Disk.restart(each(0..9))
  if load(1).returns.is_empty() {
    expect return_a_mug("b", seen) fails FileProblem.changed(:lost_return)
  } else {
    expect return_a_mug("b", seen).order.ledger.refunded() == 18.05
  }
}

// A clerk who is taking back a mug. `number` is none until the desk says that it's recorded.
data Taker { id: Text, seen: Filed, number: Size? = none }

fn Taker.try_to_record(edit self, archive: Archive) {
  recorded = archive.record_return(@seen, next_mug(@id, @seen), wait: 20ms) catch e {
    if e is Overtaken(newer) {
      @seen = @seen.with_ledger(newer.ledger)
    } else {
      _ = tasks.sleep(5s)
    }

    return
  }

  @number = recorded.return_number
}

fn expect_three_desks_to_return(faults: [sim.FaultKind]) {
  seen = file_anns_order()
  archive = Archive.open("orders")
  ids: List<Text> = ["a", "b", "c"]
  var takers = simulate(only: faults, () => tasks.map(ids, id => {
    var taker = Taker { id, seen }
    for _ in 0..10 {
      if taker.number is none { taker.try_to_record(archive) }
    }

    taker
  }))

  Disk.restart(Sim.below(9))

  // Now that the disk works, those who gave up only have to check the amounts once more.
  for edit taker in takers {
    had_read = taker.seen.ledger.receipt.returns
    if taker.number is none and load(1).returns.first_items(had_read.size) != had_read {
      // The power cut took a failed return that this box had read, so the clerk opens it again.
      expect return_a_mug(taker.id, taker.seen) fails FileProblem.changed(:lost_return)
      taker.seen = as_order_one(load(1))
    }

    for _ in 0..2 {
      if taker.number is none { taker.try_to_record(archive) }
    }
  }

  order = load(1)
  expect order.as_sold() == anns_order()
  expect order.returns.map(each => each.refund()) == [9.02, 9.03, 9.03]
  for taker in takers {
    expect taker.number is some(number)
      and order.returns[number - 1] == next_mug(taker.id, taker.seen)
  }
}

test "three desks' returns are each recorded once, as shown, despite each error" {
  expect_three_desks_to_return([:error])
}

test "three returns outlast each lost request" { expect_three_desks_to_return([:lost_request]) }
test "three returns outlast each lost reply" { expect_three_desks_to_return([:lost_reply]) }
test "three returns outlast each late call" { expect_three_desks_to_return([:late_request, :slow]) }
test "three returns outlast each outage" { expect_three_desks_to_return([:outage]) }

fn void(return_number: Size, seen: Filed) -> Voided {
  Archive.open("orders").void_return(seen, return_number, Clock.now())
}

test "a void marks one return, once, despite a later one that the desk hasn't seen" {
  seen = return_a_mug("a", file_anns_order()).order
  recorded = return_a_mug("b", seen).order.ledger.receipt.returns
  first = Archive.open("orders").void_return(seen, 1, Moment.epoch() + 1h)
  expect not first.was_already_void and load(1) == first.order.ledger.receipt
  expect load(1).returns == [samples.voided(recorded[0], 2), recorded[1]]
  expect load(1).as_sold() == anns_order()

  expect void(1, seen) == Voided { ..first, was_already_void: true }
  expect load(1) == first.order.ledger.receipt
}

test "a void is refused if its return is gone, even if one just like it has its number" {
  at_first = file_anns_order()
  older_copy = io.read("orders/000001.json")
  seen = return_a_mug("a", at_first).order
  io.save("orders/000001.json", older_copy)
  if each(false, true) { _ = return_a_mug("b", at_first) }

  before = load(1)
  expect void(1, seen) fails FileProblem.changed(:lost_return)
  expect load(1) == before
}

test "a void needs the other returns that the desk saw" {
  after_one = return_a_mug("a", file_anns_order()).order
  older_copy = io.read("orders/000001.json")
  seen = return_a_mug("b", after_one).order
  io.save("orders/000001.json", older_copy)
  expect void(1, seen) fails FileProblem.changed(:lost_return)
  expect io.read("orders/000001.json") == older_copy
}

test "trying a void again makes it outlast a power cut" {
  seen = return_a_mug("a", file_anns_order()).order
  archive = Archive.open("orders")
  reaches_file = each(false, true)
  with_failing_write(reaches_file, () => {
    expect archive.void_return(seen, 1, Clock.now()) fails io.Error { .. }
  })

  expect archive.void_return(seen, 1, Clock.now()).was_already_void == reaches_file
  Disk.restart(each(0..9))
  expect load(1).returns[0].is_void()
}

// Returns none if the desk never learns that return 1 is void.
fn void_with_retries(archive: Archive, seen: Filed) -> Voided? {
  for _ in 0..10 {
    return archive.void_return(seen, 1, Clock.now(), wait: 20ms) catch io.Error(_) {
      _ = tasks.sleep(5s)
      continue
    }
  }

  none
}

// Two desks void a mug's return, while a third takes back another mug.
fn expect_voids_to_race_a_return(faults: [sim.FaultKind]) {
  seen = return_a_mug("a", file_anns_order()).order
  archive = Archive.open("orders")
  (first, taker, second) = simulate(
    only: faults,
    () => tasks.all(
      () => void_with_retries(archive, seen),
      () => {
        var clerk = Taker { id: "b", seen }
        for _ in 0..10 {
          if clerk.number is none { clerk.try_to_record(archive) }
        }

        clerk
      },
      () => void_with_retries(archive, seen),
    ),
  )
  Disk.restart(Sim.below(9))

  order = load(1)
  expect order.as_sold() == anns_order()
    and order.returns[0].as_recorded() == seen.ledger.receipt.returns[0]
  answers = [first, second].filter_map(answer => answer)
  expect answers.count(answer => not answer.was_already_void) <= 1
  for answer in answers {
    expect order.returns[0].is_void() and order.returns[0] == answer.order.ledger.receipt.returns[0]
  }

  if taker.number is not none or order.returns.size > 1 {
    expect order.returns[1..] == [next_mug("b", taker.seen)]
  }

  // Now that the disk works, one more try is enough.
  expect void(1, seen).was_already_void == order.returns[0].is_void()
  expect load(1).returns[0].is_void() and load(1).returns[1..] == order.returns[1..]
}

test "two voids and a return at once lose nothing, despite each error" {
  expect_voids_to_race_a_return([:error])
}

test "voids outlast each lost request" { expect_voids_to_race_a_return([:lost_request]) }
test "voids outlast each lost reply" { expect_voids_to_race_a_return([:lost_reply]) }
test "voids outlast each late call" { expect_voids_to_race_a_return([:late_request, :slow]) }
test "voids outlast each outage" { expect_voids_to_race_a_return([:outage]) }
