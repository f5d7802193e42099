// These tests run the real main on a simulated machine.
import json
import extra/tui
import server/scenarios { HostProcess, becomes_true, run_command, start_command, write_file }
import ./keyboard { ctrl_c, ctrl_o, ctrl_q, ctrl_r, ctrl_s, ctrl_t, ctrl_x }
import ./ledgers { Ledger }
import ./receipts { Receipt }
import ./samples

const arguments = "shop.json orders"

fn with_shop(scene: fn()) {
  scenarios.run(main, autostart: false, () => {
    write_file("shop.json", samples.shop_file)
    scene()
  })
}

fn screen(desk: HostProcess) -> Text {
  var pane = tui.Pane.new(80, 24, 0)
  _ = pane.push(desk.terminal_output().bytes)
  pane.frame(0).text()
}

fn wait_to_see(desk: HostProcess, text: Str) {
  expect becomes_true(10s, () => screen(desk).contains(text))
}

fn open_desk() -> HostProcess {
  desk = start_command(arguments, has_terminal: true)
  wait_to_see(desk, "Harbor Coffee Supply")
  desk
}

test "Ctrl-Q quits" with scenarios {
  with_shop(() => {
    desk = open_desk()
    desk.type_text(ctrl_q)
    expect desk.wait_for_exit(1s) == 0
  })
}

test "it says so if there's no terminal" with scenarios {
  with_shop(() => {
    ended = run_command(arguments)
    expect ended.exit_code == 1 and ended.stderr.contains("can't use the terminal")
  })
}

test "a shop file that's missing or wrong is reported" with scenarios {
  with_shop(() => {
    write_file("shop.json", `{"name": " ", "products": []}`)
    wrong = run_command(arguments)
    expect wrong.exit_code == 2 and wrong.stderr.contains("can't be blank")

    scenarios.remove_file("shop.json")
    missing = run_command(arguments)
    expect missing.exit_code == 2 and missing.stderr.contains("no such file")
  })
}

test "a folder that can't hold orders is reported at the start" with scenarios {
  with_shop(() => {
    write_file("orders", "a file")
    expect run_command(arguments).exit_code == 2
  })
}

test "a folder that doesn't exist is made at the start, and begins at order 1" with scenarios {
  with_shop(() => {
    desk = open_desk()
    expect scenarios.main_host().edit_disk(disk => disk.is_folder("orders"))
    desk.type_text("scale\r{ctrl_s}Cy\r")
    wait_to_see(desk, "Order 1 is saved")
    expect saved_customers() == ["Cy"]
  })
}

test "a desk remembers the orders that were there when it started" with scenarios {
  with_shop(() => {
    write_file("orders/000001.json", json.encode(samples.receipt_for("MUG 2")))
    write_file("orders/000002.json", json.encode(samples.receipt_for("KETTLE")))
    desk = open_desk()
    for number in [1, 2] { scenarios.remove_file("orders/00000{number}.json") }

    desk.type_text("scale\r{ctrl_s}Cy\r")
    wait_to_see(desk, "The orders folder has lost order 2.")
    expect saved_customers().is_empty()
  })
}

test "two desks save at once, and both orders outlast a power cut" with scenarios {
  with_shop(() => {
    desks = [open_desk(), open_desk()]
    desks[0].type_text("mug\r{ctrl_s}Ann\r")
    desks[1].type_text("beans\r{ctrl_s}Bob\r")
    for desk in desks { wait_to_see(desk, "is saved") }

    scenarios.power_loss()
    saved = [1, 2].map(number => scenarios.read_file("orders/00000{number}.json") else "")
    for name in ["Ann", "Bob"] { expect saved.count(text => text.contains(name)) == 1 }
  })
}

// Returns the customers on the saved orders, by their numbers. Each file has to be whole.
fn saved_customers() -> List<Text> {
  files = [1, 2, 3, 4].filter_map(number => scenarios.read_file("orders/00000{number}.json"))
  files.map(file => json.try_decode<Receipt>(file)?.heading.customer else panic("a file is torn"))
}

test "a crash during a save loses no saved order, and doesn't block the next" with scenarios {
  with_shop(() => {
    write_file("orders/000001.json", json.encode(samples.receipt_for("MUG")))
    desk = open_desk()
    desk.type_text("beans\r{ctrl_s}Bob")
    wait_to_see(desk, "Bob")

    is_saved = simulate(only: [:crash, :power_loss], () => {
      desk.type_text("\r")
      becomes_true(200ms, () => desk.terminal_output().contains("Refund"))
    })

    scenarios.power_loss()
    before = saved_customers()
    expect before == ["Ann", "Bob"] or (before == ["Ann"] and not is_saved)

    next = open_desk()
    next.type_text("scale\r{ctrl_s}Cy\r")
    wait_to_see(next, "Order {before.size + 1} is saved")
    expect saved_customers() == before + ["Cy"]
  })
}

// Returns a desk that's ready to record the return of these lines from order 1.
fn open_return(lines: Str, total: Str) -> HostProcess {
  desk = open_desk()
  desk.type_text("{ctrl_o}1\r{ctrl_r}{lines}")
  wait_to_see(desk, "Total refund {total}")
  desk
}

fn refunds_on_file() -> List<Text> {
  file = scenarios.read_file("orders/000001.json") else panic("the order is lost")
  ledger = Ledger.parse(file) catch e { panic("{e.reason}") }
  expect ledger.receipt.as_sold() == samples.anns_order()
  ledger.receipt.returns.map(each => "{each.refund()}")
}

test "two desks return the same press at once, and it's refunded once" with scenarios {
  with_shop(() => {
    write_file("orders/000001.json", json.encode(samples.anns_order()))
    desks = [open_return("press\r", "$27.51"), open_return("press\r", "$27.51")]
    for desk in desks { desk.type_text(ctrl_s) }
    for text in ["Return 1 is recorded.", "Another return was recorded."] {
      expect becomes_true(10s, () => desks.count(desk => screen(desk).contains(text)) == 1)
    }

    scenarios.power_loss()
    expect refunds_on_file() == ["27.51"]
  })
}

test "a crash during a return loses nothing that was recorded, and doesn't block the next"
    with scenarios {
  with_shop(() => {
    write_file("orders/000001.json", json.encode(samples.anns_order()))
    desk = open_return("mug\r", "$9.02")
    is_recorded = simulate(only: [:crash, :power_loss], () => {
      desk.type_text(ctrl_s)
      becomes_true(200ms, () => desk.terminal_output().contains("is recorded"))
    })

    scenarios.power_loss()
    before = refunds_on_file()
    expect before == ["9.02"] or (before.is_empty() and not is_recorded)

    next = open_return("press\r", "$27.51")
    next.type_text(ctrl_s)
    wait_to_see(next, "Return {before.size + 1} is recorded.")
    expect refunds_on_file() == before + ["27.51"]
  })
}

test "a crash during a void leaves the return on file, and void if the desk said so"
    with scenarios {
  with_shop(() => {
    var order = samples.anns_order()
    order.add_return(samples.return_of("a", [("MUG", 1, 9.02)]))
    write_file("orders/000001.json", json.encode(order))
    desk = open_desk()
    desk.type_text("{ctrl_o}1\r{ctrl_x}1\r")
    wait_to_see(desk, "Void return 1?")
    is_said_to_be_void = simulate(only: [:crash, :power_loss], () => {
      desk.type_text("y")
      becomes_true(200ms, () => desk.terminal_output().contains("VOID"))
    })

    scenarios.power_loss()
    is_void = scenarios.read_file("orders/000001.json")?.contains("voided_at") == true
    expect refunds_on_file() == ["9.02"] and (is_void or not is_said_to_be_void)

    next = open_desk()
    next.type_text("{ctrl_o}1\r{ctrl_x}1\ry")
    wait_to_see(next, if is_void { "Return 1 is already void." } else { "Return 1 is void." })
  })
}

test "Ctrl-C with no order isn't a success" with scenarios {
  with_shop(() => {
    desk = open_desk()
    opening_a_box = each("", "mug\r{ctrl_s}\r", ctrl_t)
    desk.type_text("{opening_a_box}{ctrl_c}")
    expect desk.wait_for_exit(1s) == 130
  })
}

test "README.md's example runs as shown" with scenarios {
  with_shop(() => {
    desk = open_desk()
    for (keys, shown) in [
      ("kettle\rdripper\rfilter\r", "Total $75.00"),
      ("grinder\rscale\r", "Total $189.99"),
      ("", "$16.01 more. Add 1 KETTLE to get it, for $45.01 more."),
      ("{ctrl_s}Ann\r", "Order 1 is saved"),
      ("\r{ctrl_o}ann\r", "choose one"),
      ("\r{ctrl_r}kettle\r{ctrl_s}", "Return 1 is recorded. Refund $49.68."),
    ] {
      desk.type_text(keys)
      wait_to_see(desk, shown)
    }

    desk.type_text("\r{ctrl_q}")
    expect desk.wait_for_exit(1s) == 0 and saved_customers() == ["Ann"]
  })
}
