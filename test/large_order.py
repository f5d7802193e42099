#!/usr/bin/env python3
"""Types a very large order into the built program, $PROGRAM, returns all of it, and checks its file.
One of the returns is voided, and taken again.

The order has 300 lines from a catalog of 5,000, with the largest quantities and prices. Eight
bundles form a ring, in which each competes for units with its two neighbors.
"""
import fcntl
import json
import os
import pty
import select
import struct
import subprocess
import termios
import time
from decimal import Decimal

PRICE, QUANTITY, LINES, RING, BUNDLE_SAVING = 1_000_000, 99_999, 300, 8, 1_000_001

products = [{"code": f"P{n}", "name": f"Part {n}", "price": PRICE} for n in range(5000)]
deals = [
    {"type": "bundle", "items": {f"P{n}": 1, f"P{(n + 1) % RING}": 1}, "price": 2 * PRICE - BUNDLE_SAVING}
    for n in range(RING)
]
deals.append({"type": "coupon", "code": "CENTS", "off": {"amount": 77.77}})
offers = [{"name": f"Offer {n}", "deal": deal} for n, deal in enumerate(deals)]
with open("shop.json", "w") as file:
    json.dump({"name": "Parts", "products": products, "offers": offers}, file)

keyboard, terminal = pty.openpty()
fcntl.ioctl(terminal, termios.TIOCSWINSZ, struct.pack("4H", 24, 80, 0, 0))
program = subprocess.Popen([os.environ["PROGRAM"], "shop.json", "orders"], stdin=terminal, stdout=terminal)
os.close(terminal)


def type_and_wait(keys, expected):
    os.write(keyboard, keys.encode())
    started, output = time.monotonic(), b""
    while expected.encode() not in output:
        assert select.select([keyboard], [], [], 120)[0], f"it didn't show {expected}"
        output += os.read(keyboard, 65536)
    return time.monotonic() - started


def take_return(number, units):
    """Returns the time that the slowest line took."""
    type_and_wait("\x12", "Returning")
    times = []
    for n in range(LINES):
        type_and_wait(f"p{n} {units}", f"p{n} {units}")
        times.append(type_and_wait("\r", "CODE QUANTITY"))
    type_and_wait("\x13", f"Return {number} is recorded")
    return max(times)


try:
    type_and_wait("", "Parts")
    slowest = max(type_and_wait(f"p{n} {QUANTITY}\r", f"Part {n}") for n in reversed(range(LINES)))
    type_and_wait("cents\r\x13Ann\r", "saved")

    # It's found by name, and comes back in two returns.
    type_and_wait("\r\x0fann\r", "Customer")
    type_and_wait("\r", "saved")
    slowest = max(slowest, take_return(1, 1), take_return(2, QUANTITY - 1))
    type_and_wait("\x12", "Everything has been returned")

    # The first had the cheapest units, which the third has to get.
    type_and_wait("\x181\r", "undone")
    type_and_wait("y", "Return 1 is void")
    slowest = max(slowest, take_return(3, 1))
    type_and_wait("\x12", "Everything has been returned")
    os.write(keyboard, b"\r\x11")
    try:
        while os.read(keyboard, 65536):
            pass
    except OSError:
        pass  # On Linux, this is how a read says that the program has closed the terminal.
    assert program.wait() == 0
finally:
    program.kill()

with open("orders/000001.json") as file:
    order = json.load(file, parse_float=Decimal)

# Every unit in the ring can be paired.
discount = RING * QUANTITY // 2 * BUNDLE_SAVING + Decimal("77.77")
total = LINES * QUANTITY * PRICE - discount
assert (order["discount"], order["total"]) == (discount, total), order["discount"]
assert sum(item["discount"] for item in order["items"]) == discount
assert sum(r["units"] * r["each"] for item in order["items"] for r in item["refunds"]) == total
assert ["void" in each for each in order["returns"]] == [True, False, False]
for item in order["items"]:
    lines = [each["lines"][item["code"]] for each in order["returns"]]
    assert [line["units"] for line in lines] == [1, QUANTITY - 1, 1], item["code"]
    assert lines[0]["refund"] == item["refunds"][0]["each"], item["code"]
    assert lines[2] == lines[0], item["code"]
    assert sum(line["refund"] for line in lines[1:]) == item["paid"], item["code"]
print(f"The slowest line took {slowest:.2f} s.")
