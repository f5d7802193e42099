# Reviews

## 2027-01-07, after voids were added (540f28c)
**No bug found.** All of this was tried on the built program, through a terminal:
- 250 random returns and voids on one order, from three desks, against a model of each unit's price.
- 400 random shops, with the lines typed in a random order, against a search of every combination.
  Shops of 8, 12 and 18 bundles sold by the case took half a second at most for a whole order.
- Odd return numbers (`0`, `-1`, `+2`, `002`, `1.0`, 23 digits), odd names, and faulty shop files.
- Y after the order's file was cut short, emptied, removed or replaced, and after its folder was
  moved or swapped for a copy. A folder reached through a link, and the link then pointed elsewhere.
- A sync that fails in a save, a return and a void, each tried again. A failed return that another
  desk voids, and a void that has to wait for a stalled desk.
- An order of 300 lines at the largest price and quantity, with 500 returns, where a void took 0.2
  seconds. The void's box on screens down to 40 by 10.

### For the owner to decide
These were seen, and could hurt a user, but they're deliberate or the rules leave them open. The worst
is first. "Ann's order" is `press`, `mug 7`, `beans 4` and `save10` in the sample shop, for $138.50.

1. **Y doesn't warn that the file has lost another return.** On Ann's order, record `press`, copy the
   file, and record `beans 4`. Type V, `1` and Enter, put the copy back, and press Y. The desk says only
   "Return 1 is void", and shows "Refunded $0.00", with the beans' $47.79 refundable again. It had just
   read return 2, and R, V and Enter check for such a loss. NOTES.md allows this. Should Y warn too?
2. **A copy of an order can be refunded again.** Copy Ann's 000001.json to 000002.json. `mug 7` is then
   refunded $63.20 on each, with no warning, though both files have the same id. README.md says not to
   copy files. Should the desk notice?
3. **Another desk calls a failed save "saved", and it can still change.** Ann's save fails after its file
   is written. A second desk looks it up, and shows "Order 1 is saved" for $138.50. The first takes off
   the mugs and saves again, and order 1 is now $86.95. The second desk notices at R, so no refund is
   wrong, but it may have quoted the old total. NOTES.md says that an order "can't be changed once the
   desk says it's saved". Does that mean any desk?
4. **A file that's moved out just as it's being written ends up in both places.** With a desk stalled at
   the last step of a void, the order's file was moved out. The desk made it again in the folder, and the
   moved one lacks the void, so moving that back would undo it. It takes an unlucky instant, but
   README.md says that older orders may be moved "at any time".
5. **Any file that's named with digits counts as an order.** With a summary called 2026.json in the folder
   beside order 1, the next order is 2027. Should only names such as 002026.json count?
6. **An order whose file is a link can't be voided.** Move 000001.json into a subfolder, and leave a link
   to it. The order opens, but Y gives "access is denied", and says that the return may be void and that
   it's safe to try again. With a link that leaves the folder, the order can't be opened.

The owner has already accepted that the form misses some suggestions, such as the mug that makes the
Welcome coupon win, which it still does.
