# Reviews

## 2027-01-07, after voids were added (540f28c)
**No bug found.** All of this was tried on the built program, through a terminal:
- 250 random returns and voids on one order, from three desks, against a model of each unit's price.
- 400 random shops, with the lines typed in a random order, against a search of every combination.
  Shops of 8, 12 and 18 bundles sold by the case took half a second at most for a whole order.
- Odd return numbers (`0`, `-1`, `+2`, `002`, `1.0`, 23 digits), odd names, and faulty shop files.
- Y after the order's file was cut short, emptied, removed or replaced, and after its folder was
  moved or swapped for a copy. A folder reached through a link, and the link then pointed elsewhere.
- A sync that fails in a save, a return and a void, each tried again. A failed return that another
  desk voids, and a void that has to wait for a stalled desk.
- An order of 300 lines at the largest price and quantity, with 500 returns, where a void took 0.2
  seconds. The void's box on screens down to 40 by 10.

### For the owner to decide
These were seen, and could hurt a user, but they're deliberate or the rules leave them open. The worst
is first. "Ann's order" is `press`, `mug 7`, `beans 4` and `save10` in the sample shop, for $138.50.

1. **Y doesn't warn that the file has lost another return.** On Ann's order, record `press`, copy the
   file, and record `beans 4`. Type V, `1` and Enter, put the copy back, and press Y. The desk says only
   "Return 1 is void", and shows "Refunded $0.00", with the beans' $47.79 refundable again. It had just
   read return 2, and R, V and Enter check for such a loss. NOTES.md allows this. Should Y warn too?
2. **A copy of an order can be refunded again.** Copy Ann's 000001.json to 000002.json. `mug 7` is then
   refunded $63.20 on each, with no warning, though both files have the same id. README.md says not to
   copy files. Should the desk notice?
3. **Another desk calls a failed save "saved", and it can still change.** Ann's save fails after its file
   is written. A second desk looks it up, and shows "Order 1 is saved" for $138.50. The first takes off
   the mugs and saves again, and order 1 is now $86.95. The second desk notices at R, so no refund is
   wrong, but it may have quoted the old total. NOTES.md says that an order "can't be changed once the
   desk says it's saved". Does that mean any desk?
4. **A file that's moved out just as it's being written ends up in both places.** With a desk stalled at
   the last step of a void, the order's file was moved out. The desk made it again in the folder, and the
   moved one lacks the void, so moving that back would undo it. It takes an unlucky instant, but
   README.md says that older orders may be moved "at any time".
5. **Any file that's named with digits counts as an order.** With a summary called 2026.json in the folder
   beside order 1, the next order is 2027. Should only names such as 002026.json count?
6. **An order whose file is a link can't be voided.** Move 000001.json into a subfolder, and leave a link
   to it. The order opens, but Y gives "access is denied", and says that the return may be void and that
   it's safe to try again. With a link that leaves the folder, the order can't be opened.

The owner has already accepted that the form misses some suggestions, such as the mug that makes the
Welcome coupon win, which it still does.

## 2027-01-07, a second look (07fb217)
**One bug found.** All of this was tried on the built program, through a terminal:
- The offers panel in 200 random shops, against a search of every combination: which offers qualify,
  what each of 239 losers would cost, and the suggestions, for orders of up to 40 units a line.
- Six desks saving 900 orders at once, and killed 90 times around a further save. None that was called
  saved was lost or doubled. The kills left three hidden drafts in the folder, which did no harm.
- A failed save whose file is then damaged or moved. A full disk in a save, a return and a void.
- Pasted lines, names with escapes or of 30,000 characters, and searches in several alphabets.
- Odd folder names, signals, a closed terminal, Ctrl-Z and `fg`, and resizing to 1 by 1 in a return.
- Shops of 1,000 quantity breaks, 2,000 coupons or 40 exclusive offers, where a line took a third of a
  second at most. Up to twelve tangled bundles took a second, or 1.6 with exclusive offers beside them.

### Bug: a failed save whose file is cut short is saved twice, and can be refunded twice
**Input.** Start desks A and B with the sample shop and an empty folder, `orders`.
1. On A, type Ann's order, and save it for Ann Lee while the folder's sync fails. To make it fail, run
   `strace -f -p PID -P "$PWD/orders" -e inject=fsync:error=EIO` on A for just that save. A says that
   the order may be on file as order 1, and 000001.json is there.
2. On B, look up order 1 and record `press`. It says "Return 1 is recorded. Refund $27.51."
3. Run `truncate -s -2 orders/000001.json`. R on B now says "Order 1 is damaged".
4. On A, press Enter to save again.

**Right answer.** The save is refused, and writes nothing. NOTES.md says of a failed save's file that
has a return, "if it's damaged, it's refused", and its rules 7 and 10 say that no order is saved twice
and no unit is refunded twice. The desk does refuse if step 3 changes the refund to 27.52 instead.

**What it did.** A says "Order 2 is saved", with no warning. Returning `press` on order 2 gives "Return 1
is recorded. Refund $27.51.", so the one press is refunded twice. Once 000001.json is mended, a search
for `ann` lists both orders, at $138.50 each. Order 2 is also made if the file is cut in half or has a
stray comma, and if step 2 is left out, where NOTES.md says that saving again replaces the file.

### For the owner to decide
These were seen, and are besides the six above. The worst is first.

1. **Typing the next order too soon can record a return.** Save Ann's order, and leave its receipt up.
   Type `filter` and `mug 2`, each with Enter, and press Ctrl-S as if to save them. The `r` of `filter`
   opened the return box, so Ann is refunded $18.05 and there's no new order. The screen says so, and V
   can undo it. Should recording a return ask first?
2. **Moving a failed save's file out hides its return.** In step 3 of the bug, move the file out instead.
   A saves a fresh order 1, and `press` is refunded $27.51 again. README.md says to leave the latest
   order, and that a desk can't notice this loss. Should a desk that had begun to write ask first?
3. **A mix-and-match offer freezes the form on a small order.** "Any 3 of 7 products for $30", at $12
   each, has to be written as 84 bundles. Typing 2 of each product took 112 seconds, with 65 for the
   last line. With 6 products and 56 bundles it took 10. README.md says that the search is for a small
   set of offers, but the only slow ones that it names are sold by the case. Does the shop need these?
4. **A search misses names that look the same.** `o'brien` doesn't find O’Brien with a curly apostrophe,
   `ann lee` misses a name with two spaces, and `mary ann` one with a no-break space. The desk says
   "No order is for o'brien." Pasted names can have any of these. Should they match?
