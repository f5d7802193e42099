# Notes

## Rules that must always hold
1. No unit counts toward two bundles.
2. Offers marked as exclusive never apply together, and neither do two coupons.
3. The order of typing never changes the total.
4. The discounts on the items add up to the order's discount, to the cent.
5. The customer gets the lowest total that the offers permit.
6. No item costs less than nothing, and no refund is negative.
7. A saved order is never lost, overwritten by another or saved twice, also with several desks, and if
   its file is damaged after a failed save. The one limit is damage that changes only the file's id. The
   files have no checksum, so it then looks like another desk's order, and the next try takes a new number.
8. An open desk never gives a new order a number that it has already seen used.
9. A refused save, return or void changes nothing on disk, and loses nothing that was typed into an
   order or a return.
10. No unit is refunded twice. However an item's returns are split, among calls or desks, and whichever
    are voided, the rest never refund more than was paid for it, and refund exactly that once all its
    units are back.
11. A return is recorded once, for the amount that the clerk was shown, and is never lost.
12. Neither a return nor a void changes what was sold or paid, or another return's number, units or amount.
13. Only the return that the clerk was shown is voided, and it stays on the order, marked as void.
14. Typing over a saved order or the comparison gives the same order as typing on the form, and never
    starts a return or a void.

## Offers
- Any offer may be marked exclusive. It then shuts out only the other exclusive ones.
- A bundle applies as many times as pays best, and a product gets one quantity break at most. A unit in a
  bundle counts toward reaching that break, but doesn't get its price.
- A coupon comes off what's left after the other offers, and never takes off more than that. Its minimum
  spend is measured at list prices, and a percentage is rounded to the nearest cent, half up. One that
  isn't used stays on the order, and applies if the order changes in its favor.
- For each choice of an exclusive offer and a coupon, the other offers are settled first, for the lowest
  price before the coupon. That's so even if the coupon would cover the difference.
- If two combinations have the same total, but not the same exclusive offer and coupon, the one with
  fewer offers wins. In other ties, the winner makes more use of the first offer in the shop's file that
  the two differ in. An offer that saves nothing isn't applied.
- A bundle's saving is shared by its units' list prices, a quantity break's stays on its product, and
  a coupon's is shared by what's left to pay on each line. Odd cents go to the shares that rounding
  cut the most, and then to the products that come first in the shop's file.
- A loser's "would cost more" is for the cheapest combination that uses it at least once.
- The form suggests the first of these that wins: what the offer's terms lack, the units that other
  bundles took, each higher tier, and enough that the winning bundles run out of their other goods. That
  isn't always the fewest units, and it misses additions that would only tip the balance, or beat a bundle
  made only of the offer's own products. A suggestion is priced as a real order, says so if the offer
  would qualify and still lose, and may name a coupon's code that the customer hasn't given.
- The shop's file is read once, at the start. It's refused if it has an unknown field, a repeated code
  or offer name, an unknown product, or an offer that can't save anything.
- There's no tax, shipping or count of stock. Amounts are in dollars, and times are in UTC.

## Typing
- A code that's typed again adds to its line. On the form or in a return, a line that's refused changes
  nothing, and stays in the field to be corrected.
- An order can't be saved, or a return recorded, with no goods or while a line is half typed.
- Leaving a return or quitting asks before it drops the return's lines, and quitting then asks about the
  order on the form. No draft is kept on disk, so both are lost if the terminal closes or the desk is killed.
- Any character or paste closes a saved order or the comparison, even a space, + or -. Backspace, Del, Tab
  and the form's shortcuts do nothing there. The mouse works on what shows of the form.
- If a line is too wide for the screen, its name is cut first and then its code, to keep its amounts.

## Saving
- An order gets the number after the highest in the folder. A file counts as an order, whatever it holds,
  just if its name is six digits, or 7 to 16 with no leading zero, and then `.json`.
- A desk makes a missing folder only when it starts, and doesn't start if it can't list the folder. With a
  missing or empty one, it begins at order 1.
- A desk remembers the highest number that it has seen at the start, a save or a look-up, and a search by
  name sees every order. Saving is refused while the folder is missing or has no order that high. The desk
  can't notice the loss of an order that it never saw, such as another desk's latest or a failed save's.
- An order can't be changed once the desk that saves it says so.
- A failed save may still have left a file. Until its order leaves the form, that desk says so before it
  saves or discards it, marks the file in a search and won't open it. Discarding leaves the file. A mere
  refusal brings no such warning, but a folder that goes away in the middle of a save may.
- Trying a failed save again replaces its file, however the lines have changed, with two exceptions:
  - A file that has a return, even a void one, is kept as it is. The save succeeds if the name, items and
    amounts are the same, and is refused if not.
  - If the failed save had begun to write, it's refused while its number's file is damaged, or is missing
    below later orders, since the desk can't tell whose that is. No other order is held up. If the file
    can't be restored, the clerk discards the order and types it again.
- A save, a return or a void waits five seconds for another desk that's writing the same file, and then
  fails. A disk that hangs can hold it up for longer.

## Finding an order
- Text that isn't a whole number finds the orders whose customer's name contains it, highest number first.
  The box says how many files it couldn't read, and changing the text drops the list.
- A search ignores case and white space at the ends. It counts any run of white space as one space, and ‘
  and ’ as ', but accents and other punctuation count. Tab matches a product's name in the same way. Names
  are saved and shown as they were typed.
- An order is damaged if its totals, shares or refunds don't add up, a share or a refund is negative, a
  code is listed twice, a void's place is impossible, or a return didn't take the units and prices that
  were left.

## Returns and voids
- A return goes by the saved order's codes and prices, whatever the shop sells now, and what's kept is
  never repriced. Returns are numbered from 1, and may be for $0.00.
- All units of a product share its cost evenly, in a bundle or not, and a return takes the cheapest that
  are left. A void frees the prices that its return took, and that return no longer counts as refunded. If
  an item's prices were edited by hand, they're taken in order, and after a void what's left of its cost
  may be spread evenly.
- A void is kept with how many returns the order had by then, so the desks' clocks don't matter.
- Ctrl-R, Ctrl-X, choosing a return to void and going back each read the order again. If it's another
  order, or has lost a return or a void, the desk shows it, says so and goes no further. It's the same
  order if only its time has changed.
- A return or a void is refused if the file is missing or damaged, or has changed in those ways. A power
  cut that undoes a failed return or void counts as such a loss, and the clerk then starts over.
- If another return or a void came first, Ctrl-S records nothing and prices the lines afresh. A line with
  too many units is marked, is left out of the total, and has to be corrected. The count in "Only 5 MUG
  can still be returned." is what recorded returns have left, whatever is in the box.
- If recording fails, the box says that the return may be on file, warns again on leaving, and locks its
  lines, so one that's typed is cleared. If that try reached the file, its number and amount stand, and if
  it has been voided since, the desk says not to refund it. If it didn't, and another return or a void
  did, the lines are unlocked and priced afresh.
- In a void, a refused number is cleared from the field, and Enter doesn't answer the question that
  follows. A new return, or a new void of another, doesn't stop Y.
- If Y fails or is refused, the question stays. Otherwise a return that's void by then gives "already
  void" and shows the order. That's so even if this desk's failed try voided it, and Y then makes that
  outlast a power cut.
