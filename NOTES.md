# Notes

## Rules that must always hold
1. No unit counts toward two bundles.
2. Offers marked as exclusive never apply together, and neither do two coupons.
3. The order of typing never changes the total.
4. The discounts on the items add up to the order's discount, to the cent.
5. The customer gets the lowest total that the offers permit.
6. No item costs less than nothing, and returning everything refunds exactly what was paid.
7. A saved order is never lost, overwritten by another or saved twice, also with several desks, and if
   its file is damaged after a failed save. The one limit is damage that changes only the file's id. The
   files have no checksum, so it then looks like another desk's order, and the next try takes a new number.
8. An open desk never gives a new order a number that it has already seen used.
9. A refused save, return or void changes nothing on disk, and loses nothing that was typed into an
   order or a return.
10. No unit is refunded twice. However an item's returns are split, among calls or desks, and whichever
    are voided, the rest never refund more than was paid for it, and refund exactly that once all its
    units are back. No refund is negative.
11. A return is recorded once, for the amount that the clerk was shown, and is never lost.
12. A return never changes what was sold or paid.
13. Only the return that the clerk was shown is voided, and it stays on the order, marked as void.
14. A void never changes another return's number, units or amount, or what was sold or paid.
15. Typing over a saved order or the comparison gives the same order as typing on the form, and never
    starts a return or a void.

## Other rules
- Any offer may be marked exclusive. It then shuts out only the other exclusive ones.
- A unit in a bundle counts toward reaching a quantity break, but doesn't get the break's price.
- A coupon comes off what's left after the other offers, and never takes off more than that. Its
  minimum spend is measured at list prices. A percentage is rounded to the nearest cent, half up.
- A coupon that isn't used stays on the order, and applies if the order changes in its favor.
- A bundle applies as many times as pays best. A product gets one quantity break at most.
- If two combinations have the same total, but not the same exclusive offer and coupon, the one with
  fewer offers wins. Other ties go by the order of the shop's file, whatever the kinds of offer: the
  winner makes more use of the first offer that the two differ in. An offer that saves nothing isn't
  applied.
- For each choice of an exclusive offer and a coupon, the other offers are settled first, for the
  lowest price before the coupon. That's so even if the coupon would cover the difference.
- A bundle's saving is shared by its units' list prices, a quantity break's stays on its product, and
  a coupon's is shared by what's left to pay on each line. Odd cents go to the shares that rounding
  cut the most, and then to the products that come first in the shop's file.
- All units of a product share its cost evenly, in a bundle or not. The dearer cent is refunded last.
- A suggestion is priced as a real order. It says so if the offer would qualify and still lose. It may
  name a coupon's code that the customer hasn't given.
- The form suggests the first of these that wins: what the offer's terms lack, the units that other
  bundles took, each higher tier, and enough that the winning bundles run out of their other goods.
  That isn't always the fewest units that would do. It tries no others, so it misses one that would
  only tip the balance, such as the mug that makes the Welcome coupon beat the Barista set, or a mix
  of quantities that beats a bundle made only of the offer's own products.
- The form waits for the exact lowest total, however tangled the offers. README.md has the sizes.
- A loser's "would cost more" is for the cheapest combination that uses it at least once.
- A code that's typed again adds to its line. A line that's refused changes nothing.
- The shop's file is read once, at the start. It's refused if it has an unknown field, a repeated code
  or offer name, an unknown product, or an offer that can't save anything.
- An order can't be saved with no goods, or while a line is half typed. It gets the number after the
  highest in the folder, and its time is in UTC. It can't be changed once the desk says it's saved.
- A desk makes a missing folder only when it starts, and doesn't start if it can't list the folder.
- It remembers the highest order number that it has seen there, at the start or at any save or
  look-up, its own included. A search by name sees every order, whether it lists it or not. A save, or
  another try at one, is refused if the folder is missing or has no order that high or higher. The save
  box says which, and saving works again once the folder is back.
- Older orders may be moved out. But if a failed save had begun to write, and later orders
  are on file while its number's file isn't, trying again is refused until that file is back. The desk
  can't tell whose it was, and a guess could break rule 7 or 8. If the file is gone for good, the clerk
  has to discard the order and type it again.
- A refusal doesn't make the desk say that the order may be on file, but an earlier failure still does.
  A folder that goes away in the middle of a save may count as a failure.
- If a save fails, the order stays on the form. Its file may exist anyway, and saving again replaces it,
  however the lines have changed. Discarding the order leaves the file. The desk says so before either,
  and doesn't show that file as saved while its order is on the form. A search lists it with a mark.
- Once that file has a return, even a void one, it's never replaced. Saving again succeeds if the name,
  items and amounts are the same, and the file keeps its time and its returns. Otherwise it's refused.
- If a failed save had begun to write, and its number's file is damaged, trying again is refused until
  that's mended, whoever wrote it and whether or not it had a return. No other order is held up.
- A save, a return or a void waits five seconds for another desk that's writing the same file, and then
  fails. A disk that hangs can hold it up for longer.
- No draft is kept on disk, so an unsaved order or return is lost if the terminal closes or the program
  is killed.
- Over a saved order or the comparison, any character or paste counts as typing, even a space, + or -.
  Backspace, Del, Tab and the form's shortcuts do nothing there. The mouse works on what shows of the form.
- If a line is too wide for the screen, its name is cut first and then its code, to keep its amounts.
- There's no tax, shipping or count of stock, and amounts are in dollars.

## Finding an order
- Text that isn't a whole number finds the orders whose customer's name contains it, ignoring case and
  any spaces at its ends. Enter searches, and changing the text drops the list.
- Any white space counts as a space in a search, not only the ordinary and no-break ones.
- The highest number is listed first. The box says how many orders' files it couldn't read, if any.

## Returns
- A return goes by the saved order's codes and refund prices, whatever the shop sells now. Units take
  the prices that are left, in order. What's kept is never repriced.
- Returns are kept in the order's file, and numbered from 1. An order is damaged if its returns
  contradict its quantities or refund prices, or if it lists a code twice.
- Ctrl-R reads the order again. If it's no longer the one on the screen, the desk shows it and says so,
  and opens no box.
- A refused line stays in the field to be corrected, as on the form. The count in "Only 5 MUG can still
  be returned." is what recorded returns have left, whatever is in the box. A line that's typed into a
  locked box is cleared, so that it doesn't hold up the next try.
- A return can't be recorded with no lines, or while one is half typed. It may be for $0.00.
- If a return was recorded or voided since the box read the order, Ctrl-S records nothing and prices the
  lines afresh. A line with too many units is marked, is left out of the total, and has to be corrected.
- A return is refused if the file is missing or damaged, holds another order, or has lost a return or a
  void that the box read. It's the same order if only its time has changed, as when a failed save is
  tried again. A power cut can undo a failed return or void that the box had read. The clerk then
  starts over.
- If recording fails, the box says that the return may be on file, warns again on leaving, and locks its
  lines. Trying again records it once. If the first try reached the file, its number and amount stand.
  If it has been voided since, it stays void, and the desk says not to refund it. If it missed the file
  and another return or a void didn't, the lines are unlocked and priced afresh.
- Leaving or quitting asks before it drops a return's lines. The order on the form is untouched, and
  quitting asks about that separately.

## Voids
- A void frees the prices that its return took, and later returns take the cheapest first. If mugs came
  back at $9.02 and then $9.03, and the first is voided, the next is refunded $9.02. An item whose prices
  were edited by hand may instead have what's left of its cost spread evenly over the units left.
- A void is kept with its return, along with how many returns the order had by then, so the desks' clocks
  don't matter. An order is damaged if that count is impossible, or contradicts a later return.
- Ctrl-X, Enter and going back each read the order again. If it's no longer the one that was shown, or
  has lost a return or a void, the desk shows it and says so, as it does for Ctrl-R.
- A refused number is cleared from the field. Enter doesn't answer the question that follows.
- Y is refused if the file holds another order, or has lost any return or void that the desk had read
  when it asked. That comes ahead of "already void". A new return, or a new void of another, doesn't
  stop it.
- If Y fails or is refused, the question stays, to be tried again. But "already void" shows the order.
  That's also the answer if this desk's failed try did reach the file, and Y then makes that void
  outlast a power cut.
