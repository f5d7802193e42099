# Phone Order Desk

A full-screen order form for a sales clerk. As codes and quantities are typed, it finds the cheapest
permitted mix of bundles, quantity breaks and coupons. It shows which offers won, why the others
lost, and what to add to unlock one. A saved order has each item's share of the discount, and a
refund price for every unit. Returns are recorded against it, so that no unit is refunded twice.

    stet build
    tmp/main shop.json orders

shop.json is a sample shop, and orders are saved in the folder `orders` as 000001.json and so on.
Several desks can share that folder. Type `kettle`, `dripper` and `filter`, each with Enter, and the
total is $75.00. Go on with `grinder` and `scale`, and a second bundle takes the kettle:

    WON  Barista set       Saves $30.00 on 1 bundle.
    LOST Pour-over kit     Its KETTLE went to Barista set. Using it would cost
                           $16.01 more. Add 1 KETTLE to get it, for $45.01 more.

| Key | What it does |
|-|-|
| `mug 3` Enter | Adds three mugs. `mug` adds one, `mug -2` takes two off, and `welcome` enters a coupon |
| Tab, Esc | Fills in a product's code from part of its name or code, or clears the field |
| ↑ ↓ | Chooses a line, and shows which offers its discount comes from |
| + - Del | Changes or removes that line, while the field is empty |
| PgUp PgDn | Scrolls the offers, or a long receipt |
| Ctrl-T | Compares the winning combination with its rivals |
| Ctrl-S | Saves the order, and starts the next |
| Ctrl-O | Looks up a saved order, by its number or part of the customer's name |
| Ctrl-R | Takes a return from the saved order that's shown |
| Ctrl-X | Voids one of that order's returns |
| Ctrl-N, Ctrl-Q | Starts over, or quits. Both ask before they discard an order |

Typing or pasting while a saved order or the comparison is shown closes it, and goes to the form. So the
next order can be typed straight over the last one's receipt.

## Returns
Press Ctrl-O, type the order's number or part of the name, and press Enter. A name lists its orders,
and ↑ ↓ and Enter open one. Ctrl-R then opens the return box. Type lines as on the form, such as
`mug 2`, and the box shows each one's refund and the total. Ctrl-S records the return. Esc clears the
field, or leaves the box if that's empty.

If another desk records a return first, the box prices its lines afresh, for you to check. If recording
fails, press Ctrl-S again, which can't record it twice. If you drop it instead, check the order's
returns before you type it again.

To void a return that was recorded by mistake, press Ctrl-X on its order, type its number and press
Enter. The desk shows its items and amount, and Y voids all of it, for good. It stays listed, marked
VOID, and no longer counts as refunded. Its units can be returned again, and the other returns keep their
amounts. If voiding fails, press Y again. "Already void" then means that it's done.

A search ignores case, and counts any run of spaces, no-break ones included, as one space, and ‘ and ’ as
'. Accents and other punctuation still count, so `o'brien` finds O’Brien and `obrien` doesn't. Names are
saved and shown as they were typed. Tab matches a product's name in the same way.

A search reads every order, which took under 3 seconds for 200,000. No key works meanwhile.

## The orders folder
Older orders may be moved out, but leave the latest, since numbers go on from it. If the
folder goes missing while a desk is open, or loses the latest order that the desk has seen, the desk
refuses to save. The order stays on the form, to be saved once the folder is back. It also waits for
an older order's file, if that may have come from a failed save of the order on the form. If such a
file is damaged, the desk says so, and waits for it to be mended. But damage that changes only the id in
it makes it look like another desk's order, and the one on the form then gets a new number.

Only a name that the desk itself would give counts as an order: six digits, or 7 to 16 with no leading
zero, and then `.json`. Other files, such as 2026.json, are ignored in numbering and in searches. But a
file with such a name counts even if it's damaged or isn't an order, so after a summary called
202601.json, the next order is 202602.

A desk that's started on a missing or empty folder can't tell it from a new shop's, so it begins at
order 1. Nor can a desk notice the loss of an order that it never saw, such as another desk's latest,
or the file of a save that failed.

An order's returns are in its file, and go wherever that does. So move files and don't copy them: a
copy doesn't know of later returns or voids, and a desk only notices that if it's showing one that the
copy lacks. Update all the desks together, too. A release from before returns reports an order that has
one as damaged, and would erase it by trying a failed save of that order again. The release that added
returns reports an order that has a void as damaged, and leaves it alone.

## The shop's file
It lists `products` and `offers`, and shop.json has an example of each kind. An offer has a `name`,
a `deal`, and may have `"is_exclusive": true`.

| A deal's `type` | Its other fields |
|-|-|
| `bundle` | `items`, with the units of each product, and their `price` together |
| `quantity_break` | `product`, and `tiers`, each with a quantity `from` and a unit price `each` |
| `coupon` | `code`, `off` with an `amount` or a whole `percent`, and an optional `min_spend` |

Prices go up to $1,000,000, and a line up to 99,999 units. The search is exact, and meant for a small
set of offers. In 1,500 generated shops, a line took under a second with up to twelve overlapping
bundles, and usually a few hundredths of a second. Sixteen or more that are sold by the case or the
pallet, all at the same percentage off, can take over 30 seconds. No key works until a line is priced.

## Limits
- Mix-and-match offers are slow even on small orders. "Any 3 of 7" has to be written as 84 bundles, and
  one line took a minute.
- An order that's copied under another number can be refunded again.
- A file that's moved just as a desk writes it ends up in both places.
- An order's file can't be a link.
- Another desk shows a failed save's file as saved, and it can still change until the saving desk says so.
- Moving out the latest file, when it's a failed save's, hides its return.

## What's proved
The proofs cover the desk's sums and decisions, and stop short of the screen and the disk. It's only
tested that the screen shows the right things, that the right thing is written to an order's file and
reads back, and that desks don't overwrite each other's work.

Prices:
- **No unit counts toward two bundles,** or toward a bundle and a quantity break's price. **Two
  exclusive offers never apply together,** nor two coupons, nor two quantity breaks on one product.
  The search for the lowest total isn't proved, so its choices are checked against these rules each
  time an order is priced.
- **The order of typing doesn't change the total.** The same accepted lines, in any order, give the
  same total, the same offers and the same share for each item. A line can be refused in one order
  and not in another, as `mug -1` is before any mugs.
- The form's price is always up to date. It has one line for each product that was ordered, with that
  quantity and the shop's price, and no other lines. It uses only the shop's offers. That its total is
  the lowest is only tested.
- **The items' discounts add up to the order's discount, to the cent,** on the form and in the order
  that's saved. No item costs less than nothing, or more than its list price.
- Each offer's saving is shared out in full, and an item's shares add up to its discount. No item has
  a share of a bundle or a quantity break that doesn't name its product.
- Each share is less than a cent from its exact proportion. That goes by the list price of the item's
  units in the offer, or for a coupon, by what's left to pay. Who gets an odd cent is only tested.

Saving:
- The order that the desk saves has the form's products, quantities, prices, discounts and total. Each
  of an item's shares names an offer that took that much off it.
- Every unit gets a refund price, which is less than a cent from its item's average, and isn't
  negative. An item's refund prices add up to what was paid for it.
- A save that fails or is refused leaves the order and the customer's name on the form.
- An order's number is higher than any that its desk has saved or remembers, unless a failed save of
  that order already tried it. Finding the numbers that are in the folder is only tested.
- Only saves, returns and voids write a file, and the folder is made only when a desk starts.

Returns and voids:
- **No unit is refunded twice,** going by the returns in the order's file that aren't void. They never
  take back more of an item than was sold, or refund more than was paid for it. Once it's all back,
  they refund exactly that. No refund is negative. The amounts are checked each time that an order is
  read or a return is added. An older copy of the file doesn't know of later returns, so their units
  could be refunded again from it.
- An item's units are refunded at its refund prices, in order, however its returns are split. Once one
  of those returns is voided, which prices the later ones take is only tested.
- **Adding a return changes nothing that was sold or paid,** and no earlier return. One that the order
  already has isn't added again. A new one is added only if the order's returns and voids are still the
  ones that the desk had read. That a second try counts as the same return is only tested.
- Ctrl-S submits just the lines in the return box, each with the refund that the box worked out. A
  refused line doesn't change the return, and a locked box refuses every line. That a failed try locks
  the box is only tested.
- **A void marks one return, and changes nothing else.** That return keeps its number, time, units and
  amount. The other returns stay as they were, and so does what was sold or paid. Voiding a return
  again changes nothing.
- Y asks to void only the return that the box is asking about. The void is allowed if it's still the same
  order, with every return and void that the desk had read, and refused if not. Telling one order from
  another is only tested, and so is finding the return from the number that's typed.
- Ctrl-S in the return box, and Y in the void box, leave the order on the form alone.

## What's checked when a saved order is read
That its totals, and each item's shares and refunds, add up, and that no share or refund is negative.
That no code is listed twice, and that each return took units that were left, at their next prices,
given the voids before it. A file that fails is reported as damaged.

## What's only tested
- That each offer saves the right amount, that the total is the lowest permitted, and which
  combination wins a tie, against a model that tries every combination in small generated shops.
- The search for bundles at up to 99,999 units and $1,000,000 a unit: against a table of every
  smaller stock of two products, against a search by binary digits, and on stocks that are made to
  have a perfect plan. Generated shops of single items, cases and pallets check that it ends in time.
- The reasons for losing, and that a suggested addition gives what it promises. That one is found is
  tested only for shops of two offers, and NOTES.md says which can be missed.
- That no saved order is lost, overwritten or saved twice. Three desks save at once under each single
  fault that the simulator has, and one desk is killed or loses power in the middle of a save. The
  simulation that mixes all kinds of fault is reported as partly tested, but the five beside it try
  all of its single faults. Several faults together are only sampled, by `stet test --for 5m`.
- When a save is refused, that a refusal leaves the folder as it was, and that trying again takes no
  other order's number. Two desks take generated turns while saves fail and the folder loses orders.
- That a failed save is refused while its file is damaged. The file is cut at every length, and has
  generated bytes dropped, overwritten or inserted.
- That a return is on file once, as it was shown, and isn't lost. Two desks take generated turns
  against a model while recording fails and the file goes away. Three record at once under the
  simulator's single faults, of which the gate has time for most, and one is killed or loses power.
- When a return is refused, that a failed save's file is kept once it has a return, and finding orders
  and products by name, against a model of how generated names look.
- Which files' names count as orders.
- That a void frees just the prices that its return took, against a model that tracks each unit's price.
- That a void isn't lost, and loses no return. Two desks void while a third records, under the
  simulator's single faults, of which the gate has time for most, and one is killed or loses power.
- What the desk says when a void is refused or fails, and the "Refunded" total.
- That typing over a saved order or the comparison gives the same order as typing on the form, against
  a second desk that gets the same keys and opens no box.
- The screen and its keys, reading typed lines, and the other checks on the shop's file.
