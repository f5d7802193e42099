# Phone Order Desk

This is a full-screen order form for a clerk who takes orders by phone. As the clerk types, it finds the
cheapest permitted mix of the shop's offers. It shows which offers won, why the others lost, and what to
add to unlock one. A saved order has a refund price for every unit, and returns are recorded against it.

## Take an order, and then a return
Start the desk with the sample shop. It makes the folder `orders`, which several desks can share.

    stet build
    tmp/main shop.json orders

1. Type `kettle`, `dripper` and `filter`, each followed by Enter. They make a bundle, for $75.00.
2. Add `grinder` and `scale`. The total is $189.99, since a better bundle takes the kettle:

       WON  Barista set       Saves $30.00 on 1 bundle.
       LOST Pour-over kit     Its KETTLE went to Barista set. Using it would cost
                              $16.01 more. Add 1 KETTLE to get it, for $45.01 more.

3. Press Ctrl-S, type `Ann` and press Enter. The desk says "Order 1 is saved", and has written
   orders/000001.json. Press Enter to close the receipt.
4. When Ann sends the kettle back, press Ctrl-O, type `ann` and press Enter. Another Enter opens her order.
5. Press Ctrl-R, type `kettle` and press Enter. Press Ctrl-S, and the desk says "Return 1 is recorded.
   Refund $49.68." That's the kettle's price, less its share of the discount.
6. Press Enter, and then Ctrl-Q to quit.

| Key | What it does |
|-|-|
| `mug 3` Enter | Adds three mugs. `mug -2` takes two off, and `welcome` enters a coupon |
| Tab | Fills in a product's code from part of its name or code |
| Esc | Clears the field, or goes back |
| ↑ ↓ | Chooses a line, and shows which offers its discount comes from |
| + - Del | Changes or removes that line, while the field is empty |
| PgUp PgDn | Scrolls the offers, or a long receipt |
| Ctrl-T | Compares the winning combination with its rivals |
| Ctrl-S | Saves the order and starts the next, or records the return |
| Ctrl-O | Looks up a saved order, by its number or part of the customer's name |
| Ctrl-R | Takes a return from the saved order that's shown |
| Ctrl-X | Voids one of that order's returns for good, so that its units can be returned again |
| Ctrl-N, Ctrl-Q | Starts over, or quits. Both ask before they discard an order |

If a save, a return or a void fails, try it again, which won't do it twice. If you drop it instead, look
the order up before you type it again. NOTES.md has the detailed rules.

## The shop's file
The file lists `products` and `offers`, and shop.json has an example of each kind. An offer has a `name`
and a `deal`, and may have `"is_exclusive": true`.

| A deal's `type` | Its other fields |
|-|-|
| `bundle` | `items`, with the units of each product, and their `price` together |
| `quantity_break` | `product`, and `tiers`, each with a quantity `from` and a unit price `each` |
| `coupon` | `code`, `off` with an `amount` or a whole `percent`, and an optional `min_spend` |

## Limits
Prices go up to $1,000,000, and a line up to 99,999 units. No key works while the desk prices a line or
searches by name. A search of 200,000 orders took under 3 seconds, and a line took under a second with
twelve overlapping bundles. Sixteen or more that are sold by the case, all at the same percentage off, can
take over 30 seconds. Mix-and-match offers are slow even on small orders: "any 3 of 7" is 84 bundles, and
one line took a minute.

An order's returns are in its file, so take care with the folder:
- You may move older orders out, but leave the latest, since numbers go on from it. If the latest is a
  failed save's file, moving it out hides its return.
- A file that's moved just as a desk writes it ends up in both places.
- Don't copy an order. An older copy, or one under another number, can be refunded again.
- An order's file can't be a link.
- Another desk shows a failed save's file as saved, and it can still change until the saving desk says so.
- Update all the desks together. A release from before returns, or before voids, reports an order that has
  one as damaged. The former can also erase a return when it tries a failed save again.

## What's proved
The proofs cover the desk's sums and decisions. They stop short of the screen and the disk.

**Offers.** No unit counts toward two bundles. Two exclusive offers never apply together, and neither do
two coupons. The search's choices are checked against these rules each time that an order is priced.

**Totals.** The form always prices just the goods that were ordered. The same accepted lines, typed in any
order, give the same total and the same shares.

**Discounts.** The items' discounts add up to the order's discount, to the cent. Each share of a saving is
less than a cent from its exact proportion, and no item costs less than nothing.

**Saving.** The order that's handed over to be saved has the form's goods and amounts, and each item's
refund prices add up to what was paid for it. A failed save leaves the order on the form. An order's number
is higher than any that its desk remembers, unless a failed save of that order already tried it.

**Returns.** The returns on an order that aren't void never take back more of an item than was sold, or
refund more than was paid. Once it's all back, they refund exactly what was paid. Their amounts are checked
each time that an order is read or a return is added. A return has the amounts that its box worked out, and
changes no earlier return and nothing that was sold or paid.

**Voids.** A void marks only the return that the box asks about, and changes nothing else. It's refused if
the order has lost a return or a void that the desk had read.

## What's only tested
**The lowest total** is compared with a model that tries every combination in small generated shops, and
so are each offer's saving and the winner of a tie. Other tests try the largest prices and quantities, who
gets an odd cent, the reasons for losing, and the suggestions.

**The files** are tested by simulation, to show that the right thing is written, and that no order, return
or void is lost, overwritten or recorded twice. Three desks write at once while the disk fails, and a desk
is killed or loses power. The tests try every single fault for saves, and most for returns and voids, but
only sample several faults together. Others cover damaged and missing files, finding the numbers that are
in use, and telling one order from another.

**Refunds after a void** are compared with a model that tracks each unit's price.

**The screen and its keys** are tested by typing into them. That includes searching by name, finding a
return by its number, and the checks on typed lines and on the shop's file.

To check it all, run `stet prove --thorough` and `stet test --thorough --scripts`.
