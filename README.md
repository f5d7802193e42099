# Phone Order Desk

A full-screen order form for a sales clerk. As codes and quantities are typed, it finds the cheapest
permitted mix of bundles, quantity breaks and coupons. It shows which offers won, why the others
lost, and what to add to unlock one. A saved order has each item's share of the discount, and a
refund price for every unit.

    stet build
    tmp/main shop.json orders

shop.json is a sample shop, and orders are saved in the folder `orders` as 000001.json and so on.
Several desks can share that folder. Type `kettle`, `dripper` and `filter`, each with Enter, and the
total is $75.00. Go on with `grinder` and `scale`, and a second bundle takes the kettle:

    WON  Barista set       Saves $30.00 on 1 bundle.
    LOST Pour-over kit     Its KETTLE went to Barista set. Using it would cost
                           $16.01 more. Add 1 KETTLE to get it, for $45.01 more.

| Key | What it does |
|-|-|
| `mug 3` Enter | Adds three mugs. `mug` adds one, `mug -2` takes two off, and `welcome` enters a coupon |
| Tab, Esc | Fills in a product's code from part of its name or code, or clears the field |
| ↑ ↓ | Chooses a line, and shows which offers its discount comes from |
| + - Del | Changes or removes that line, while the field is empty |
| PgUp PgDn | Scrolls the offers, or a long receipt |
| Ctrl-T | Compares the winning combination with its rivals |
| Ctrl-S | Saves the order, and starts the next |
| Ctrl-O | Looks up a saved order and its refund prices |
| Ctrl-N, Ctrl-Q | Starts over, or quits. Both ask before they discard an order |

## The orders folder
Older orders may be moved out at any time, but leave the latest, since numbers go on from it. If the
folder goes missing while a desk is open, or loses the latest order that the desk has seen, the desk
refuses to save. The order stays on the form, to be saved once the folder is back. It also waits for
an older order's file, if that may have come from a failed save of the order on the form.

A desk that's started on a missing or empty folder can't tell it from a new shop's, so it begins at
order 1. Nor can a desk notice the loss of an order that it never saw, such as another desk's latest,
or the file of a save that failed.

## The shop's file
It lists `products` and `offers`, and shop.json has an example of each kind. An offer has a `name`,
a `deal`, and may have `"is_exclusive": true`.

| A deal's `type` | Its other fields |
|-|-|
| `bundle` | `items`, with the units of each product, and their `price` together |
| `quantity_break` | `product`, and `tiers`, each with a quantity `from` and a unit price `each` |
| `coupon` | `code`, `off` with an `amount` or a whole `percent`, and an optional `min_spend` |

Prices go up to $1,000,000, and a line up to 99,999 units. The search is exact, and meant for a small
set of offers. In 1,500 generated shops, a line took under a second with up to twelve overlapping
bundles, and usually a few hundredths of a second. Sixteen or more that are sold by the case or the
pallet, all at the same percentage off, can take over 30 seconds. No key works until a line is priced.

## What's proved
- **No unit counts toward two bundles,** or toward a bundle and a quantity break's price. **Two
  exclusive offers never apply together,** nor two coupons, nor two quantity breaks on one product.
  That's proved of the only code that can apply an offer. The search's choices go through it, so
  they're checked each time an order is priced.
- **The order of typing doesn't change the total.** The same accepted lines, in any order, give the
  same total, the same offers and the same share for each item. A line can be refused in one order
  and not in another, as `mug -1` is before any mugs.
- The form's quote is always what pricing its cart afresh gives. It has one line for each product in
  the cart, with the cart's quantity and the shop's price, and no other lines. It uses only the shop's
  offers. That its total is the lowest is only tested, and so is drawing it on the screen.
- **The items' discounts add up to the order's discount, to the cent,** on the form and in the order
  that's saved. No item costs less than nothing, or more than its list price.
- An item's shares by offer add up to its discount, and an offer's shares add up to its saving. No
  item has a share of a bundle or a quantity break that doesn't name its product. Each share that's
  handed over to be saved has the name of an offer that took that much off the item.
- Each item's share of an offer's saving is less than a cent from its exact proportion: by the list
  price of its units in that offer, or for a coupon, by what's left to pay. Who gets an odd cent is
  only tested.
- An item's refund prices cover all its units, add up to what was paid for it, and are each less than
  a cent from the average. None is negative.
- What's handed over to be saved has the products, quantities, prices, discounts and total of the
  form's quote. A save that fails or is refused leaves the order and the customer's name on the form,
  and nothing else writes a file. The proof stops there, so what reaches the disk is only tested.
- The highest number that a desk remembers never goes down, and is at least each one that it has
  saved. A save's number is above it, unless the order was already tried under that number. Once the
  form is open, nothing makes the folder. Finding the folder's numbers is only tested.

## What's checked when a saved order is read
That its totals, and each item's shares and refunds, add up, and that no share or refund is negative.
A file that fails is reported as damaged.

## What's only tested
- That each offer saves the right amount, that the total is the lowest permitted, and which
  combination wins a tie, against a model that tries every combination in small generated shops.
- The search for bundles at up to 99,999 units and $1,000,000 a unit: against a table of every
  smaller stock of two products, against a search by binary digits, and on stocks that are made to
  have a perfect plan. Generated shops of single items, cases and pallets check that it ends in time.
- The reasons for losing, and that a suggested addition gives what it promises. That one is found is
  tested only for shops of two offers, and NOTES.md says which can be missed.
- That no saved order is lost, overwritten or saved twice. Three desks save at once under each single
  fault that the simulator has, and one desk is killed or loses power in the middle of a save. The
  simulation that mixes all kinds of fault is reported as partly tested, but the five beside it try
  all of its single faults. Several faults together are only sampled, by `stet test --for 5m`.
- When a save is refused, that a refusal leaves the folder as it was, and that trying again takes no
  other order's number. Two desks take generated turns while saves fail and the folder loses orders.
- The screen and its keys, reading typed lines, and the other checks on the shop's file.
