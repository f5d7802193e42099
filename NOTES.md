# Notes

## Open questions
- Does "coupons that can't be combined" mean every coupon, or only some? Here it means every
  coupon: an order uses one at most. Any offer may also be marked exclusive.
- Does an exclusive offer shut out every other offer? Here it only shuts out the other exclusive
  ones, since the spec says that they "never apply together".
- May a unit in a bundle also get a quantity break? Here it counts toward reaching the break, but
  only the units outside bundles get the break's price.

## Rules that must always hold
1. No unit counts toward two bundles.
2. Offers marked as exclusive never apply together, and neither do two coupons.
3. The order of typing never changes the total.
4. The discounts on the items add up to the order's discount, to the cent.
5. The customer gets the lowest total that the offers permit.
6. No item costs less than nothing, and returning everything refunds exactly what was paid.
7. A saved order is never lost, overwritten by another or saved twice.
