# Notes

## Open questions about the spec
- **Is exclusion by item or by cart?** The spec says that no *item* counts toward two promotions that exclude each other, so it's by item. A cart that's large enough can earn both "$5 off $50" and a rival "$15 off $100", on different items.
- **Do stacked promotions compound?** Here they don't. Each is worked out on shelf prices, and so is the spending that meets a threshold.
- **Who supplies the promotion list?** Here the operator does, in a file that the server watches. A client can't change it, and it outlasts a restart.

## Rules that must always hold
1. No item counts toward two promotions that exclude each other.
2. A receipt's line discounts add up to its total discount, to the cent.
3. No line goes below zero, and none costs more than its shelf price.
4. A cart only gets promotions that it has earned, and no more than they're worth.
5. A cart is priced under just one promotion list: the one in effect when its call was read.
6. Every call gets exactly one reply, by its deadline, however hard the other carts are.
7. If a receipt says that the search finished, no valid combination saves the shopper more.
