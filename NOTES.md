# Notes

## Open questions about the spec
None.

## Rules that must always hold
The rules about receipts hold whether or not the search finished.

1. No item counts toward two promotions that exclude each other.
2. A receipt's line discounts add up to its total discount, to the cent.
3. Promotions never take an item below its floor, which is zero unless its line gives one. No line costs more than its shelf price.
4. A cart only gets promotions that it has earned, and no more than they're worth. A percentage never takes more off an item than that percentage of its shelf price, rounded. No receipt goes over any `max_per_cart`, `max_sets`, `max_items` or `max_cents` of its list, however the cart is cut into lines and however often a code is repeated.
5. A cart is priced under just one promotion list: the one in effect when its call was read.
6. Every call gets exactly one reply by its deadline, be it a receipt or a refusal, however hard the other carts are. It comes back unfinished only when it's due, or because of a shutdown, a bug or short memory, and never to make room for another.
7. If a receipt says that the search finished, no valid combination within the list's limits saves the shopper more.
8. Every receipt comes from a search of its cart. Nobody is charged full price because the server never looked.
9. Within a call's limits, a code that the list doesn't have never changes what a cart costs.

## Other rules that a user would notice
- An unfinished call gets its receipt or `no_time` a little before its deadline, to leave time for sending: by 2 ms and a tenth of the deadline, up to 50 ms.
- Each searching core runs up to 256 searches at once. Beyond that, calls keep their best receipt so far and wait for another turn, in which their search starts over. Calls whose deadlines are under half as long as the others' get up to half of a core's time.
- If a bug stops a searching core, it's logged and the core carries on with new calls. The calls that it held are answered when they're due, with their best receipt so far, or with `no_time` if they had none.
- After SIGTERM, open calls get up to one more second, and then their best receipt so far, or `no_time`. Calls that weren't read get no reply.
- A client that closes only its sending side still gets its replies. A last line without a newline is dropped.
- A connection may be idle for any time, but is closed if it stalls for 60 s in the middle of a line. Deadlines can't be kept for a client that isn't reading.
- A cart's codes count toward its call's 1 MiB, and a long one is never shortened to match another.
- The server doesn't check that ids are distinct.
- An unknown field in a call or a list is refused. A repeated coupon code is ignored. Names and codes are case-sensitive.
- A cart's code with half a surrogate pair, such as a lone `\ud83d`, is ignored. A line that isn't UTF-8 isn't JSON, and is `bad_call` even if only a code is at fault.
- The server keeps no record of which coupons were used. A promotion that saves nothing is left off the receipt.
- A percentage that's cut down by `max_cents` is spread by its items' prices. One that isn't comes off each item as usual, with that item's own rounding. What one item can't take of a capped percentage moves to the others, each as far as its own percentage.
- When combinations tie, the first that was found is kept.
- A list is refused if it repeats an id or a code, excludes an id that it doesn't have, or has a SKU in two parts of one bundle. A promotion that excludes itself is accepted and means nothing, so a group of rivals can share one `excludes`.
- A limit that's `null` is no limit. Groups have no ids, so a message about a bad one gives its position, counted from 0, as in `groups[2]`.
- Without a good list, the server doesn't start, and exits with 2 if the list is wrong.
