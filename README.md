# Shopping cart pricer
This server works out what shoppers pay when a store's promotions compete for the same items. A checkout sends it carts over TCP, each with a deadline. It tries combinations of bundles, coupons and spending thresholds, and replies in time with the best valid receipt that it has found.

## Pricing a cart
Build the server, and start it with the example's promotions:

    stet build
    tmp/main --listen 127.0.0.1:9000 --promotions example/promotions.json

Then, in another terminal, price a lunch:

    python3 example/client.py 9000

That sends one line of JSON, in which all amounts are in cents:

    {"id":"ann","deadline_ms":100,"cart":{"lines":[{"sku":"wrap","quantity":1,"unit_cents":600},{"sku":"tea","quantity":2,"unit_cents":300}],"coupons":["TEA20"]}}

It prints the reply, which is also one line, though it's shown here on several:

    {"id":"ann","finished":true,"receipt":{
      "list":"week-1","subtotal_cents":1200,"discount_cents":360,"total_cents":840,
      "promotions":[{"id":"lunch","discount_cents":200},{"id":"tea-time","discount_cents":60},{"id":"spend-10","discount_cents":100}],
      "lines":[
        {"sku":"wrap","quantity":1,"subtotal_cents":600,"discount_cents":183,"total_cents":417,"items":[
          {"quantity":1,"promotions":[{"id":"lunch","discount_cents":133},{"id":"spend-10","discount_cents":50}]}]},
        {"sku":"tea","quantity":2,"subtotal_cents":600,"discount_cents":177,"total_cents":423,"items":[
          {"quantity":1,"promotions":[{"id":"lunch","discount_cents":67},{"id":"spend-10","discount_cents":25}]},
          {"quantity":1,"promotions":[{"id":"tea-time","discount_cents":60},{"id":"spend-10","discount_cents":25}]}]}]}}

The wrap and one tea make a lunch deal, the other tea gets the coupon, and all three share $1 off for spending $10.

## Calls and replies
| Field | What it holds |
|-|-|
| `id` | Your name for the call, which its reply repeats. |
| `deadline_ms` | From 1 to 60,000 ms, counted from when the server reads the call. |
| `cart.lines` | Up to 500 lines, with up to 10,000 items in all. |
| A line's `sku` | The product's name in the promotion list. |
| A line's `quantity` | How many items it has, from 1. |
| A line's `unit_cents` | One item's shelf price, from 0 to 10,000,000,000. |
| A line's `floor_cents` | Optional. The least that one item may be sold for, in the same range. It's zero if it's missing or `null`. |
| `cart.coupons` | Optional. Up to 16 strings, as the shopper typed them. Unknown codes, including empty and overlong ones, are ignored but count toward the 16. |

Ids, SKUs, versions and a list's codes are 1 to 64 bytes, and a call is up to 1 MiB. A connection may have 4,096 calls in progress. Replies come as they're ready, so match them by `id`.

A receipt names the promotion `list` that it was priced under, and each line's `items` say which of its items counted toward which promotions. If `finished` is true, no valid combination saves more. If it's false, the receipt is valid, but is only the best that was found in time.

A refused call gets `{"id":…,"error":…,"message":…}`, without the `id` if none could be read, and the connection stays open. The error is `bad_call` if it's malformed or out of range, `too_long` if it's over 1 MiB, `busy` if there's no room for it, or `no_time` if it was due before its search had given any receipt.

## Promotions
The operator supplies a JSON file with a `version` and a list of `promotions`, such as [example/promotions.json](example/promotions.json). To change it, rename a new file with a new `version` over the old one. That takes effect in about a second, or at SIGHUP, while older calls finish under their old list. A bad list is logged, and the last good one stays.

A list has up to 20,000 promotions, of which up to 48 bundles and thresholds may cover any one SKU. Each promotion has an `id` and a `kind`.

| `kind` | Fields | What it's worth |
|-|-|-|
| `bundle` | `parts`, `price_cents` | It sells whole sets at that price each. A set has each part's `quantity` of items, from any of that part's `skus`. |
| `threshold` | `min_cents`, `off`, optional `skus` | It gives `off`, if the items that count toward it cost at least `min_cents`. Without `skus`, any item may count. |
| `coupon` | `code`, `off`, optional `skus` and `min_cents` | It does the same, if the cart has its code. |

`off` is `{"cents":100}`, which comes off once, or `{"percent":20}`, which comes off each item, with half a cent rounded up.

### Pricing rules
- An item may count toward several promotions, unless one of them names another in its `excludes`. Bundles always exclude each other.
- Exclusion is by item, so $150 of goods can get both "$5 off $50" and its rival "$15 off $100". To give only the best, put them in a group.
- Promotions and minimums go by shelf prices, even for an item that nothing can come off. Stacked promotions don't compound.
- A discount is spread over its items in proportion to their prices.
- A percentage, capped or not, never takes more off an item than that percentage of its shelf price, rounded. On each item it's worth no more than what lies above the floor. So 25% off a $20 bottle with a $19 floor is $1, and the other $4 comes off nothing else.
- Within that, what would take an item below its floor moves to the promotion's other items, even in a bundle's other sets. The shopper gets the most that fits, and the rest is lost.

### Small print
A list can limit what one cart gets. Each limit holds however the cart is cut into lines or a code is repeated, and nothing carries over between calls. The shopper gets the best combination within them all, and items that a promotion doesn't take are free for its rivals. [example/small-print.json](example/small-print.json) uses every limit.

| Limit | Goes on | What it means |
|-|-|-|
| `max_per_cart` | each of the list's `groups` | A receipt has at most that many of the group's `promotions`, even on different items. One that saves nothing takes no place, and a bundle takes one however many sets it sells. |
| `max_sets` | a bundle | It sells at most that many sets. |
| `max_items` | a coupon or a threshold | At most that many items count toward it. Those alone have to meet its `min_cents`, and its discount stays among them. |
| `max_cents` | any kind, with or without its other limit | It's worth no more than this. |

For example, `"groups":[{"promotions":["t5","t15","t25"],"max_per_cart":1}]` gives only the best of three tiers. A list may have 1,000 groups, which may overlap and mix kinds. `max_cents` is 1 to 10,000,000,000, and the other limits are 1 to 10,000. A list is bad if a limit is out of range or on the wrong kind, or if a group lacks a field, is empty, repeats an id or names an unknown one.

## Warnings
- **There's no sign-in or encryption.** Any caller could guess coupon codes or hold up replies, so listen where only the checkout can reach.
- **Keep reading while you send.** The server reads at most 16 MiB ahead of a client that isn't reading. After 60 s it closes the connection, and the replies are lost.
- **After `no_time`, send the call again, and don't charge shelf prices.** Allow it longer, since 2 ms or less leaves no time to search. Pause for longer before each further try, and connect again after a shutdown. Each try is a new call, priced under the list that's then in effect.
- **Very large inputs delay others.** In a burst of thousands of 500-line carts, the time to read and answer them comes on top of the deadline. The largest carts' first receipts hold a core for up to a tenth of a second or so, which can get short calls `no_time`. Taking up a list of tens of megabytes can make a few replies tens of milliseconds late.
- **A tie may use up a coupon for no gain.** Before you mark a valuable one as spent, price the cart without it.
- **A discount that has to move may pile up on one line,** which depends on the cart's order. The total is the same, but a refund of that line isn't.
- **A floor never raises a price.** An item whose floor is above its shelf price is sold at its shelf price, with no warning.
- **Rounding can be out by half a cent an item.** So 50% off makes 1-cent goods free.

### Hard carts
An ordinary cart typically finishes in a millisecond or two, and goods that share no promotion or group take about as long together as apart. But some carts are too hard to finish at any deadline. **Their receipts are valid, but may save far less than the best,** and nothing says by how much. These kinds can run to their deadline:
- Several rival thresholds over the same items, unless they're in a group of one.
- Many overlapping promotions that come to more than their items have room for, above a floor or above zero.
- A capped promotion and a rival that want the same items at dozens of prices.
- A capped percentage on many items, when floors or other promotions leave too little room to reach its cap.
- A hundred or more of an item under several bundles, when those have `max_cents`, are in groups, have several parts or cover different goods in the cart, or when a rival offer excludes only some of them.
- A hundred lines or more that a storewide promotion joins into one search, above all with floors.
- Hundreds of groups that overlap.

Of generated supermarket carts without floors, 93% to 100% finished in 100 ms. With floors on everything and a limited storewide percentage, only 68% did.

### Memory
The server can use three quarters of `STET_MEMORY`, as in `STET_MEMORY=2G`, or else of its container's or machine's memory. On four cores, **allow about 1 GB for ordinary use, and 7 GB for the heaviest.** Hard carts take about 150 MB for each searching core, and 4,096 of the largest carts take up to 3.5 GB. A list of 66 MB takes 1 GB, or 1.7 GB while it's replaced. One whose 1,000 groups each name 20,000 promotions takes 3.2 GB, which the 7 GB doesn't allow for.

**Replaced lists hold memory too,** until about 2 s after the last deadline of their calls, even if those were answered at once. With deadlines of 60 s, replacing a list of 6.5 MB every 2 s ends a server with 1 GB.

When memory is short, searches are lost, which is logged, and their calls get their best receipt so far or `no_time`. With less still, calls are refused as `busy`, and a connection may be closed with calls unanswered. **If memory runs out while a list is being read, even on a reload, the server exits.**

## How it works
The server always keeps a best answer so far, so that it can stop at any moment. It splits a cart into sections that have no bearing on each other, makes a quick guess for each, and improves it. Meanwhile it goes through every combination, skipping those that can't beat the best. The search only proposes combinations, and a small proved check decides whether each is valid and what it saves. One core keeps the deadlines and never searches, so a hard cart can't make a reply late.

In src/, `talk` handles a connection, and each `worker` searches in short slices and leaves its replies on the `desk`. To read the search, begin at `search`, which leads to `sections`, `greedy`, `climb` and `exhaustive`. The check is `pricing`. [NOTES.md](NOTES.md) has the rules that must always hold, and some finer points.

## What's proved and what's only tested
`stet prove` checks the proofs, and `stet test --scripts` runs the tests. [src/rules.stet](src/rules.stet) and the types in [src/receipt.stet](src/receipt.stet) have the exact words.

**It's proved** that every receipt, finished or not, comes from a search of its call's cart, has that cart's lines, and uses just one list. Its amounts add up to the cent, by line and by promotion. No line costs more than its shelf price, and no entry in a line's `items` is taken below its floor or below zero. No promotion takes off more than it's worth or than its `max_cents`, and no percentage takes more than its rounded share off any entry. It's also proved that a search's discount never goes down, that a worker only ends a call early after a search says that it has finished, and that replies are aimed 2 to 50 ms before their deadlines.

**It's checked on every call** that no item counts toward two promotions that exclude each other, that each promotion's terms are met, and that `max_per_cart`, `max_sets` and `max_items` are kept. It's proved that those checks are enough and can't be skipped. A combination that failed them would panic its worker, and never reach a receipt.

**The rest is only tested.** The proofs begin once a call and a list are parsed, and a server that never found a discount, or refused every call, would meet them all. So only tests show that:
- A finished search has the best discount. Thousands of small carts are compared with a plain model that tries everything, and larger ones with simpler searches or answers worked out by hand.
- A promotion gives all that it's worth and that fits, spread as the rules say.
- Ordinary carts finish quickly.
- Each call gets one reply, on time, with its best receipt so far, even under overload, panics or a shutdown.
- Calls and lists are read correctly, an unknown code changes nothing, and a call gets the list that was in effect when it was read.
