# Shopping cart pricer
A TCP server that prices many carts at once under competing promotions. By each call's deadline it returns the best valid combination that it has found, and says whether it finished searching.

    stet build
    tmp/main --listen 127.0.0.1:9000 --promotions example/promotions.json
    python3 example/client.py 9000    # in another terminal

There's no sign-in or encryption, and any caller could guess coupon codes or hold up the checkout's replies. So listen where only the checkout can reach it.

## Calls
A call is one line of JSON, and so is its reply. You needn't wait for one reply before the next call, but **keep reading while you send.** The server reads at most 16 MiB ahead of a client that isn't reading, and after 60 s of that it closes the connection, and its replies are lost. Replies come as they're ready, so match them by `id`. The example sends this, and gets the reply below it, shown here on several lines:

    {"id":"ann","deadline_ms":100,"cart":{"lines":[{"sku":"wrap","quantity":1,"unit_cents":600},{"sku":"tea","quantity":2,"unit_cents":300}],"coupons":["TEA20"]}}

    {"id":"ann","finished":true,"receipt":{
      "list":"week-1","subtotal_cents":1200,"discount_cents":360,"total_cents":840,
      "promotions":[{"id":"lunch","discount_cents":200},{"id":"tea-time","discount_cents":60},{"id":"spend-10","discount_cents":100}],
      "lines":[
        {"sku":"wrap","quantity":1,"subtotal_cents":600,"discount_cents":183,"total_cents":417,"items":[
          {"quantity":1,"promotions":[{"id":"lunch","discount_cents":133},{"id":"spend-10","discount_cents":50}]}]},
        {"sku":"tea","quantity":2,"subtotal_cents":600,"discount_cents":177,"total_cents":423,"items":[
          {"quantity":1,"promotions":[{"id":"lunch","discount_cents":67},{"id":"spend-10","discount_cents":25}]},
          {"quantity":1,"promotions":[{"id":"tea-time","discount_cents":60},{"id":"spend-10","discount_cents":25}]}]}]}}

- `deadline_ms` counts from when the server reads the call. If calls arrive faster than it can parse them, as in a burst of thousands of 500-line carts, their time in line comes on top. So does the time to send that many large replies.
- `finished` is true if no valid combination within the list's limits saves more. If it's false the receipt is still valid, and is the best that a search of the cart had found, even if that saves nothing. A call only comes back unfinished when it's due, or because of a shutdown, a bug or short memory. See [Hard carts](#hard-carts).
- A line's `items` say which of its items counted toward which promotions.
- A refused call gets `{"id":…,"error":…,"message":…}`, without the `id` if none could be read. The error is `bad_call`, `too_long`, `busy` or `no_time`, and the connection stays open.
- `no_time` means that the call was due before its search had given any receipt, because of a short deadline, overload, a search that was lost to a bug or short memory, or a shutdown. **Send the call again, and don't charge shelf prices.** Give it a longer deadline, since 2 ms or less leaves no time to search. If it's refused again, pause for longer before each try, and connect again after a shutdown. It may keep its `id`, but it's a new call, priced under the list that's then in effect.

## Promotions
The list is a file that the operator supplies, and a client can't change it. [example/promotions.json](example/promotions.json) has one of each kind. To change the list, rename a new file over the old one, with a new `version` so that receipts tell them apart. It takes effect in about a second, or at SIGHUP, while older calls finish under the list that they began with. A bad list is logged, and the last good one stays. Taking up a list of tens of megabytes may make a few replies late by some tens of milliseconds.

| `kind` | Fields | What it's worth |
|-|-|-|
| `bundle` | `parts`, `price_cents` | Sells whole sets at that price each. A set has each part's `quantity` of items, from any of that part's `skus`. |
| `threshold` | `min_cents`, `off`, optional `skus` | `off`, if the items that count toward it cost at least `min_cents`. Without `skus`, any item may count. |
| `coupon` | `code`, `off`, optional `skus` and `min_cents` | The same, if the cart has its code. |

`off` is `{"cents":100}`, which comes off once, or `{"percent":20}`, which comes off each item, with half a cent rounded up. Rounding each item makes alike items worth the same however the cart is cut into lines, but it can be out by half a cent an item.

- An item may count toward several promotions, unless one of them names another in its `excludes`. Bundles always exclude each other.
- Exclusion is by item, so rival tiers can be earned on different items. $150 of goods can get both "$5 off $50" and its rival "$15 off $100". To give only the best, put them in a group (see below).
- Every promotion is worked out on shelf prices, and so is the spending that meets a minimum. Stacked promotions don't compound.
- A promotion's discount is spread over its items in proportion to their prices.
- A percentage, capped or not, never takes more off an item than that percentage of its shelf price, rounded as above.
- Within that, what would take an item below its floor, which is zero unless its line gives one, moves to the promotion's other items. The shopper gets the most that fits, and what fits nowhere is lost.
- **A tie may use up a coupon for no gain.** If other promotions would have saved just as much, a receipt may still show the coupon as used. Before you mark a valuable one as spent, price the cart without it.

### Floors
A cart's line may have `floor_cents`, the least that each of its items may be sold for:

    {"sku":"whisky","quantity":2,"unit_cents":2000,"floor_cents":1900}

It's a whole number from 0 to 10,000,000,000. If it's missing or `null` the floor is zero, and any other value is a `bad_call`.

- On each item, a percentage is worth no more than what lies between the shelf price and the floor. So "25% off everything" takes $1 off each of those bottles, and their other $4 doesn't come off anything else, whatever it's stacked with.
- An item counts toward minimums and bundles at its shelf price, even if nothing can come off it.
- A floor never raises a price. An item whose floor is above its shelf price is sold at its shelf price.

### Small print
A list can limit what one cart gets. Each limit holds for the whole cart, however it's cut into lines and however often a code is repeated, and nothing carries over between calls. The shopper gets the combination that really saves most within them all, so reaching one is never an error.

| Limit | Goes on | What it means |
|-|-|-|
| `max_per_cart` | each of the list's `groups` | A receipt has at most that many of the group's `promotions`, even on different items. One that saves nothing takes no place, and a bundle takes one however many sets it sells. A group may mix kinds, and a promotion may be in several. |
| `max_sets` | a bundle | It sells at most that many sets. |
| `max_items` | a coupon or a threshold | At most that many items count toward it. Those alone have to meet its `min_cents`, and its discount stays among them. |
| `max_cents` | any kind, with or without its other limit | It's worth what it would be otherwise or this, whichever is less. |

Items that a promotion doesn't take are free for others, including its rivals. [example/small-print.json](example/small-print.json) is a whole list with all of these:

**"Best tier only"** and **"one coupon per order"** are groups, which go beside `promotions`:

    "groups":[
      {"promotions":["t5","t15","t25"],"max_per_cart":1},
      {"promotions":["half","fifth"],"max_per_cart":1}]

**"Limit 2"** is two sets of a bundle, or two items of anything else:

    {"id":"three","kind":"bundle","parts":[{"skus":["cola"],"quantity":3}],"price_cents":500,"max_sets":2}
    {"id":"half","kind":"coupon","code":"HALF","skus":["tv"],"off":{"percent":50},"max_items":2}

**"Up to $10 off"** is a cap:

    {"id":"fifth","kind":"coupon","code":"FIFTH","off":{"percent":20},"max_cents":1000}

A list may have up to 1,000 groups. `max_per_cart`, `max_sets` and `max_items` are 1 to 10,000, and `max_cents` is 1 to 10,000,000,000. A list is bad if a limit is out of range or on the wrong kind, or if a group lacks a field, is empty, repeats an id or names one that the list doesn't have.

## Limits
A cart has up to 500 lines, 10,000 items and 16 coupon codes, at up to 10,000,000,000 cents an item. A call is up to 1 MiB, its deadline is 1 to 60,000 ms, and a connection has up to 4,096 in progress. A list has up to 20,000 promotions, of which up to 48 bundles and thresholds may cover any one SKU. Ids, SKUs, versions and a list's codes are 1 to 64 bytes.

A cart's code may be any string. One that's empty or over 64 bytes is ignored, like any unknown code, and is never shortened to match another. It still counts toward the 16 codes and the 1 MiB.

## Memory
The operator provides the memory. The server's limit is `STET_MEMORY`, as in `STET_MEMORY=2G`, or else its container's or the machine's, and it can use three quarters of that. On four cores, **allow about 1 GB for ordinary use, and 7 GB for the heaviest.**

| Use | Takes about |
|-|-|
| Bursts of thousands of easy carts | 30 MB |
| Hard carts, from dozens to thousands at once | 150 MB for each searching core |
| A connection with 4,096 of the largest carts open | 2 to 3.5 GB |
| A list of 66 MB | 1 GB, and 1.7 GB while it's replaced |
| A list whose 1,000 groups each name 20,000 promotions | 3.2 GB, which the 7 GB doesn't allow for |

**Replaced lists hold memory too.** Each stays until about 2 s after the last deadline of the calls that were priced under it, even if they were answered at once. With deadlines of 60 s, replacing the list every 2 s holds about 30 lists, and for a list of 6.5 MB that ends a server with 1 GB.

With less memory than it needs, workers lose their searches, which is logged. Those calls get their best receipt so far, or `no_time`. With less still, new calls are refused as `busy`, and a connection may be closed with calls unanswered. If memory runs out while a list is being read, at the start or on a reload, the server exits.

## How it works
One core reads calls and keeps their deadlines (`talk`), and the others search in short slices (`worker`), leaving each call's best reply so far on the `desk`. A `search` divides its cart into `sections` that share no promotion or group. Each `section_search` starts from a `greedy` guess, improves it by a `climb`, and runs an `exhaustive` branch-and-bound search beside that, with a table for each `ladder` of multi-buy prices and an account of what floors lose (`overflow`). Those only propose combinations. `pricing` decides whether one is valid, and `spreading` places its discounts.

On four cores, an ordinary cart typically finishes in a millisecond or two, and 10,000 of one item under a handful of multi-buy prices in about 5 ms. Goods that share no promotion or group take about as long together as apart. So do goods that share only percentages with no rivals, limits or groups.

## Hard carts
Some carts are too hard to finish at any deadline. **Their receipts are valid, but may save far less than the best,** and nothing says by how much. These kinds can run to their deadline:
- Several rival thresholds over the same items, unless they're in a group of one. That's a partition problem.
- Many overlapping promotions that come to more than their items have room for, above a floor or above zero.
- A capped promotion and a rival that want the same items at dozens of prices.
- A capped percentage on many items, when floors or other promotions leave too little room to reach its cap.
- A hundred or more of an item under several bundles, when those have `max_cents`, are in groups, have several parts or cover different goods in the cart, or when a rival offer excludes only some of them.
- A hundred lines or more that a storewide promotion joins into one search, above all with floors.
- Hundreds of groups that overlap.

These are the shares of generated supermarket carts, of 8 to 150 lines under some 250 promotions, that finish at 100 ms:

| Storewide promotions | No floors | Floors in a fifth of the departments | Floors on everything |
|-|-|-|-|
| None, or 10% off | 100% | 100% | 100% |
| Three tiers in a group of one | 99% | 98% | 87% |
| 20% off, up to $50 | 99% | 94% | 68% |
| 20% off five items | 93% | 87% | 68% |

## What's proved, checked and tested
**Proved of every receipt that's written into a reply,** finished or not. [src/rules.stet](src/rules.stet) and the types in [src/receipt.stet](src/receipt.stet) have the exact words.
- It was given by a search of its call's cart.
- It has its call's lines, in order, with their SKUs, quantities and shelf prices.
- The line discounts add up to the total discount, and so do its `promotions`. A line's `items` add up to that line's discount, and each promotion's total is what it takes off the lines. The total is the subtotal less the discount.
- No line goes below zero or above its shelf price, and a line's `items` never count more items than it has.
- Promotions never take an entry in a line's `items` below zero or below its floor. So a line costs at least its floor for each item, or its shelf price if that's less.
- No percentage takes more off an entry in a line's `items` than that percentage of each item's shelf price, rounded. So it never takes more than that off a line, whatever else is in the cart.
- It names one list, which was fixed when the server took the call, and has only that list's promotions. That this was the list then in effect is only tested.

**Checked on every call,** before a combination can reach a receipt. It's proved that the checks are enough and can't be skipped, so these hold of every receipt too, for the promotions as the operator wrote them:
- No item counts toward two promotions where one names the other in its `excludes`, or toward two bundles.
- Every item is covered by its promotions, a coupon's code is in the cart, every part of a bundle is whole, and minimums are met.
- No receipt has more of a group's promotions than its `max_per_cart`, more sets of a bundle than its `max_sets`, or more items counted toward a promotion than its `max_items`. So if `max_per_cart` is 1, no two of the group both take something off. And a percentage with `max_items` never takes off more than it would on that many of the cart's dearest item.

That the search only proposes combinations that pass is only tested. One that didn't would panic its worker.

**Also proved:**
- No promotion takes more off a receipt than it's worth on the items that count toward it, or more than its `max_cents`. A percentage's worth stops at each item's floor.
- When a discount is divided into shares, they add up to it to the cent. That every share that fits reaches the receipt is only tested.
- A search's discount never goes down as it runs. That a call's reply doesn't get worse when its search starts over is only tested.
- A worker only ends a call straight after a search has said that it's finished. That it's that call's own search, and that other calls stay open until they're due, is only tested.
- The server aims to reply 2 to 50 ms before a call's deadline, and that margin is at most 2 ms plus a tenth of the deadline. That replies are on time is only tested.

The proofs begin at a call and a list that have been parsed, and end at the reply's JSON. A search that never found a discount would meet them all, and so would a server that refused every call.

**Only tested:**
- That a promotion gives all that it's worth and that fits, and that it's spread in proportion to its items' prices unless some of it has to move.
- That what one item can't take of a capped percentage is shared among the others. Other discounts that have to move may pile up on one item.
- That a finished search has the best discount within the limits. Thousands of carts of up to seven items, at prices from a cent to millions of dollars, with and without limits, groups and floors, are compared with a plain model that tries everything. So are hundreds with up to 40 of an item or with bundles of three and four parts. One item at any quantity under multi-buy prices is compared with a plain table. Other large carts are compared with a search that remembers nothing, or with an answer worked out by hand.
- That an ordinary cart takes little more work when stacked offers make a few of its items free, or with tiers in a group of one, and that unrelated goods take about as much together as apart.
- That generated weekly shops, wines under two bundles and a few carts made by hand still finish when floors hold back their promotions. Not every cart does.
- That each call gets one reply, on its own connection and on time, with deadlines from 10 ms up. That's on a simulated clock and network, and includes a rush of more calls than a core can search at once, panics in workers, and a shutdown.
- That a call gets `no_time` when it's due if its search has given no receipt, and otherwise its best so far.
- That a code that the list doesn't have never changes what a cart costs.
- Parsing calls and lists, refusing bad limits and floors, and taking up a changed list. While a list of 60 MB is replaced on the built server (test/reload.py), every easy call has to be finished within 50 ms in some round.
- On the built server (test/load.py): the largest inputs, overload, rushes of 2,000 calls, and deadlines of 20 to 200 ms. For each of those deadlines, at least 45 of 50 hard calls have to be on time in some round, since the machine may be busy. In bursts of thousands of calls, a reply may be 2 s late, counted from when the burst began.
