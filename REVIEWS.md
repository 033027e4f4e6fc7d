# Reviews

## 2027-01-06, independent review
Tried on the built server: 29,000 small carts against a brute force written from README.md, and 150,000 against the same cart shuffled or split into single items. Odd and largest JSON in calls and lists. SIGTERM at each stage of a line and during a stream of calls. Reloads under traffic, 4,096 of the largest calls, a reset with all of those open, one CPU, and memory limits from 64 MB. No receipt broke a rule, no finished one could be bettered, and every call that was read got one reply.

### Bugs, both since fixed
1. **Replacing a large list makes other shoppers' replies late, or prices them in full.** With 20,000 coupons of 200 SKUs each in effect, send a one-line cart every 5 ms with a deadline of 20 ms, and replace the list. Each should be finished and on time, as they are before and after (rule 6). About 25 were late, by up to 140 ms. On two cores, if a hard call was still open under the old list, 30 came back at full price just after it ended.
2. **A free-item coupon on an item that's also on sale stops an easy cart from finishing.** Take 8 departments, each with "any 4 for $3" and six different $1 items in the cart, and one $3 tea at 10% off. That finishes in 1 ms. Add a coupon for 100% off the tea, and it should take about as long. It held a core until its 20 s deadline, and came back unfinished. Of 60 random 80-line grocery carts at 200 ms, all finished without such a coupon and none with it, and some lost savings elsewhere in the cart.

## 2027-01-07, independent review, after limits and floors
Tried on the built server: 110,000 carts with and without floors, limits and groups, of up to 12 lines or 11 promotions, against a brute force written from README.md. Another 36,000 of up to 18 lines against the same cart shuffled or split into single items, and 3,500 without floors against the build from before floors. Odd JSON in `floor_cents`, the largest carts with floors, a list cut short, and a new list and then SIGTERM with 300 hard calls open under one id. No receipt saved more than the brute force allows, no finished one could be bettered, carts without floors got the same receipts as before, and every call got one reply.

Amounts below are in cents. README.md says that floors make a cart harder, and these replies do say that they're unfinished. They count as bugs because a plain cart takes over a minute where a millisecond would do.

### Bugs, both since fixed
1. **With floors, a cart of three lines under two bundles gets a fifth of its discount, even after a minute.** The list has `three`, any 3 of `a`, `b` and `c` for 3,600, and `six`, any 6 of them for 4,800. The cart has 12 `a` at 1,600 with a floor of 1,400, 12 `b` at 800, and 12 `c` at 1,000 with a floor of 1,000. It should save 12,000: six sets of `six` are worth that, and it's all that lies above the floors. The server finds that in about 1 ms if `three` is taken off the list, or if the floors are left out. With both, and a deadline of 100 ms, it saved 2,400 or 3,600, so **one more offer on the list cost the shopper up to $96**. It needed 500 ms to finish. With 36 of each it should save 36,000, and it saved 7,200, unfinished, at a deadline of 60,000 ms.
2. **A loaf that no promotion covers stops a cart with floors from finishing.** Take 24 different wines, one of each, at 1,000, 1,050 and so on to 2,150, each with a floor 100 below its price. The list has any 3 of them for 2,400, and any 6 for 4,500. That saves 2,400 and finishes in 1 ms. Add a `bread` at 400, which can't change the answer, so it should take about as long. It held a core until its deadline of 60,000 ms, and came back unfinished, though with the right discount. So did 30 such wines and the bread, with 25% off the wines in place of the second bundle.

### For the owner to decide
Each of these is allowed by README.md or NOTES.md, and could still hurt.
- **Stacked promotions move a floored item's discount onto other goods, until those are free.** (Since fixed for percentages.) Under 25% and 10% off everything, four `whisky` at 2,000 with a floor of 1,900 make a `bread` at 400 free. Alone it would save 140. The ticket asks both that a floor works as zero does when stacked, and that the bottle's forbidden discount doesn't come off the bread.
- **A bundle does the same across its sets.** Under any 3 for 1,500, three wines at 500 save nothing. Add three at 800 with a floor of 800, and the cheap ones cost 200 each. The best answer in bug 1 gives away every `b` in this way.
- **What's moved piles up on one line, chosen by the cart's order.** Take 1,000 off a cart with a `whisky` at 6,000 that's at its floor. Then `gum` at 100, `cheese` at 1,000 and a `tv` at 2,900 save 100, 610 and 290. Listed the other way round, they save 10, 100 and 890. The total is the same, but a refund of one line isn't.
- **An unfinished receipt can be far from the best, and README.md doesn't say how far.** Of 35,000 carts of 6 to 24 wines with floors, under one to three promotions at 100 ms, 455 didn't finish. For 204 of those, another order of lines or more time saved more, by up to $36.
- **A few very large carts with floors get other shoppers refused.** Six carts of 500 lines and 10,000 items were open, under 48 nested offers of 2% off. Of 132 one-line calls at 20 ms, 79 got `no_time`. Without the floors, none of 454 did.
- **An item whose shelf price is below its floor is sold at that price, with no warning.** A `whisky` at 1,800 with a floor of 1,900 costs 1,800, which a minimum price law would forbid.
- **Rounding each item can double a percentage on very cheap goods.** 50% off 10,000 items at 1 cent makes them all free.
- **A new list that's too large for memory ends the server,** though the last good list could have stayed. With `STET_MEMORY=256M`, renaming a list of 65 MB into place made it exit with 101.

## 2027-01-07, second review of the same code
This looked where the last review didn't: long lines, carts without floors, each promotion's shares, and the connection. That review's two bugs were still open.

Tried on the built server: 35,000 carts with up to 48 of an item, with and without floors, each against the same cart with an item or a promotion taken away, a tighter limit or one more exclusion. All 248,000 of those receipts were checked for each promotion's terms, worth and spread. One line under several bundles, against an exact answer. Lists with misspelled, misplaced or repeated fields, and lists replaced through links, rewritten in place, or removed and put back. 3,000 connections at once, 1.2 million calls on one, half-closed and stalled connections, and bursts. No receipt broke a rule, no finished one could be bettered, memory stayed level, and every good list was taken up.

Amounts below are in cents. These replies do say that they're unfinished.

### Bugs, both since fixed
1. **One line under ordinary multi-buy prices is overcharged, even after a minute.** The list has three bundles of `shirt`: 3 for 4,800, 4 for 6,200 and 5 for 7,500. It has no limits or groups, and the cart is one line of `shirt` at 2,000, with no floor. 32 shirts should save 15,500, by five sets of 5, one of 4 and one of 3. At a deadline of 100 ms they saved 15,000, so **the shopper paid $5 too much**. So did 37, 42 and every fifth quantity up to 127. Finishing took 1 to 2 s for 52 shirts and 32 s for 102, though 100 took 1 ms. 152 should save 75,500, and saved 75,000 at a deadline of 60,000 ms. A table of the best saving for each quantity gives all of these in under a millisecond, and README.md doesn't name such a cart as hard.
   - With 2 for 3,400 on the list too, 21 shirts didn't finish in 100 ms, and 61 took 35 s.
   - Two bundles are enough. Without the 5 for 7,500, 1,002 shirts should save 450,600, and saved 450,000 at 60,000 ms.
   - It isn't only one SKU. 400 each of `a` at 1,200, `b` at 1,000 and `c` at 600, under any 3 for 2,400 and any 6 for 4,500, were unfinished at 60,000 ms.
2. **The last review's loaf stops a cart without floors from finishing too.** Take 36 different wines, one of each, at 1,000, 1,050 and so on to 2,750. The list has any 3 of them for 2,000, and a coupon for 50% off them, whose code is in the cart. That makes them all free, and finishes in 1 ms. Add a `bread` at 400 that nothing covers, and it should take about as long. It held a core until its deadline of 60,000 ms, and came back unfinished, though with the right discount. README.md only warns of this for many overlapping promotions, and here there are two.

### For the owner to decide
Each of these is allowed by README.md or NOTES.md, and could still hurt.
- **In a burst, easy carts are cut off long before their deadline, and pay more.** (Since fixed.) Under bug 1's list, 12 shirts save 5,500 and finish in 2 ms. Send 2,000 such calls at once with a deadline of 60,000 ms. All were answered within half a second, and 1,232 of them saved only 5,400, unfinished. A core holds 256 searches and ends one to take another, though a connection may have 4,096 calls open. So a longer deadline doesn't help.
- **A coupon can be shown as used when it gains the shopper nothing.** List a coupon for 1,000 off and then 25% off everything, and buy a `whisky` at 2,000 with a floor of 1,900. It saves 100 with or without the code, but with it the receipt credits the 100 to the coupon. A checkout would then mark a $10 coupon as spent. Listed the other way round, the coupon is left off.
- **A client that sends a large batch before it reads loses the batch.** README.md says to send as many calls as you like without waiting, and no document says that the server stops reading 16 MiB ahead. 500 calls of 500 lines were all answered. With 1,200, which is 29 MB, both sides waited for 60 s, and the connection was reset with 5 replies received.
- **Changing the list often can end the server, if calls have long deadlines.** A replaced list is kept until its calls' deadlines, even if they were answered at once. With `STET_MEMORY=1G` and five easy calls a second at 60,000 ms, a list of 6.5 MB was replaced every 2 s. The server exited with 101 at the tenth. With deadlines of 100 ms it came through 25, in under 300 MB.
