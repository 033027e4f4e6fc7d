# Reviews

## 2027-01-06, independent review
Tried on the built server: 29,000 small carts against a brute force written from README.md, and 150,000 against the same cart shuffled or split into single items. Odd and largest JSON in calls and lists. SIGTERM at each stage of a line and during a stream of calls. Reloads under traffic, 4,096 of the largest calls, a reset with all of those open, one CPU, and memory limits from 64 MB. No receipt broke a rule, no finished one could be bettered, and every call that was read got one reply.

### Bugs, both since fixed
1. **Replacing a large list makes other shoppers' replies late, or prices them in full.** With 20,000 coupons of 200 SKUs each in effect, send a one-line cart every 5 ms with a deadline of 20 ms, and replace the list. Each should be finished and on time, as they are before and after (rule 6). About 25 were late, by up to 140 ms. On two cores, if a hard call was still open under the old list, 30 came back at full price just after it ended.
2. **A free-item coupon on an item that's also on sale stops an easy cart from finishing.** Take 8 departments, each with "any 4 for $3" and six different $1 items in the cart, and one $3 tea at 10% off. That finishes in 1 ms. Add a coupon for 100% off the tea, and it should take about as long. It held a core until its 20 s deadline, and came back unfinished. Of 60 random 80-line grocery carts at 200 ms, all finished without such a coupon and none with it, and some lost savings elsewhere in the cart.

### For the owner to decide
- **Should tiers stack on different items?** $150 of goods got both "$5 off $50" and its rival "$15 off $100". This is NOTES.md's first question.
- **Should a percentage be rounded once for a line, and not for each item?** 100 items at one cent were free at 50% off.
- **Should deadlines count from a call's arrival?** They count from when it's read, and leave out the time to send large replies. The last of 4,096 calls of 500 lines came 1 to 2 s after its deadline, counted from the burst's start.
- **Are deadlines under 30 ms needed while a very large list is reloaded?** Since the fix, taking up a list of 66 MB still holds up a few replies, usually by about 10 ms, and by 33 ms at the worst that was seen.
- **How much memory will it have?** Thousands of open 500-line calls took 0.6 to 3.4 GB. Under a lower limit, workers lose their searches before any call is refused as `busy`. Even 60 hard calls did that at 128 MB.
- **Can anyone but the checkout reach it?** 64 KB of blank lines on another connection held up the checkout's replies for 30 ms, and can be sent again at once.
