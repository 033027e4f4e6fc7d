# Reviews

## 2027-01-06, independent review
Tried on the built server: 29,000 small carts against a brute force written from README.md, and 150,000 against the same cart shuffled or split into single items. Odd and largest JSON in calls and lists. SIGTERM at each stage of a line and during a stream of calls. Reloads under traffic, 4,096 of the largest calls, a reset with all of those open, one CPU, and memory limits from 64 MB. No receipt broke a rule, no finished one could be bettered, and every call that was read got one reply.

### Bugs, both since fixed
1. **Replacing a large list makes other shoppers' replies late, or prices them in full.** With 20,000 coupons of 200 SKUs each in effect, send a one-line cart every 5 ms with a deadline of 20 ms, and replace the list. Each should be finished and on time, as they are before and after (rule 6). About 25 were late, by up to 140 ms. On two cores, if a hard call was still open under the old list, 30 came back at full price just after it ended.
2. **A free-item coupon on an item that's also on sale stops an easy cart from finishing.** Take 8 departments, each with "any 4 for $3" and six different $1 items in the cart, and one $3 tea at 10% off. That finishes in 1 ms. Add a coupon for 100% off the tea, and it should take about as long. It held a core until its 20 s deadline, and came back unfinished. Of 60 random 80-line grocery carts at 200 ms, all finished without such a coupon and none with it, and some lost savings elsewhere in the cart.
