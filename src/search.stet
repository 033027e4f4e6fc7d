// The search for one cart's best combination.
import ./cart { Cart }
import ./contest { Contest, Proposal }
import ./exhaustive { Exhaustive }
import ./greedy
import ./pricing { Pricing }
import ./promotions { PromotionList }
import ./receipt { Receipt }

pub type Search {
  pub readonly list: Frozen<PromotionList>,
  cart: Cart,
  contest: Contest,
  exhaustive: Exhaustive,
  pricing_work: Int,  // roughly what it takes to price one proposal
  best: Pricing,
  pub readonly discount: Int = 0,  // the discount of `best`
}

pub fn Search.new(take list: Frozen<PromotionList>, take cart: Cart) -> Search {
  contest = Contest.new(list.value, cart)
  var search = Search {
    exhaustive: Exhaustive.new(contest),
    pricing_work: 50 * contest.rows.sum(row => 1 + row.slots.size),
    contest,
    best: Pricing.full_price(cart),
    list,
    cart,
  }

  search.consider(greedy.propose(search.contest, greedy.first_order(search.contest)))
  search
}

// Whether the best combination so far is the best that there is.
pub fn Search.is_finished(self) -> Bool {
  @exhaustive.is_finished() or @discount == @cart.subtotal()
}

// Searches for about `work` units, each a few nanoseconds, while it remembers about `memory` bytes.
pub fn Search.advance(edit self, work: Int, memory: Size) {
  var left = work
  while not @is_finished()
      and @exhaustive.next(@contest, @discount, edit left, memory) is some(found) {
    left -= @pricing_work
    @consider(found)
  }
}

fn Search.consider(edit self, proposal: Proposal) {
  if proposal.worth <= @discount { return }
  priced = pricing.price(@list.value, @cart, @contest.picks(proposal.lots)) catch _ {
    panic("the search proposed an invalid combination")
  }

  if priced.discount() > @discount {
    @discount = priced.discount()
    @best = priced
  }
}

// The best receipt so far.
pub fn Search.receipt(self) -> Receipt { receipt.of(@list.value, @best) }
