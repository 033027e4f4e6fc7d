// The search for one cart's best combination.
import ./cart { Cart }
import ./contest { Contest }
import ./greedy { Proposal }
import ./pricing { Pricing }
import ./promotions { PromotionList }
import ./receipt { Receipt }

pub type Search {
  pub readonly list: Frozen<PromotionList>,
  cart: Cart,
  contest: Contest,
  best: Pricing,
  pub readonly discount: Int = 0,  // the discount of `best`
}

pub fn Search.new(take list: Frozen<PromotionList>, take cart: Cart) -> Search {
  var search = Search {
    contest: Contest.new(list.value, cart),
    best: Pricing.full_price(cart),
    list,
    cart,
  }

  search.consider(greedy.propose(search.contest, greedy.first_order(search.contest)))
  search
}

fn Search.consider(edit self, proposal: Proposal) {
  if proposal.worth <= @discount { return }
  priced = pricing.price(@list.value, @cart, @contest.picks(proposal.lots)) catch _ {
    panic("the search proposed an invalid combination")
  }

  if priced.discount() > @discount {
    @discount = priced.discount()
    @best = priced
  }
}

// The best receipt so far.
pub fn Search.receipt(self) -> Receipt { receipt.of(@list.value, @best) }
