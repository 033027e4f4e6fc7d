// The search for one cart's best combination. A climb finds good ones early, and an exhaustive
// search finds the rest and shows when there's none better.
import ./cart { Cart }
import ./climb { Climb }
import ./contest { Contest, Loss, Proposal }
import ./exhaustive { Exhaustive }
import ./pricing { Pricing }
import ./promotions { PromotionList }
import ./receipt { Receipt }
import ./rules

pub type Search {
  pub readonly list: Frozen<PromotionList>,
  pub readonly cart: Cart,
  contest: Contest,
  climb: Climb,
  exhaustive: Exhaustive,
  proposal_work: Int,  // roughly what it takes to make one proposal
  room: Int,           // the most that could come off the cart
  best: Pricing,
  pub readonly discount: Int,  // the discount of `best`
}
  // A search keeps the list that it began with, and more time never makes its discount smaller.
  claim every method { identical(@list, old @list) and @discount >= old @discount }
  claim every method { @cart == old @cart }
  claim @discount == @best.all_shares()
  claim @best.is_valid(@list.value, @cart)

pub fn Search.new(take list: Frozen<PromotionList>, take cart: Cart) -> Search {
  claim identical(result.list, old list) and result.cart == old cart

  contest = Contest.new(list.value, cart)
  (started, guess) = climb.start(contest)
  best = price(list.value, cart, contest, guess)
  Search {
    climb: started,
    exhaustive: Exhaustive.new(contest, contest.loss(guess, best)),
    proposal_work: 10 * contest.rows.sum(row => 1 + row.slots.size)
      + contest.groups.sum(group => group.members.size),
    room: cart.room(),
    contest,
    discount: best.discount(),
    best,
    list,
    cart,
  }
}

// Whether the best combination so far is the best that there is.
pub fn Search.is_finished(self) -> Bool { @exhaustive.is_finished() or @discount == @room }

// Searches for about `work` units, each a few nanoseconds, while it remembers about `memory` bytes.
pub fn Search.advance(edit self, work: Int, memory: Size) {
  var left = work / 2
  while not @is_finished()
      and @exhaustive.next(@contest, @discount, edit left, memory) is some(found) {
    @exhaustive.learn(@consider(found, edit left))
  }

  left = work / 2
  while left > 0 and not @is_finished() and @climb.next(@contest) is some(found) {
    left -= @proposal_work
    if found.worth > @discount { _ = @consider(found, edit left) }
  }
}

// Keeps a proposal if it's the best yet, and takes what that cost from `work`.
fn Search.consider(edit self, proposal: Proposal, edit work: Int) -> Loss {
  work -= 5 * @proposal_work
  priced = price(@list.value, @cart, @contest, proposal)
  loss = @contest.loss(proposal, priced)
  if priced.discount() > @discount {
    @discount = priced.discount()
    @best = priced
  }

  loss
}

fn price(list: PromotionList, cart: Cart, contest: Contest, proposal: Proposal) -> Pricing {
  claim result.is_valid(list, cart)

  pricing.price(list, cart, contest.picks(proposal.lots)) catch _ {
    panic("the search proposed an invalid combination")
  }
}

// The best receipt so far.
pub fn Search.receipt(self) -> Receipt {
  claim result.list == @list.version and result.discount_cents == @discount
  claim rules.is_valid(@list.value, @cart, result)

  receipt.of(@list.value, @best)
}
