// Improves on the greedy guess by trying it with the contenders in other orders. On a large cart
// that finds good combinations long before the exhaustive search would reach them.
import random
import ./contest { Contest, Proposal }
import ./greedy

const tries_per_contender = 100  // It gives up after this many without an improvement.

pub type Climb {
  order: List<Size>,
  worth: Int,  // of the proposal for `order`
  fruitless_tries: Int = 0,
  rng: random.Rng = random.new(0),  // The seed is fixed, so a cart is always searched the same way.
}

// Also returns the first guess.
pub fn start(contest: Contest) -> (Climb, Proposal) {
  order = greedy.first_order(contest)
  guess = greedy.propose(contest, order)
  (Climb { order, worth: guess.worth }, guess)
}

// Moves one contender to another position in the order, and keeps it there unless that's worse.
// Returns that order's proposal, or none once it has given up.
pub fn Climb.next(edit self, contest: Contest) -> Proposal? {
  if @order.size < 2 or @fruitless_tries >= tries_per_contender * @order.size { return none }

  var order = copy @order
  moved = order.remove(@rng.below(@order.size))
  order.insert(@rng.below(@order.size), moved)
  proposal = greedy.propose(contest, order)
  @fruitless_tries = if proposal.worth > @worth { 0 } else { @fruitless_tries + 1 }
  if proposal.worth >= @worth {
    @order = order
    @worth = proposal.worth
  }

  proposal
}
