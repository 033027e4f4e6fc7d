import ./pricing
import ./samples { list_of, random_case, random_groups, with_limits, with_random_floors }

// The search skips a proposal by its worth, so that mustn't be less than its discount.
test "every proposal is valid, and worth at least what it saves" (seed: u32) {
  (unfloored, promotions) = random_case(seed, 20, 6)
  cart = each(unfloored, with_random_floors(seed, unfloored))
  list = list_of(
    each(promotions, with_limits(seed, cart, promotions)),
    each([], random_groups(seed, promotions)),
  )
  contest = Contest.new(list, cart, list.roles_by_line(cart))
  var climb = start(contest).0
  for _ in 0..10 {
    proposal = climb.next(contest) else break
    expect pricing.price(list, cart, contest.picks(proposal.lots)).discount() <= proposal.worth
  }
}
