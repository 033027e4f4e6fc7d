// These run the exhaustive search by itself. On a small cart the climb would often find the best
// combination first, and hide one that this search had missed.
import ./cart { Cart }
import ./climb
import ./model
import ./pricing
import ./promotions { Promotion }
import ./samples { list_of, random_case }

// With `forgets`, it takes one step at a time and remembers no ceilings.
fn best_found(cart: Cart, promotions: [Promotion], forgets: Bool = false) -> Int {
  list = list_of(promotions)
  contest = Contest.new(list, cart)
  var search = Exhaustive.new(contest), best = 0
  while not search.is_finished() {
    var work = if forgets { 1 } else { 10_000 }
    found = search.next(contest, best, edit work, if forgets { 0 } else { 1 << 20 }) else continue
    best = max(best, pricing.price(list, cart, contest.picks(found.lots)).discount())
  }

  best
}

test "it finds what trying everything finds" {
  set_time_limit(120s)
  for seed in 0..3000 {
    (cart, promotions) = random_case(seed, items: 1 + seed % 5, promotion_count: 2 + seed % 3)
    expect (seed, best_found(cart, promotions)) == (seed, model.best_discount(cart, promotions))
  }
}

test "on larger carts, remembering changes nothing, and the climb never does better" {
  set_time_limit(120s)
  for seed in 0..500 {
    (cart, promotions) = random_case(seed, items: 8, promotion_count: 5)
    best = best_found(cart, promotions)
    expect (seed, best) == (seed, best_found(cart, promotions, forgets: true))

    list = list_of(promotions)
    contest = Contest.new(list, cart)
    var rival = climb.start(contest).0
    for _ in 0..10 {
      proposal = rival.next(contest) else break
      expect pricing.price(list, cart, contest.picks(proposal.lots)).discount() <= best
    }
  }
}
