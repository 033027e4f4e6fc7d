// The search for one section's best combination. A climb finds good ones early, and an exhaustive
// search finds the rest and shows when there's none better.
import ./climb { Climb }
import ./contest { Contest, Loss, Proposal }
import ./exhaustive { Exhaustive }
import ./pricing { Pick, Pricing }
import ./promotions { PromotionList }
import ./sections { Section }

pub type SectionSearch {
  section: Section,
  contest: Contest,
  climb: Climb,
  exhaustive: Exhaustive,
  proposal_work: Int,             // roughly what it takes to make one proposal
  pricing_work: Int,              // and to price it
  room: Int,                      // the most that could come off the section
  pub readonly best: List<Pick>,  // by the lines of the whole cart
  pub readonly discount: Int,     // the discount of `best`
}

// A section's first guess. Those of a cart are priced together, before their searches begin.
pub type Guess { section: Section, contest: Contest, climb: Climb, proposal: Proposal }

pub fn Guess.new(list: PromotionList, take section: Section) -> Guess {
  contest = Contest.new(list, section.cart, section.roles)
  (started, proposal) = climb.start(contest)
  Guess { section, contest, climb: started, proposal }
}

// These are by the lines of the whole cart.
pub fn Guess.picks(self) -> List<Pick> { @section.in_whole_cart(@contest.picks(@proposal.lots)) }

// `whole` prices all the cart's guesses. Its `out_of_room` is worked out once for them all.
pub fn SectionSearch.new(
  take guess: Guess,
  whole: Pricing,
  out_of_room: Set<Size>,
) -> SectionSearch {
  best = guess.picks()
  Guess { section, contest, climb: started, proposal } = take guess
  discount = section.discount_in(whole)
  members = contest.groups.sum(group => group.members.size)
  SectionSearch {
    climb: started,
    exhaustive: Exhaustive.new(contest, contest.loss(proposal, discount, out_of_room)),
    proposal_work: 10 * contest.rows.sum(row => 1 + row.slots.size) + members,
    pricing_work: 50 * contest.rows.sum(row => row.lines.size * (1 + row.slots.size)) + 5 * members,
    room: section.cart.room(),
    section,
    contest,
    best,
    discount,
  }
}

// Whether the best combination so far is the best that there is.
pub fn SectionSearch.is_finished(self) -> Bool { @exhaustive.is_finished() or @discount == @room }

// Searches for about `work` units, and returns how many are left because it finished.
pub fn SectionSearch.advance(edit self, list: PromotionList, work: Int, memory: Size) -> Int {
  var left = work / 2
  while not @is_finished()
      and @exhaustive.next(@contest, @discount, edit left, memory) is some(found) {
    @exhaustive.learn(@consider(list, found, edit left))
  }

  left = if @is_finished() { left + work / 2 } else { work / 2 }
  while left > 0 and not @is_finished() and @climb.next(@contest) is some(found) {
    left -= @proposal_work
    if found.worth > @discount { _ = @consider(list, found, edit left) }
  }

  if @is_finished() { left } else { 0 }
}

// Keeps a proposal if it's the best yet, and takes what that cost from `work`.
fn SectionSearch.consider(
  edit self,
  list: PromotionList,
  proposal: Proposal,
  edit work: Int,
) -> Loss {
  work -= @pricing_work
  picks = @contest.picks(proposal.lots)
  priced = pricing.price_or_panic(list, @section.cart, picks)
  if priced.discount() > @discount {
    @discount = priced.discount()
    @best = @section.in_whole_cart(picks)
  }

  @contest.loss(proposal, priced.discount(), priced.out_of_room())
}
