// The search for one cart's best combination. Its sections take turns, and the best of each are
// priced together.
import ./cart { Cart }
import ./pricing { Pick, Pricing }
import ./promotions { PromotionList }
import ./receipt { Receipt }
import ./rules
import ./section_search { Guess, SectionSearch }
import ./sections { Sure }

pub type Search {
  pub readonly list: Frozen<PromotionList>,
  pub readonly cart: Cart,
  sure: Sure,
  unfinished: Deque<SectionSearch>,
  settled: List<Pick> = [],  // the best of the finished sections
  best: Pricing,
  pub readonly discount: Int,  // the discount of `best`
}
  // A search keeps the list that it began with, and more time never makes its discount smaller.
  claim every method { identical(@list, old @list) and @discount >= old @discount }
  claim every method { @cart == old @cart }
  claim @discount == @best.all_shares()
  claim @best.is_valid(@list.value, @cart)

pub fn Search.new(take list: Frozen<PromotionList>, take cart: Cart) -> Search {
  claim identical(result.list, old list) and result.cart == old cart

  (divided, sure) = sections.divide(list.value, cart)
  var guesses = List<Guess>(), unfinished = Deque<SectionSearch>()
  for section in take divided { guesses.push(Guess(list.value, section)) }

  picks = sure.complete(list.value, cart, guesses.flat_map(guess => guess.picks()))
  best = pricing.price_or_panic(list.value, cart, picks)
  out_of_room = best.out_of_room()
  for guess in take guesses {
    unfinished.push_back(SectionSearch(guess, best, out_of_room))
  }

  Search { sure, unfinished, discount: best.discount(), best, list, cart }
}

// Whether the best combination so far is the best that there is.
pub fn Search.is_finished(self) -> Bool { @unfinished.is_empty() }

// Searches for about `work` units, each a few nanoseconds, while it remembers about `memory` bytes.
pub fn Search.advance(edit self, work: Int, memory: Size) {
  var left = work, is_better = false
  while left > 0 {
    var section = @unfinished.pop_front() else break
    before = section.discount
    left = section.advance(@list.value, left, memory / (@unfinished.size + 1))
    if section.discount > before { is_better = true }
    if section.is_finished() {
      @settled.extend(section.best)
    } else {
      @unfinished.push_back(section)
    }
  }

  if not is_better { return }
  var picks = copy @settled
  for section in @unfinished { picks.extend(section.best) }

  picks = @sure.complete(@list.value, @cart, picks)
  priced = pricing.price_or_panic(@list.value, @cart, picks)
  if priced.discount() <= @discount { panic("sections' discounts add up") }
  @discount = priced.discount()
  @best = priced
}

// The best receipt so far.
pub fn Search.receipt(self) -> Receipt {
  claim result.list == @list.version and result.discount_cents == @discount
  claim rules.is_valid(@list.value, @cart, result)

  receipt.of(@list.value, @best)
}
