// Lemmas for the claims about what a store is spared.
part of rules

proof fn is_shown_if_it_saves(savings: [Saving], promotion: Promotion) {
  claim saved_in(savings, promotion) == 0 or any saving in savings { saving.id == promotion.id }
}

proof fn two_count(ids: [Name], a: Name, b: Name, is_shown: fn(Name) -> Bool) {
  require a != b
  claim ids.count(is_shown) >= Int(ids.has(a) and is_shown(a)) + Int(ids.has(b) and is_shown(b))

  if not ids.is_empty() { two_count(ids[..ids.size - 1], a, b, is_shown) }
}

proof fn no_more_than_the_dearest(tallies: [Tally], percent: Int, top_price: Int) {
  require percent >= 0,
    every tally in tallies { tally.quantity >= 0 and 0 <= tally.unit_cents <= top_price }
  claim tallies.sum(
    tally => tally.quantity * min(rounded_percent(percent, tally.unit_cents), tally.above_floor)
  ) <= item_count(tallies) * rounded_percent(percent, top_price)

  if tallies.last() is some(last) {
    no_more_than_the_dearest(tallies[..tallies.size - 1], percent, top_price)
  }
}
