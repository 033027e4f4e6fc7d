// Terms for the proof that no promotion gives more than it's worth.
part of spreading

spec fn cents_if(condition: Bool, cents: Int) -> Int {
  if condition { cents } else { 0 }
}

spec fn owed_to(promotion: Int, left_over: [(Size, Size)]) -> Int {
  left_over.sum(((owner, cents)) => cents_if(owner == promotion, cents))
}

// The lines differ only in their cents, and no promotion gives more than before, except that one
// may give up to `cents` more.
spec fn gains_at_most(
  lines: [PricedLine],
  before: [PricedLine],
  promotion: Int,
  cents: Int,
) -> Bool {
  are_arranged_alike(lines, before) and every each: Size {
    given_by(lines, each) <= given_by(before, each) + cents_if(each == promotion, cents)
  }
}

// The same, when `cents` were taken from `loser`, and `taker` may give that much more.
spec fn has_moved(
  lines: [PricedLine],
  before: [PricedLine],
  taker: Int,
  loser: Int,
  cents: Int,
) -> Bool {
  are_arranged_alike(lines, before) and every each: Size {
    given_by(lines, each) + cents_if(each == loser, cents)
      <= given_by(before, each) + cents_if(each == taker, cents)
  }
}

// Following `displaced_by` from a promotion that was reached can only end at `start`.
spec fn lead_back_to(start: Size, displaced_by: Map<Size, Size>, reached: [Size]) -> Bool {
  (every each in reached { each == start or displaced_by.has(each) })
    and every _, each in displaced_by { each == start or displaced_by.has(each) }
}
