// Spreads promotions' discounts over the items that count toward them.
part proofs/spreading

import ./priced_line { PricedLine }

// Where one of a promotion's shares is.
pub data Place { line: Size, group: Size, share: Size }

// What a promotion is worth, and the places that it may go to, each with a weight.
pub data Discount { cents: Size, places: List<Place>, weights: List<Size> }

pub spec fn are_arranged_alike(lines: [PricedLine], others: [PricedLine]) -> Bool {
  lines.size == others.size and every at, line in lines { line.is_arranged_like(others[at]) }
}

// All that a promotion has taken off the lines.
pub spec fn given_by(lines: [PricedLine], promotion: Int) -> Int {
  lines.sum(line => line.given_by(promotion))
}

pub spec fn is_place_of(lines: [PricedLine], promotion: Int, place: Place) -> Bool {
  lines.get(place.line) is some(line)
    and line.groups.get(place.group) is some(group)
    and group.shares.get(place.share) is some(share)
    and share.promotion == promotion
}

pub spec fn have_own_places(lines: [PricedLine], discounts: Map<Size, Discount>) -> Bool {
  every promotion, discount in discounts {
    every place in discount.places { is_place_of(lines, promotion, place) }
  }
}

pub spec fn worth_of(discounts: Map<Size, Discount>, promotion: Size) -> Int {
  discounts.get(promotion)?.cents else 0
}

// Each discount is split by its weights. What doesn't fit on an item moves to the promotion's other
// items, as far as their shares' limits, and is only lost if no rearrangement has room for it. So
// the total doesn't depend on the promotions' order, and one more item can't lower it, which the
// search relies on.
pub fn spread(edit lines: [PricedLine], discounts: Map<Size, Discount>) {
  proved require have_own_places(lines, discounts)
  claim are_arranged_alike(lines, old lines)

  // However its shares are moved about, no promotion gives more than it's worth.
  claim every each: Size {
    given_by(lines, each) <= given_by(old lines, each) + worth_of(discounts, each)
  }

  var left_over = List<(Size, Size)>()
  for promotion, discount in discounts {
    invariant every each: Size {
      given_by(lines, each) + owed_to(each, left_over)
        <= given_by(old lines, each) + cents_if(not _rest.has(each), worth_of(discounts, each))
    }

    if discount.cents == 0 { continue }
    left_over.push((promotion, place_by_weight(edit lines, proof_only(promotion), discount)))
  }

  var stuck = Set<Size>()
  for at, (promotion, cents) in left_over {
    invariant every each: Size {
      given_by(lines, each) + owed_to(each, left_over[at..])
        <= given_by(old lines, each) + worth_of(discounts, each)
    }

    place_rest(edit lines, discounts, promotion, cents, edit stuck)
  }
}

// Returns what didn't fit.
fn place_by_weight(
  edit lines: [PricedLine],
  promotion: ProofOnly<Size>,
  discount: Discount,
) -> Size {
  proved require every place in discount.places { is_place_of(lines, promotion, place) }
  claim gains_at_most(lines, old lines, promotion, discount.cents - result)

  var left: Size = discount.cents
  for index, cents in split(discount.cents, discount.weights) {
    invariant gains_at_most(lines, old lines, promotion, discount.cents - left)

    place = discount.places[index]
    left -= lines[place.line].give(place.group, place.share, cents)
  }

  left
}

// Places as much of `cents` as it can make room for.
fn place_rest(
  edit lines: [PricedLine],
  discounts: Map<Size, Discount>,
  promotion: Size,
  cents: Size,
  edit stuck: Set<Size>,
) {
  proved require have_own_places(lines, discounts)
  claim gains_at_most(lines, old lines, promotion, cents)

  var left: Size = cents
  while left > 0 and find_room(lines, discounts, promotion, edit stuck) is some(chain) {
    invariant gains_at_most(lines, old lines, promotion, cents - left)

    left -= send_along(edit lines, discounts, chain, left)
  }
}

// Splits an amount in proportion to the weights, carrying each fraction of a cent to the next
// share.
pub fn split(cents: Size, weights: [Size]) -> List<Size> {
  require weights.sum() > 0
  claim result.size == weights.size and result.sum() == cents

  whole = weights.sum()
  var shares = List<Size>(), carry: i128 = 0
  for at, weight in weights {
    invariant 0 <= carry < whole and shares.size == at
    invariant shares.sum() * whole + carry == cents * weights[..at].sum()

    due = i128(cents) * weight + carry
    shares.push(Size(due / whole))
    carry = due % whole
  }

  shares
}

fn places_of(discounts: Map<Size, Discount>, promotion: Size) -> [Place] {
  (discounts.get(promotion) else panic("every share has a discount")).places
}

// Finds the shortest chain of promotions from `start`, in which each can displace the next and the
// last has room. This is the breadth-first search of the Edmonds-Karp algorithm for maximum flow.
// If there's no chain, none of the promotions that it met will ever have one, so they're `stuck`.
fn find_room(
  lines: [PricedLine],
  discounts: Map<Size, Discount>,
  start: Size,
  edit stuck: Set<Size>,
) -> List<Size>? {
  claim if result is some(chain) { chain.first() == start }

  var queue: List<Size> = [start], next: Size = 0
  var displaced_by = Map<Size, Size>(), seen_groups = Set<(Size, Size)>()
  while queue.get(next) is some(promotion) {
    next += 1
    if stuck.has(promotion) { continue }
    for place in places_of(discounts, promotion) {
      invariant lead_back_to(start, displaced_by, queue)
        and (promotion == start or displaced_by.has(promotion))

      if lines[place.line].headroom(place.group, place.share) == 0 { continue }
      if not seen_groups.add((place.line, place.group)) { continue }
      if lines[place.line].room(place.group) > 0 { return chain_to(promotion, displaced_by) }
      for share in lines[place.line].groups[place.group].shares {
        if share.cents > 0 and share.promotion != start and not displaced_by.has(share.promotion) {
          displaced_by[share.promotion] = promotion
          queue.push(share.promotion)
        }
      }
    }
  }

  stuck.extend(queue)
  none
}

fn chain_to(last: Size, displaced_by: Map<Size, Size>) -> List<Size> {
  claim result.first() is some(first)
    and not displaced_by.has(first)
    and (first == last or any _, each in displaced_by { each == first })

  var chain: List<Size> = [last]
  while displaced_by.get(chain[chain.size - 1]) is some(earlier) { chain.push(earlier) }

  chain.reversed()
}

// Each promotion in the chain takes over the same amount of the next one's shares, and the last
// makes that up where it has room. Returns the amount, which is as much of `cents` as can go this
// way.
fn send_along(
  edit lines: [PricedLine],
  discounts: Map<Size, Discount>,
  chain: [Size],
  cents: Size,
) -> Size {
  proved require have_own_places(lines, discounts)
  claim gains_at_most(lines, old lines, chain[0], result)

  ends = places_of(discounts, chain[chain.size - 1])
  var amount: Size =
    min(cents, ends.sum(place => lines[place.line].room_for(place.group, place.share)))
  for link in 1..chain.size {
    places = places_of(discounts, chain[link - 1])
    amount = min(amount, places.sum(place => up_for_taking(lines, place, chain[link])?.1 else 0))
  }

  // Each promotion makes up only what was taken from it, so none but the first can gain.
  var owed: Size = amount
  for link in 1..chain.size {
    invariant are_arranged_alike(lines, old lines)
    invariant every each: Size {
      given_by(lines, each) + cents_if(each == chain[link - 1], owed)
        <= given_by(old lines, each) + cents_if(each == chain[0], amount)
    }

    owed = take_over(edit lines, discounts, chain[link - 1], chain[link], owed)
  }

  spec before = lines
  spec due = owed
  for place in ends {
    invariant gains_at_most(lines, before, chain[chain.size - 1], due - owed)

    owed -= lines[place.line].give(place.group, place.share, owed)
  }

  amount
}

// Moves up to `cents` of the shares of `loser` to `taker`, in the groups that they have in common.
// Returns how much it took.
fn take_over(
  edit lines: [PricedLine],
  discounts: Map<Size, Discount>,
  taker: Size,
  loser: Size,
  cents: Size,
) -> Size {
  proved require have_own_places(lines, discounts)
  claim result <= cents and has_moved(lines, old lines, taker, loser, result)

  var taken: Size = 0
  for place in places_of(discounts, taker) {
    invariant taken <= cents and has_moved(lines, old lines, taker, loser, taken)

    (share, most) = up_for_taking(lines, place, loser) else continue
    moved: Size = min(cents - taken, most)
    lines[place.line].take_back(place.group, share, moved)
    _ = lines[place.line].give(place.group, place.share, moved)
    taken += moved
  }

  taken
}

// The position of another promotion's share in the same group as a place, and how much of it that
// place could take over.
fn up_for_taking(lines: [PricedLine], place: Place, promotion: Size) -> (Size, Size)? {
  shares = lines[place.line].groups[place.group].shares
  position = try shares.find_where(share => share.promotion == promotion)
  (position, min(shares[position].cents, lines[place.line].headroom(place.group, place.share)))
}
