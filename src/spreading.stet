// Spreads promotions' discounts over the items that count toward them.
import ./priced_line { PricedLine }

// Where one of a promotion's shares is.
pub data Place { line: Size, group: Size, share: Size }

// What a promotion is worth, and the places that it may go to, each with a weight.
pub data Discount { cents: Size, places: List<Place>, weights: List<Size> }

pub spec fn are_arranged_alike(lines: [PricedLine], others: [PricedLine]) -> Bool {
  lines.size == others.size and every at, line in lines { line.is_arranged_like(others[at]) }
}

// Each discount is split by its weights. What doesn't fit on an item moves to the promotion's other
// items, and is only lost if no rearrangement has room for it. So the total doesn't depend on the
// promotions' order, and one more item can't lower it, which the search relies on.
pub fn spread(edit lines: [PricedLine], discounts: Map<Size, Discount>) {
  claim are_arranged_alike(lines, old lines)

  var left_over = List<(Size, Size)>()
  for promotion, discount in discounts {
    invariant are_arranged_alike(lines, old lines)

    if discount.cents == 0 { continue }
    var left: Size = discount.cents
    for index, cents in split(discount.cents, discount.weights) {
      invariant are_arranged_alike(lines, old lines)

      place = discount.places[index]
      left -= lines[place.line].give(place.group, place.share, cents)
    }

    left_over.push((promotion, left))
  }

  var stuck = Set<Size>()
  for (promotion, cents) in left_over {
    invariant are_arranged_alike(lines, old lines)

    var left: Size = cents
    while left > 0 and find_room(lines, discounts, promotion, edit stuck) is some(chain) {
      invariant are_arranged_alike(lines, old lines)

      left -= send_along(edit lines, discounts, chain, left)
    }
  }
}

// Splits an amount in proportion to the weights, carrying each fraction of a cent to the next
// share.
fn split(cents: Size, weights: [Size]) -> List<Size> {
  require weights.sum() > 0
  claim result.size == weights.size and result.sum() == cents

  whole = weights.sum()
  var shares = List<Size>(), carry: i128 = 0
  for at, weight in weights {
    invariant 0 <= carry < whole and shares.size == at
    invariant shares.sum() * whole + carry == cents * weights[..at].sum()

    due = i128(cents) * weight + carry
    shares.push(Size(due / whole))
    carry = due % whole
  }

  shares
}

fn places_of(discounts: Map<Size, Discount>, promotion: Size) -> [Place] {
  (discounts.get(promotion) else panic("every share has a discount")).places
}

// Finds the shortest chain of promotions from `start`, in which each can displace the next and the
// last has room. This is the breadth-first search of the Edmonds-Karp algorithm for maximum flow.
// If there's no chain, none of the promotions that it met will ever have one, so they're `stuck`.
fn find_room(
  lines: [PricedLine],
  discounts: Map<Size, Discount>,
  start: Size,
  edit stuck: Set<Size>,
) -> List<Size>? {
  var queue: List<Size> = [start], next: Size = 0
  var displaced_by = Map<Size, Size>(), seen_groups = Set<(Size, Size)>()
  while queue.get(next) is some(promotion) {
    next += 1
    if stuck.has(promotion) { continue }
    for place in places_of(discounts, promotion) {
      if not seen_groups.add((place.line, place.group)) { continue }
      if lines[place.line].room(place.group) > 0 { return chain_to(promotion, displaced_by) }
      for share in lines[place.line].groups[place.group].shares {
        if share.cents > 0 and share.promotion != start and not displaced_by.has(share.promotion) {
          displaced_by[share.promotion] = promotion
          queue.push(share.promotion)
        }
      }
    }
  }

  stuck.extend(queue)
  none
}

fn chain_to(last: Size, displaced_by: Map<Size, Size>) -> List<Size> {
  var chain: List<Size> = [last]
  while displaced_by.get(chain[chain.size - 1]) is some(earlier) { chain.push(earlier) }

  chain.reversed()
}

// Each promotion in the chain takes over the same amount of the next one's shares, and the last
// makes that up where it has room. Returns the amount, which is as much of `cents` as can go this
// way.
fn send_along(
  edit lines: [PricedLine],
  discounts: Map<Size, Discount>,
  chain: [Size],
  cents: Size,
) -> Size {
  claim are_arranged_alike(lines, old lines)

  ends = places_of(discounts, chain[chain.size - 1])
  var amount: Size = min(cents, ends.sum(place => lines[place.line].room(place.group)))
  for link in 1..chain.size {
    places = places_of(discounts, chain[link - 1])
    amount = min(amount, places.sum(place => share_of(lines, place, chain[link])?.1 else 0))
  }

  var left: Size = amount
  for place in ends {
    invariant are_arranged_alike(lines, old lines)

    left -= lines[place.line].give(place.group, place.share, left)
  }

  for link in 1..chain.size {
    invariant are_arranged_alike(lines, old lines)

    left = amount
    for place in places_of(discounts, chain[link - 1]) {
      invariant are_arranged_alike(lines, old lines)

      (share, held) = share_of(lines, place, chain[link]) else continue
      moved: Size = min(left, held)
      lines[place.line].take_back(place.group, share, moved)
      left -= lines[place.line].give(place.group, place.share, moved)
    }
  }

  amount
}

// The position and the cents of another promotion's share in the same group as a place.
fn share_of(lines: [PricedLine], place: Place, promotion: Size) -> (Size, Size)? {
  shares = lines[place.line].groups[place.group].shares
  position = try shares.find_where(share => share.promotion == promotion)
  (position, shares[position].cents)
}
