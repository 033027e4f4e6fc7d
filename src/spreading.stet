// Spreads promotions' discounts over the items that count toward them.
import ./priced_line { PricedLine, Share }

// Where one of a promotion's shares is.
pub data Place { line: Size, group: Size, share: Size }

// What a promotion is worth, and the places that it may go to, each with a weight.
pub data Discount { cents: Size, places: List<Place>, weights: List<Size> }

// Each discount is split by its weights. What doesn't fit on an item moves to the promotion's other
// items, and is only lost if no rearrangement has room for it. So the total doesn't depend on the
// promotions' order, and one more item can't lower it, which the search relies on.
pub fn spread(edit lines: [PricedLine], discounts: Map<Size, Discount>) {
  var left_over = List<(Size, Size)>()
  for promotion, discount in discounts {
    if discount.cents == 0 { continue }
    var left: Size = discount.cents
    for index, cents in split(discount.cents, discount.weights) {
      place = discount.places[index]
      left -= lines[place.line].give(place.group, place.share, cents)
    }

    left_over.push((promotion, left))
  }

  for (promotion, cents) in left_over {
    var left: Size = cents
    while left > 0 and find_room(lines, discounts, promotion) is some(route) {
      left -= send_along(edit lines, route, left)
    }
  }
}

// Splits an amount in proportion to the weights, carrying each fraction of a cent to the next
// share.
fn split(cents: Size, weights: [Size]) -> List<Size> {
  require weights.sum() > 0
  claim result.size == weights.size and result.sum() == cents

  whole = weights.sum()
  var shares = List<Size>(), carry: i128 = 0
  for at, weight in weights {
    invariant 0 <= carry < whole and shares.size == at
    invariant shares.sum() * whole + carry == cents * weights[..at].sum()

    due = i128(cents) * weight + carry
    shares.push(Size(due / whole))
    carry = due % whole
  }

  shares
}

// In a full group, one promotion's share grows as another's shrinks.
data Swap { grows: Place, shrinks: Place }

// Each swap displaces a promotion, which moves on to the next, and the last ends in a place with
// room.
data Route { swaps: List<Swap>, end: Place }

// Finds the shortest route for more of a promotion's discount. This is the breadth-first search of
// the Edmonds-Karp algorithm for maximum flow.
fn find_room(lines: [PricedLine], discounts: Map<Size, Discount>, start: Size) -> Route? {
  var queue: List<Size> = [start], next: Size = 0
  var displaced_by = Map<Size, Swap>(), seen_groups = Set<(Size, Size)>()
  while queue.get(next) is some(promotion) {
    next += 1
    places = (discounts.get(promotion) else panic("every share has a discount")).places
    if places.first_where(place => lines[place.line].room(place.group) > 0) is some(end) {
      return Route { swaps: swaps_leading_to(lines, displaced_by, promotion), end }
    }

    for place in places {
      if not seen_groups.add((place.line, place.group)) { continue }
      for index, share in lines[place.line].groups[place.group].shares {
        if share.cents == 0 or share.promotion == start or displaced_by.has(share.promotion) {
          continue
        }

        displaced_by[share.promotion] = Swap {
          grows: place,
          shrinks: Place { ..place, share: index },
        }

        queue.push(share.promotion)
      }
    }
  }

  none
}

fn swaps_leading_to(lines: [PricedLine], displaced_by: Map<Size, Swap>, last: Size) -> List<Swap> {
  var swaps = List<Swap>(), promotion = last
  while displaced_by.get(promotion) is some(swap) {
    swaps.push(swap)
    promotion = share_at(lines, swap.grows).promotion
  }

  swaps
}

// Returns how much of `cents` the route could take.
fn send_along(edit lines: [PricedLine], route: Route, cents: Size) -> Size {
  var amount: Size = cents
  for swap in route.swaps { amount = min(amount, share_at(lines, swap.shrinks).cents) }

  amount = lines[route.end.line].give(route.end.group, route.end.share, amount)
  for swap in route.swaps {
    edit line = lines[swap.grows.line]
    line.take_back(swap.shrinks.group, swap.shrinks.share, amount)
    _ = line.give(swap.grows.group, swap.grows.share, amount)
  }

  amount
}

fn share_at(lines: [PricedLine], place: Place) -> Share {
  lines[place.line].groups[place.group].shares[place.share]
}
