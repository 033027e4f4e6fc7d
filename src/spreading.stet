// Spreads promotions' discounts over the items that count toward them.
part proofs/spreading

import ./priced_line { PricedLine }

// Where one of a promotion's shares is.
pub data Address { line: Size, batch: Size, share: Size }

// What a promotion is worth, and the addresses that it may go to, each with a weight.
pub data Discount { cents: Size, addresses: List<Address>, weights: List<Size> }

pub spec fn are_arranged_alike(lines: [PricedLine], others: [PricedLine]) -> Bool {
  lines.size == others.size and every at, line in lines { line.is_arranged_like(others[at]) }
}

// All that a promotion has taken off the lines.
pub spec fn given_by(lines: [PricedLine], promotion: Int) -> Int {
  lines.sum(line => line.given_by(promotion))
}

pub spec fn is_address_of(lines: [PricedLine], promotion: Int, address: Address) -> Bool {
  lines.get(address.line) is some(line)
    and line.batches.get(address.batch) is some(batch)
    and batch.shares.get(address.share) is some(share)
    and share.promotion == promotion
}

pub spec fn have_own_addresses(lines: [PricedLine], discounts: Map<Size, Discount>) -> Bool {
  every promotion, discount in discounts {
    every address in discount.addresses { is_address_of(lines, promotion, address) }
  }
}

pub spec fn worth_of(discounts: Map<Size, Discount>, promotion: Size) -> Int {
  discounts.get(promotion)?.cents else 0
}

// Each discount is split by its weights. What doesn't fit on an item moves to the promotion's other
// items, as far as their shares' allowances, and is only lost if no rearrangement has room for it.
// So the total doesn't depend on the promotions' order, and one more item can't lower it, which the
// search relies on.
pub fn spread(edit lines: [PricedLine], discounts: Map<Size, Discount>) {
  proved require have_own_addresses(lines, discounts)
  claim are_arranged_alike(lines, old lines)

  // However its shares are moved about, no promotion gives more than it's worth.
  claim every each: Size {
    given_by(lines, each) <= given_by(old lines, each) + worth_of(discounts, each)
  }

  var left_over = List<(Size, Size)>()
  for promotion, discount in discounts {
    invariant every each: Size {
      given_by(lines, each) + owed_to(each, left_over)
        <= given_by(old lines, each) + cents_if(not _rest.has(each), worth_of(discounts, each))
    }

    if discount.cents == 0 { continue }
    left_over.push((promotion, give_by_weight(edit lines, proof_only(promotion), discount)))
  }

  var stuck = Set<Size>()
  for at, (promotion, cents) in left_over {
    invariant every each: Size {
      given_by(lines, each) + owed_to(each, left_over[at..])
        <= given_by(old lines, each) + worth_of(discounts, each)
    }

    give_rest(edit lines, discounts, promotion, cents, edit stuck)
  }
}

// Returns what didn't fit.
fn give_by_weight(
  edit lines: [PricedLine],
  promotion: ProofOnly<Size>,
  discount: Discount,
) -> Size {
  proved require every address in discount.addresses { is_address_of(lines, promotion, address) }
  claim gains_at_most(lines, old lines, promotion, discount.cents - result)

  var left: Size = discount.cents
  for index, cents in split(discount.cents, discount.weights) {
    invariant gains_at_most(lines, old lines, promotion, discount.cents - left)

    address = discount.addresses[index]
    left -= lines[address.line].give(address.batch, address.share, cents)
  }

  left
}

// Gives as much of `cents` as it can make room for.
fn give_rest(
  edit lines: [PricedLine],
  discounts: Map<Size, Discount>,
  promotion: Size,
  cents: Size,
  edit stuck: Set<Size>,
) {
  proved require have_own_addresses(lines, discounts)
  claim gains_at_most(lines, old lines, promotion, cents)

  var left: Size = cents
  while left > 0 and find_room(lines, discounts, promotion, edit stuck) is some(chain) {
    invariant gains_at_most(lines, old lines, promotion, cents - left)

    left -= send_along(edit lines, discounts, chain, left)
  }
}

// Splits an amount in proportion to the weights, carrying each fraction of a cent to the next
// share.
pub fn split(cents: Size, weights: [Size]) -> List<Size> {
  require weights.sum() > 0
  claim result.size == weights.size and result.sum() == cents

  whole = weights.sum()
  var shares = List<Size>(), carry: i128 = 0
  for at, weight in weights {
    invariant 0 <= carry < whole and shares.size == at
    invariant shares.sum() * whole + carry == cents * weights[..at].sum()

    due = i128(cents) * weight + carry
    shares.push(Size(due / whole))
    carry = due % whole
  }

  shares
}

fn addresses_of(discounts: Map<Size, Discount>, promotion: Size) -> [Address] {
  (discounts.get(promotion) else panic("every share has a discount")).addresses
}

// Finds the shortest chain of promotions from `start`, in which each can displace the next and the
// last has room. This is the breadth-first search of the Edmonds-Karp algorithm for maximum flow.
// If there's no chain, none of the promotions that it met will ever have one, so they're `stuck`.
fn find_room(
  lines: [PricedLine],
  discounts: Map<Size, Discount>,
  start: Size,
  edit stuck: Set<Size>,
) -> List<Size>? {
  claim if result is some(chain) { chain.first() == start }

  var queue: List<Size> = [start], next: Size = 0
  var displaced_by = Map<Size, Size>(), seen_batches = Set<(Size, Size)>()
  while queue.get(next) is some(promotion) {
    next += 1
    if stuck.has(promotion) { continue }
    for address in addresses_of(discounts, promotion) {
      invariant lead_back_to(start, displaced_by, queue)
        and (promotion == start or displaced_by.has(promotion))

      if lines[address.line].headroom(address.batch, address.share) == 0 { continue }
      if not seen_batches.add((address.line, address.batch)) { continue }
      if lines[address.line].room(address.batch) > 0 { return chain_to(promotion, displaced_by) }
      for share in lines[address.line].batches[address.batch].shares {
        if share.cents > 0 and share.promotion != start and not displaced_by.has(share.promotion) {
          displaced_by[share.promotion] = promotion
          queue.push(share.promotion)
        }
      }
    }
  }

  stuck.extend(queue)
  none
}

fn chain_to(last: Size, displaced_by: Map<Size, Size>) -> List<Size> {
  claim result.first() is some(first)
    and not displaced_by.has(first)
    and (first == last or any _, each in displaced_by { each == first })

  var chain: List<Size> = [last]
  while displaced_by.get(chain[chain.size - 1]) is some(earlier) { chain.push(earlier) }

  chain.reversed()
}

// Each promotion in the chain takes over the same amount of the next one's shares, and the last
// makes that up where it has room. Returns the amount, which is as much of `cents` as can go this
// way.
fn send_along(
  edit lines: [PricedLine],
  discounts: Map<Size, Discount>,
  chain: [Size],
  cents: Size,
) -> Size {
  proved require have_own_addresses(lines, discounts)
  claim gains_at_most(lines, old lines, chain[0], result)

  ends = addresses_of(discounts, chain[chain.size - 1])
  var amount: Size =
    min(cents, ends.sum(address => lines[address.line].room_for(address.batch, address.share)))
  for link in 1..chain.size {
    addresses = addresses_of(discounts, chain[link - 1])
    amount =
      min(amount, addresses.sum(address => up_for_taking(lines, address, chain[link])?.1 else 0))
  }

  // Each promotion makes up only what was taken from it, so none but the first can gain.
  var owed: Size = amount
  for link in 1..chain.size {
    invariant are_arranged_alike(lines, old lines)
    invariant every each: Size {
      given_by(lines, each) + cents_if(each == chain[link - 1], owed)
        <= given_by(old lines, each) + cents_if(each == chain[0], amount)
    }

    owed = take_over(edit lines, discounts, chain[link - 1], chain[link], owed)
  }

  spec before = lines
  spec due = owed
  for address in ends {
    invariant gains_at_most(lines, before, chain[chain.size - 1], due - owed)

    owed -= lines[address.line].give(address.batch, address.share, owed)
  }

  amount
}

// Moves up to `cents` of the shares of `loser` to `taker`, in the batches that they have in common.
// Returns how much it took.
fn take_over(
  edit lines: [PricedLine],
  discounts: Map<Size, Discount>,
  taker: Size,
  loser: Size,
  cents: Size,
) -> Size {
  proved require have_own_addresses(lines, discounts)
  claim result <= cents and has_moved(lines, old lines, taker, loser, result)

  var taken: Size = 0
  for address in addresses_of(discounts, taker) {
    invariant taken <= cents and has_moved(lines, old lines, taker, loser, taken)

    (share, most) = up_for_taking(lines, address, loser) else continue
    moved: Size = min(cents - taken, most)
    lines[address.line].take_back(address.batch, share, moved)
    _ = lines[address.line].give(address.batch, address.share, moved)
    taken += moved
  }

  taken
}

// The position of another promotion's share in the same batch as an address, and how much of it the
// share at that address could take over.
fn up_for_taking(lines: [PricedLine], address: Address, promotion: Size) -> (Size, Size)? {
  shares = lines[address.line].batches[address.batch].shares
  position = try shares.find_where(share => share.promotion == promotion)
  (
    position,
    min(shares[position].cents, lines[address.line].headroom(address.batch, address.share)),
  )
}
