// Decides whether a combination of promotions is valid for a cart, and what it saves. The search
// only proposes combinations, so a mistake there can't put an invalid one on a receipt.
part proofs/pricing

import ./cart { Cart, Cents, Line, Name, Quantity }
import ./priced_line { Allowance, Batch, PricedLine }
import ./promotions {
  Deal, MaxCount, Part, Promotion, PromotionGroup, PromotionList, Reward, Role, is_only_in,
  is_only_part, is_role, percent_of,
}
import ./rules { Tally }
import ./spreading { Address, Discount }

// Some of a line's items, and the positions in the list of the promotions that they count toward.
pub data Pick { line: Size, quantity: Quantity, promotions: List<Size> }

pub type Invalid =
  | too_many_items
  | not_covered
  | rivals
  | incomplete_bundle
  | too_little_spent
  | over_limit

// A cart's lines under a valid combination.
pub type Pricing { pub readonly lines: List<PricedLine> }

pub spec fn Pricing.all_shares(self) -> Int { @lines.sum(line => line.all_shares()) }

pub fn Pricing.discount(self) -> Int {
  claim result == @all_shares()

  @lines.sum(line => line.discount())
}

// The promotions that have an item at its floor, and can take no more off any other. Whatever was
// lost for want of room was lost among these.
pub fn Pricing.out_of_room(self) -> Set<Size> {
  var full = Set<Size>(), with_room = Set<Size>()
  for line in @lines {
    for index, batch in line.batches {
      room = line.room(index)
      for share in batch.shares {
        if room == 0 {
          full.add(share.promotion)
        } else if share.cents < share.allowance {
          with_room.add(share.promotion)
        }
      }
    }
  }

  full.difference(with_room)
}

// These say of a Pricing what the module `rules` says of its receipt.
pub spec fn Pricing.is_valid(self, list: PromotionList, cart: Cart) -> Bool {
  are_lines_of(cart, @lines)
    and (every line in @lines { keeps_to_percentages(list.promotions, line) })
    and @keeps_exclusions(list.promotions)
    and (every group in list.groups { @keeps_to(list.promotions, group) })
    and every position, promotion in list.promotions {
      cents = spreading.given_by(@lines, position)
      cents == 0 or rules.earn(tallies_by_line(@lines, position), promotion, cart.coupons, cents)
    }
}

pub spec fn Pricing.keeps_to(self, promotions: [Promotion], group: PromotionGroup) -> Bool {
  group.promotions.count(id => saves(promotions, @lines, id)) <= group.max_per_cart
}

pub spec fn saves(promotions: [Promotion], lines: [PricedLine], id: Name) -> Bool {
  any position, promotion in promotions {
    promotion.id == id and spreading.given_by(lines, position) > 0
  }
}

pub spec fn tallies_by_line(lines: [PricedLine], promotion: Int) -> [Tally] {
  lines.map(priced => Tally {
    sku: priced.line.sku,
    unit_cents: priced.line.unit_cents,
    above_floor: priced.line.unit_room(),
    quantity: priced.count_toward(promotion),
  })
}

pub spec fn are_lines_of(cart: Cart, lines: [PricedLine]) -> Bool {
  lines.size == cart.lines.size and every at, priced in lines { priced.line == cart.lines[at] }
}

pub spec fn keeps_to_percentages(promotions: [Promotion], priced: PricedLine) -> Bool {
  every batch in priced.batches {
    every position, promotion in promotions {
      rules.is_within_percent(
        promotion.deal.value,
        batch.given_by(position),
        batch.quantity,
        priced.line.unit_cents,
      )
    }
  }
}

pub spec fn Pricing.keeps_exclusions(self, promotions: [Promotion]) -> Bool {
  every line in @lines {
    every batch in line.batches { is_free_of_rivals(promotions, batch) }
  }
}

pub spec fn is_free_of_rivals(promotions: [Promotion], batch: Batch) -> Bool {
  every a, first in promotions {
    every b, second in promotions {
      if batch.counts_toward(a) and batch.counts_toward(b) {
        not rules.exclude_each_other(first, second)
      }
    }
  }
}

// Items that count toward one promotion.
data Counted {
  address: Address,
  part: Size,
  quantity: Quantity,
  unit_cents: Cents,
  unit_room: Cents,
  sku: ProofOnly<Name>,
}

spec fn tallies_of(items: [Counted]) -> [Tally] {
  items.map(item => Tally {
    sku: item.sku,
    unit_cents: item.unit_cents,
    above_floor: item.unit_room,
    quantity: item.quantity,
  })
}

pub fn price(list: PromotionList, cart: Cart, picks: [Pick]) -> Pricing fails Invalid {
  claim if succeeds { result.is_valid(list, cart) }

  var lines = cart.lines.map(line => PricedLine.new(line))
  var discounts = Map<Size, Discount>()
  counted = count_items(list, cart, picks, edit lines)
  for promotion, items in counted {
    invariant spreading.have_own_addresses(lines, discounts)
    invariant are_earned(list, cart, lines, discounts)

    listed = list.promotions[promotion]
    discount = discount_for(listed, items)
    proof earned_by_line(
      items,
      tallies_by_line(lines, promotion),
      listed,
      cart.coupons,
      discount.cents,
    )
    discounts[promotion] = discount
  }

  spec unspread = lines
  spreading.spread(edit lines, discounts)
  proof still_earned(list, cart, unspread, lines, discounts)
  prove every at, line in lines { keeps_to_percentages(list.promotions, line) } by {
    within_allowances(list.promotions, line, unspread[at])
  }

  if lines.any(line => line.batches.any(batch => has_rivals(list, batch))) { fail Invalid.rivals }
  if not list.groups.is_empty() and not list.has_places_for(ids_that_save(list, lines)) {
    fail Invalid.over_limit
  }

  Pricing { lines }
}

// For a combination that the search proposed, which only a bug could make invalid.
pub fn price_or_panic(list: PromotionList, cart: Cart, picks: [Pick]) -> Pricing {
  claim result.is_valid(list, cart)

  price(list, cart, picks) catch _ { panic("the search proposed an invalid combination") }
}

// A promotion that saves nothing isn't on the receipt, and takes up no place in its groups.
fn ids_that_save(list: PromotionList, lines: [PricedLine]) -> List<Name> {
  claim every id: Name {
    if saves(list.promotions, lines, id) { result.has(id) }
  }

  var ids = Set<Name>()
  for at, line in lines {
    invariant every position, promotion in list.promotions {
      ids.has(promotion.id) or spreading.given_by(lines[..at], position) == 0
    }

    for batch in line.batches {
      for share in batch.shares {
        if share.cents > 0 { ids.add(list.promotions[share.promotion].id) }
      }
    }
  }

  ids.keys()
}

fn has_rivals(list: PromotionList, batch: Batch) -> Bool {
  claim if not result { is_free_of_rivals(list.promotions, batch) }

  batch.shares.any(a => batch.shares.any(b => list.are_rivals(a.promotion, b.promotion)))
}

// Adds a batch to the lines for each pick, and returns the items that count toward each promotion.
fn count_items(
  list: PromotionList,
  cart: Cart,
  picks: [Pick],
  edit lines: [PricedLine],
) -> Map<Size, List<Counted>> {
  proved require are_lines_of(cart, lines) and every line in lines { line.batches.is_empty() }
  claim are_lines_of(cart, lines)
  claim if succeeds { are_counted_in(list, cart, lines, result) }
  claim every promotion: Size { spreading.given_by(lines, promotion) == 0 }
  claim if succeeds {
    every line in lines { has_right_allowances(list.promotions, line) }
  }

  var counted = Map<Size, List<Counted>>()
  for pick in picks {
    invariant are_lines_of(cart, lines) and are_counted_in(list, cart, lines, counted)
    invariant every promotion: Size { spreading.given_by(lines, promotion) == 0 }
    invariant every line in lines { has_right_allowances(list.promotions, line) }

    spec before = lines
    line = cart.lines[pick.line]
    batch = lines[pick.line].batches.size
    add_pick(edit lines[pick.line], list, pick)

    roles = list.roles(cart, line.sku)
    for share, promotion in pick.promotions {
      invariant are_at_addresses(list, cart, lines, counted)
      invariant every each: Size {
        every at, priced in before {
          is_added = at == pick.line and pick.promotions[..share].has(each)
          count_at(items_for(counted, each), at)
            == priced.count_toward(each) + if is_added { pick.quantity } else { 0 }
        }
      }

      role = roles.first_where(each => each.promotion == promotion) else fail Invalid.not_covered
      counted.get_or_insert(promotion, []).push(Counted {
        address: Address { line: pick.line, batch, share },
        part: role.part,
        quantity: pick.quantity,
        unit_cents: line.unit_cents,
        unit_room: line.unit_room(),
        sku: proof_only(line.sku),
      })
    }
  }

  counted
}

fn add_pick(edit priced: PricedLine, list: PromotionList, pick: Pick) {
  proved require has_right_allowances(list.promotions, priced)
  claim priced.line == old priced.line and has_right_allowances(list.promotions, priced)
  claim every promotion: Size {
    priced.given_by(promotion) == (old priced).given_by(promotion)
  }

  claim if succeeds {
    every at, promotion in pick.promotions { not pick.promotions[..at].has(promotion) }
  }

  claim if succeeds { has_added(priced, old priced, pick) }

  allowed = allowances(list, priced.line, pick)
  if not priced.add_batch(pick.quantity, allowed) { fail Invalid.too_many_items }
}

// Fails if the pick has a promotion twice, which would double its allowance.
fn allowances(list: PromotionList, line: Line, pick: Pick) -> List<Allowance> {
  claim if succeeds { result.map(each => each.promotion) == pick.promotions }
  claim if succeeds {
    every at, promotion in pick.promotions { not pick.promotions[..at].has(promotion) }
  }

  claim if succeeds {
    are_right_allowances(list.promotions, result, pick.quantity, line.unit_cents)
  }

  var allowed = List<Allowance>()
  for at, promotion in pick.promotions {
    invariant allowed.map(each => each.promotion) == pick.promotions[..at]
    invariant are_right_allowances(list.promotions, allowed, pick.quantity, line.unit_cents)

    if pick.promotions[..at].has(promotion) { fail Invalid.not_covered }
    most_off = list.promotions[promotion].deal.value.most_off(line.unit_cents, line.unit_room())
    allowed.push(Allowance { promotion, cents: pick.quantity * most_off })
  }

  allowed
}

fn Counted.value(self) -> Size { @quantity * @unit_cents }

fn discount_for(promotion: Promotion, items: [Counted]) -> Discount {
  claim if succeeds { result.addresses == items.map(item => item.address) }
  claim if succeeds
      and every item in items { is_only_part(promotion.deal.value, item.sku, item.part) } {
    rules.meet_terms(tallies_of(items), promotion.deal.value)
      and result.cents <= rules.worth(tallies_of(items), promotion.deal.value)
      and rules.keep_limits(tallies_of(items), promotion, result.cents)
  }

  check_limit(items.sum(item => item.quantity), promotion.max_items)
  discount = match promotion.deal.value.terms() {
    :bundle(price_cents) => {
      sets = whole_sets(promotion.deal.value.parts(), items)
      check_limit(sets, promotion.max_sets)
      by_value(max(items.sum(item => item.value()) - sets * price_cents, 0), items)
    }
    :offer(min_cents, off) => reward_for(off, min_cents, items)
  }

  if promotion.max_cents is some(cap) and discount.cents > cap {
    Discount {
      cents: cap,
      weights: weights_under_cap(cap, discount, items),
      addresses: discount.addresses,
    }
  } else {
    discount
  }
}

// A cap is spread by price. What that would put on an item beyond its uncapped share goes to the
// others by how far each is below its own, so that a percentage doesn't pile up on one of them.
fn weights_under_cap(cap: Size, uncapped: Discount, items: [Counted]) -> List<Size> {
  values = items.map(item => item.value())
  if uncapped.weights == values { return values }

  by_price = spreading.split(cap, values)
  shares = spreading.split(uncapped.cents, uncapped.weights)
  fitting = List.filled_by(items.size, at => min(by_price[at], shares[at]))
  gaps = List.filled_by(items.size, at => Size(shares[at] - fitting[at]))
  moved = spreading.split(cap - fitting.sum(), gaps)
  List.filled_by(items.size, at => fitting[at] + moved[at])
}

fn check_limit(count: Int, limit: MaxCount?) {
  if limit is some(most) and count > most { fail Invalid.over_limit }
}

// How many sets the items make. Fails if any item would be left over.
fn whole_sets(parts: [Part], items: [Counted]) -> Int {
  claim if succeeds and every item in items { is_only_in(parts, item.sku, item.part) } {
    every part in parts {
      rules.count_in(tallies_of(items), part) == result * part.quantity
    }
  }

  var counts = List.filled(parts.size, 0)
  for at, item in items {
    invariant every index, count in counts {
      count == items[..at].sum(each => if each.part == index { each.quantity } else { 0 })
    }

    counts[item.part] += item.quantity
  }

  sets = counts[0] / parts[0].quantity
  for index, part in parts {
    if counts[index] != sets * part.quantity { fail Invalid.incomplete_bundle }
  }

  sets
}

fn reward_for(off: Reward, min_cents: Cents, items: [Counted]) -> Discount {
  claim fails == (rules.spent(tallies_of(items)) < min_cents)
  claim if succeeds { result.cents <= rules.reward(tallies_of(items), off) }

  spent = items.sum(item => item.value())
  if spent < min_cents { fail Invalid.too_little_spent }
  match off {
    :cents(cents) => by_value(min(cents, spent), items)
    :percent(percent) => {
      weights: List<Size> =
        items.map(item => item.quantity * percent_of(percent, item.unit_cents, item.unit_room))
      Discount { cents: weights.sum(), addresses: items.map(item => item.address), weights }
    }
  }
}

fn by_value(cents: Size, items: [Counted]) -> Discount {
  Discount {
    cents,
    addresses: items.map(item => item.address),
    weights: items.map(item => item.value()),
  }
}
