// Divides a cart into sections that have no bearing on each other. Searched together, each would be
// tried again for every choice in the others.
//
// A percentage with no rival, limit or group is sure to get all its items, and never has to give
// up any of its share. So it joins no sections, and to their searches it's just a higher floor.
import graph { UnionFind }
import ./cart { Cart, Line }
import ./lineup { Lineup, Stake }
import ./pricing { Pick, Pricing }
import ./promotions { PromotionList, Role }

// Some of a cart's lines, as a cart of their own.
pub data Section {
  positions: List<Size>,  // of its lines in the whole cart
  cart: Cart,
  roles: List<List<Role>>,  // by line
}

pub fn Section.in_whole_cart(self, picks: [Pick]) -> List<Pick> {
  picks.map(pick => Pick { ..pick, line: @positions[pick.line] })
}

// What comes off its lines in a pricing of the whole cart, beyond their sure percentages.
pub fn Section.discount_in(self, whole: Pricing) -> Int {
  room_left = @positions.sum(at => {
    priced = whole.lines[at]
    priced.line.quantity * priced.line.unit_room() - priced.discount()
  })

  @cart.room() - room_left
}

// The sure percentages of each line.
pub type Sure { by_line: List<List<Size>> }

// No two sections share a contender, or a group that's short of places. A line that has nothing to
// choose from is in none.
pub fn divide(list: PromotionList, cart: Cart) -> (List<Section>, Sure) {
  whole = Lineup(list, cart, list.roles_by_line(cart))
  is_sure = sure_percentages(list, whole)
  by_line = whole.stakes.map(own => own.filter_map(stake => {
    if is_sure[stake.contender] { whole.promotion(stake) } else { none }
  }))

  to_search = whole.stakes.map(own => own.filter(stake => not is_sure[stake.contender]))
  sections = linked_lines(whole, to_search).map(positions => Section {
    positions,
    cart: Cart {
      // allow(slow-guard): the sections' lines are added up once, which is less than copying them.
      lines: positions.map(line => with_higher_floor(list, cart.lines[line], by_line[line])),
      coupons: cart.coupons,
    },
    roles: positions.map(line => to_search[line].map(stake => whole.role(stake))),
  })

  (sections, Sure { by_line })
}

// For each contender, whether it's a sure percentage.
fn sure_percentages(list: PromotionList, whole: Lineup) -> List<Bool> {
  var is_sure = whole.contenders.map(each => each.takes_every_item() and each.groups.is_empty())

  for own in whole.stakes {
    for stake in own {
      if is_sure[stake.contender]
          and own.any(other => list.are_rivals(whole.promotion(stake), whole.promotion(other))) {
        is_sure[stake.contender] = false
      }
    }
  }

  is_sure
}

// Sorts the lines into sections, given the stakes in each.
fn linked_lines(whole: Lineup, stakes: [List<Stake>]) -> List<List<Size>> {
  var links = UnionFind()
  for group in whole.groups {
    for member in group.members { _ = links.union(group.members[0], member) }
  }

  for own in stakes {
    for stake in own { _ = links.union(own[0].contender, stake.contender) }
  }

  var by_root = Map<Size, List<Size>>()
  for line, own in stakes {
    first = own.first() else continue
    by_root.get_or_insert(links.find(first.contender), []).push(line)
  }

  by_root.values()
}

fn with_higher_floor(list: PromotionList, line: Line, percentages: [Size]) -> Line {
  taken = percentages.sum(
    each => list.promotions[each].deal.value.most_off(line.unit_cents, line.unit_room())
  )
  Line { ..line, floor_cents: line.unit_cents - max(line.unit_room() - taken, 0) }
}

// Turns the picks of all the sections into the whole cart's, in the order of its lines.
pub fn Sure.complete(self, list: PromotionList, cart: Cart, take picks: List<Pick>) -> List<Pick> {
  var left = cart.lines.map(line => Int(line.quantity))
  for edit pick in picks {
    left[pick.line] -= pick.quantity
    pick.promotions.extend(@by_line[pick.line])
    pick.promotions.sort_by(each => (list.promotions[each].deal.value is not :bundle(_), each))
  }

  for line, promotions in @by_line {
    if left[line] > 0 and not promotions.is_empty() {
      picks.push(Pick { line, quantity: left[line], promotions })
    }
  }

  picks.sort_by(pick => pick.line)
  picks
}
