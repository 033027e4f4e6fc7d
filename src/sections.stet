// Divides a cart into sections that have no bearing on each other. Searched together, each would be
// tried again for every choice in the others.
//
// A percentage with no rival, limit or group is sure to get all its items, and never has to give
// up any of its share. So it joins no sections, and to their searches it's just a higher floor.
import graph { UnionFind }
import ./cart { Cart, Line }
import ./contest { Contest }
import ./pricing { Pick, Pricing }
import ./promotions { PromotionList, Role }

// Some of a cart's lines, as a cart of their own.
pub data Section {
  positions: List<Size>,  // of its lines in the whole cart
  cart: Cart,
  roles: List<List<Role>>,  // by line
}

pub fn Section.in_whole_cart(self, picks: [Pick]) -> List<Pick> {
  picks.map(pick => Pick { ..pick, line: @positions[pick.line] })
}

// What comes off its lines in a pricing of the whole cart, beyond their sure percentages.
pub fn Section.discount_in(self, whole: Pricing) -> Int {
  room_left = @positions.sum(at => {
    priced = whole.lines[at]
    priced.line.quantity * priced.line.unit_room() - priced.discount()
  })

  @cart.room() - room_left
}

// The sure percentages of each line.
pub type Sure { by_line: List<List<Size>> }

// No two sections share a contender, or a group that's short of places. A line that has nothing to
// choose from is in none.
pub fn divide(list: PromotionList, cart: Cart) -> (List<Section>, Sure) {
  var roles = list.roles_by_line(cart)
  whole = Contest.without_rows(list, cart, roles)
  contender_of = whole.contenders_by_promotion()
  for edit own in roles { own.retain(role => contender_of.has(role.promotion)) }

  sure = sure_percentages(list, whole, roles)
  by_line = roles.map(own => own.map(role => role.promotion).filter(each => sure.has(each)))
  for edit own in roles { own.retain(role => not sure.has(role.promotion)) }

  contenders = roles.map(
    own => own.map(role => contender_of.get(role.promotion) else panic("only contenders were kept"))
  )
  sections = linked_lines(whole, contenders).map(positions => Section {
    positions,
    cart: Cart {
      // allow(slow-guard): the sections' lines are added up once, which is less than copying them.
      lines: positions.map(line => with_higher_floor(list, cart.lines[line], by_line[line])),
      coupons: cart.coupons,
    },
    roles: positions.map(line => roles[line]),
  })

  (sections, Sure { by_line })
}

fn sure_percentages(list: PromotionList, whole: Contest, roles: [List<Role>]) -> Set<Size> {
  var sure = Set<Size>()
  for contender in whole.contenders {
    if contender.is_itemwise()
        and contender.needs[0].max_items is none
        and contender.groups.is_empty() {
      sure.add(contender.promotion)
    }
  }

  for own in roles {
    for role in own {
      if sure.has(role.promotion)
          and own.any(other => list.are_rivals(role.promotion, other.promotion)) {
        _ = sure.swap_remove(role.promotion)
      }
    }
  }

  sure
}

// Sorts the lines into sections, given the contenders that cover each.
fn linked_lines(whole: Contest, contenders: [List<Size>]) -> List<List<Size>> {
  var links = UnionFind()
  for group in whole.groups {
    for member in group.members { _ = links.union(group.members[0], member) }
  }

  for own in contenders {
    for contender in own { _ = links.union(own[0], contender) }
  }

  var by_root = Map<Size, List<Size>>()
  for line, own in contenders {
    if own.first() is some(first) { by_root.get_or_insert(links.find(first), []).push(line) }
  }

  by_root.values()
}

fn with_higher_floor(list: PromotionList, line: Line, percentages: [Size]) -> Line {
  taken = percentages.sum(
    each => list.promotions[each].deal.value.most_off(line.unit_cents, line.unit_room())
  )
  Line { ..line, floor_cents: line.unit_cents - max(line.unit_room() - taken, 0) }
}

// Turns the picks of all the sections into the whole cart's, in the order of its lines.
pub fn Sure.complete(self, list: PromotionList, cart: Cart, take picks: List<Pick>) -> List<Pick> {
  var left = cart.lines.map(line => Int(line.quantity))
  for edit pick in picks {
    left[pick.line] -= pick.quantity
    pick.promotions.extend(@by_line[pick.line])
    pick.promotions.sort_by(each => (list.promotions[each].deal.value is not :bundle(_), each))
  }

  for line, promotions in @by_line {
    if left[line] > 0 and not promotions.is_empty() {
      picks.push(Pick { line, quantity: left[line], promotions })
    }
  }

  picks.sort_by(pick => pick.line)
  picks
}
