// Divides a cart into sections that have no bearing on each other. Searched together, each would be
// tried again for every choice in the others.
import graph { UnionFind }
import ./cart { Cart }
import ./contest { Contest }
import ./promotions { PromotionList, Role }

// Some of a cart's lines, as a cart of their own.
pub data Section {
  positions: List<Size>,  // of its lines in the whole cart
  cart: Cart,
  roles: List<List<Role>>,  // by line
}

// No two sections share a contender, or a group that's short of places. A line that no contender
// covers is in none.
pub fn divide(list: PromotionList, cart: Cart) -> List<Section> {
  var roles = list.roles_by_line(cart), links = UnionFind()
  whole = Contest.without_rows(list, cart, roles)
  for group in whole.groups {
    for member in group.members { _ = links.union(group.members[0], member) }
  }

  contender_of = whole.contenders_by_promotion()
  for edit own in roles {
    own.retain(role => contender_of.has(role.promotion))
    for role in own {
      _ = links.union(contender_of[own[0].promotion], contender_of[role.promotion])
    }
  }

  var by_root = Map<Size, List<Size>>()
  for line, own in roles {
    first = own.first() else continue
    by_root.get_or_insert(links.find(contender_of[first.promotion]), []).push(line)
  }

  by_root.map((_, positions) => Section {
    positions,
    cart: Cart { lines: positions.map(line => cart.lines[line]), coupons: cart.coupons },
    roles: positions.map(line => roles[line]),
  })
}
