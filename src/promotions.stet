// A promotion list: how it's written, what makes it acceptable, and which promotions exclude each
// other.
part proofs/promotions

import format
import json { Json }
import ./cart { Cart, Cents, Name, Quantity, max_coupons }
import ./rules

const max_promotions = 20_000
const max_groups = 1000

// The search keeps a line's promotions in one 64-bit set, which needs room for the coupons too.
pub const max_per_sku = 64 - max_coupons

pub type Percent = Int where 1 <= it <= 100
pub type MaxCount = Int where 1 <= it <= 10_000
pub type MaxCents = Int where 1 <= it <= 10_000_000_000
pub type Skus = List<Name> where not it.is_empty(), "can't be empty"
pub type Ids = List<Name> where not it.is_empty(), "can't be empty"
pub type Parts = List<Part> where not it.is_empty(), "can't be empty"

// A percentage comes off each item, and cents come off once.
pub type Reward = percent(Percent) | cents(Cents)

pub data Part { skus: Skus, quantity: Quantity }
pub data Bundle { parts: Parts, price_cents: Cents }

// Without `skus`, a coupon or a threshold covers the whole store.
pub data Coupon { code: Name, off: Reward, min_cents: Cents = 0, skus: Skus? = none }
pub data Threshold { min_cents: Cents, off: Reward, skus: Skus? = none }

pub type Deal = bundle(Bundle) | coupon(Coupon) | threshold(Threshold)
pub Deal is Json { tag = :member("kind") }

// How a deal's worth is worked out. A coupon whose code is in the cart behaves as a threshold does,
// and both are called offers.
pub type Terms = bundle(price_cents: Cents) | offer(min_cents: Cents, off: Reward)

pub fn Deal.terms(self) -> Terms {
  match self {
    :bundle(bundle) => :bundle(bundle.price_cents)
    :coupon(coupon) => :offer(coupon.min_cents, coupon.off)
    :threshold(threshold) => :offer(threshold.min_cents, threshold.off)
  }
}

// Only a bundle has any.
pub fn Deal.parts(self) -> [Part] {
  if self is :bundle(bundle) { bundle.parts } else { [] }
}

// What a percentage takes off one item that has `room` above its floor. Half a cent rounds up.
pub fn percent_of(percent: Percent, unit_cents: Cents, room: Cents) -> Size {
  min((unit_cents * percent + 50) / 100, room)
}

// The most that a deal may take off one item.
pub fn Deal.most_off(self, unit_cents: Cents, room: Cents) -> Size {
  claim rules.is_within_percent(self, result, 1, unit_cents)

  :offer(_, :percent(percent)) = @terms() else return room
  percent_of(percent, unit_cents, room)
}

// Every kind is read with all the limits, so that a list can be told which is on the wrong one.
pub data Promotion is Json {
  id: Name,
  excludes: List<Name> = [],
  max_sets: MaxCount? = none,
  max_items: MaxCount? = none,
  max_cents: MaxCents? = none,
  deal: format.Flat<Deal>,
}

// A receipt has at most `max_per_cart` of these promotions.
pub data PromotionGroup is Json { promotions: Ids, max_per_cart: MaxCount }

// A list as the operator writes it.
pub data ListFile is Json {
  version: Name,
  promotions: List<Promotion>,
  groups: List<PromotionGroup> = [],
}

// An acceptable list. Other modules refer to a promotion by its position.
pub type PromotionList {
  pub readonly version: Name,
  pub readonly promotions: List<Promotion>,
  pub readonly groups: List<PromotionGroup>,
  groups_by_id: Map<Name, List<Size>>,
  exclusions: Set<(Size, Size)> = Set(),  // each as (the one that names the other, the other)
  by_code: Map<Name, ListedCoupon> = Map(),
  by_sku: Map<Name, List<Role>> = Map(),  // bundles and thresholds
  storewide: List<Role> = [],             // thresholds
}
  claim has_distinct_ids(@promotions)
  claim are_exclusions_of(@promotions, @exclusions)
  claim is_index_of(@groups, @groups_by_id)
  claim every group in @groups { has_no_repeats(group.promotions) }
  // The indexes never give an item a promotion that doesn't cover it.
  claim are_coupons_of(@promotions, @by_code)
  claim are_roles_of(@promotions, @by_sku)
  claim every role in @storewide {
    every sku: Name { is_role(@promotions, [], sku, role) }
  }

pub spec fn has_distinct_ids(promotions: [Promotion]) -> Bool {
  every a, first in promotions {
    every b, second in promotions { a == b or first.id != second.id }
  }
}

spec fn are_exclusions_of(promotions: [Promotion], exclusions: Set<(Size, Size)>) -> Bool {
  every a, first in promotions {
    every b, second in promotions { exclusions.has((a, b)) == first.excludes.has(second.id) }
  }
}

spec fn are_coupons_of(promotions: [Promotion], by_code: Map<Name, ListedCoupon>) -> Bool {
  every code, listed in by_code {
    promotions.get(listed.promotion)?.deal.value is some(:coupon(coupon))
      and coupon.code == code
      and every sku: Name {
        (listed.skus?.has(sku) else true) == rules.is_among(coupon.skus, sku)
      }
  }
}

spec fn are_roles_of(promotions: [Promotion], by_sku: Map<Name, List<Role>>) -> Bool {
  every sku, roles in by_sku {
    every role in roles { is_role(promotions, [], sku, role) }
  }
}

pub spec fn is_role(promotions: [Promotion], codes: [Name], sku: Name, role: Role) -> Bool {
  promotions.get(role.promotion) is some(promotion)
    and rules.covers(promotion.deal.value, codes, sku)
    and is_only_part(promotion.deal.value, sku, role.part)
}

pub spec fn is_only_part(deal: Deal, sku: Name, index: Int) -> Bool {
  if deal is :bundle(bundle) { is_only_in(bundle.parts, sku, index) }
}

pub spec fn is_only_in(parts: [Part], sku: Name, index: Int) -> Bool {
  every at, part in parts { part.skus.has(sku) == (at == index) }
}

// A promotion that an item may count toward, and for a bundle, as which of its parts.
pub data Role { promotion: Size, part: Size = 0 }

data ListedCoupon { promotion: Size, skus: Set<Name>? }

pub data BadList { reason: Text }

pub BadList is Shown {
  fn text(self) -> Text { @reason }
}

pub fn PromotionList.new(take file: ListFile) -> PromotionList fails BadList {
  claim if succeeds {
    result.version == old file.version
      and result.promotions == old file.promotions
      and result.groups == old file.groups
  }

  if file.promotions.size > max_promotions {
    fail BadList { reason: "there are over {max_promotions} promotions" }
  }

  if file.groups.size > max_groups {
    fail BadList { reason: "there are over {max_groups} groups" }
  }

  for promotion in file.promotions { check_kind_of_limits(promotion) }

  var list = PromotionList {
    exclusions: find_exclusions(file.promotions),
    groups_by_id: index_groups(file.promotions, file.groups),
    version: file.version,
    promotions: file.promotions,
    groups: file.groups,
  }

  for position in 0..list.promotions.size { list.add_to_index(position) }

  if list.storewide.size > max_per_sku {
    fail BadList { reason: "over {max_per_sku} thresholds cover the whole store" }
  }

  for sku, roles in list.by_sku {
    if roles.size + list.storewide.size > max_per_sku {
      fail BadList { reason: "over {max_per_sku} bundles and thresholds cover {sku}" }
    }
  }

  list
}

fn check_kind_of_limits(promotion: Promotion) {
  is_bundle = promotion.deal.value is :bundle(_)
  if promotion.max_sets is not none and not is_bundle {
    fail BadList { reason: "{promotion.id} has max_sets, which is only for bundles" }
  }

  if promotion.max_items is not none and is_bundle {
    fail BadList {
      reason: "{promotion.id} has max_items, which is only for coupons and thresholds",
    }
  }
}

fn find_exclusions(promotions: [Promotion]) -> Set<(Size, Size)> {
  claim if succeeds {
    has_distinct_ids(promotions) and are_exclusions_of(promotions, result)
  }

  var positions = Map<Text, Size>(), exclusions = Set<(Size, Size)>()
  for position, promotion in promotions {
    invariant every at in 0..position { positions.get(promotions[at].id) == at }
    invariant every id, at in positions { at < position and promotions[at].id == id }

    if positions.has(promotion.id) { fail BadList { reason: "{promotion.id} is listed twice" } }
    positions[promotion.id] = position
  }

  for position, promotion in promotions {
    invariant every a, first in promotions {
      every b, second in promotions {
        exclusions.has((a, b)) == (a < position and first.excludes.has(second.id))
      }
    }

    spec before = exclusions
    for index, id in promotion.excludes {
      invariant every a in 0..promotions.size {
        every b, second in promotions {
          exclusions.has((a, b))
            == (before.has((a, b))
              or (a == position and promotion.excludes[..index].has(second.id)))
        }
      }

      other = positions.get(id)
        else fail BadList { reason: "{promotion.id} excludes {id}, which isn't listed" }
      exclusions.add((position, other))
    }
  }

  exclusions
}

// Finds the positions of the groups that each promotion is in.
fn index_groups(promotions: [Promotion], groups: [PromotionGroup]) -> Map<Name, List<Size>> {
  claim if succeeds {
    is_index_of(groups, result) and every group in groups { has_no_repeats(group.promotions) }
  }

  var groups_by_id = Map<Name, List<Size>>()
  if groups.is_empty() { return groups_by_id }

  listed = Set.of(promotions.map(promotion => promotion.id))
  for index, group in groups {
    invariant is_index_of(groups[..index], groups_by_id)
    invariant every done in groups[..index] { has_no_repeats(done.promotions) }

    for at, id in group.promotions {
      invariant is_index_of(groups[..index], groups_by_id)
      invariant every done in group.promotions[..at] {
        groups_in(groups_by_id, done).last() == index
      }

      invariant has_no_repeats(group.promotions[..at])

      if not listed.has(id) {
        fail BadList { reason: "groups[{index}] names {id}, which isn't listed" }
      }

      edit own = groups_by_id.get_or_insert(id, [])
      if own.last() == index { fail BadList { reason: "groups[{index}] names {id} twice" } }
      own.push(index)
    }
  }

  groups_by_id
}

fn PromotionList.add_to_index(edit self, position: Size) {
  match @promotions[position].deal.value {
    :bundle(bundle) => {
      if sku_in_two(bundle.parts) is some(sku) {
        fail BadList { reason: "{sku} is in two parts of {@promotions[position].id}" }
      }

      for part_index, part in bundle.parts {
        invariant are_roles_of(@promotions, @by_sku)

        for sku in Set.of(part.skus) {
          invariant are_roles_of(@promotions, @by_sku)

          @by_sku.get_or_insert(sku, []).push(Role { promotion: position, part: part_index })
        }
      }
    }
    :coupon(coupon) => {
      if @by_code.has(coupon.code) {
        fail BadList { reason: "{@promotions[position].id} has another coupon's code" }
      }

      skus = coupon.skus.map(listed => Set.of(listed))
      @by_code[coupon.code] = ListedCoupon { promotion: position, skus }
    }
    :threshold(threshold) => {
      role = Role { promotion: position }
      skus = threshold.skus else return @storewide.push(role)
      for sku in Set.of(skus) {
        invariant are_roles_of(@promotions, @by_sku)

        @by_sku.get_or_insert(sku, []).push(role)
      }
    }
  }
}

spec fn are_apart(parts: [Part]) -> Bool {
  every at, part in parts {
    every earlier in parts[..at] {
      every sku in part.skus { not earlier.skus.has(sku) }
    }
  }
}

fn sku_in_two(parts: [Part]) -> Name? {
  claim if result is none { are_apart(parts) }

  var seen = Set<Name>()
  for at, part in parts {
    invariant every earlier in parts[..at] {
      every sku in earlier.skus { seen.has(sku) }
    }

    if part.skus.first_where(sku => seen.has(sku)) is some(sku) { return sku }
    seen.extend(part.skus)
  }

  none
}

// Exclusion goes both ways, whichever of the two names the other. Bundles always exclude each
// other, since an item can only be sold once.
pub fn PromotionList.are_rivals(self, a: Size, b: Size) -> Bool {
  claim if a < @promotions.size and b < @promotions.size {
    result == rules.exclude_each_other(@promotions[a], @promotions[b])
  }

  a != b
    and (@exclusions.has((a, b))
      or @exclusions.has((b, a))
      or (@promotions[a].deal.value is :bundle(_) and @promotions[b].deal.value is :bundle(_)))
}

// The positions of the groups that a promotion is in.
pub fn PromotionList.groups_of(self, id: Name) -> [Size] {
  if @groups_by_id.get(id) is some(groups) { groups } else { [] }
}

// Whether one receipt may have all of these promotions.
pub fn PromotionList.has_places_for(self, ids: [Name]) -> Bool {
  claim if result {
    every group in @groups { count_among(group.promotions, ids) <= group.max_per_cart }
  }

  var taken = List.filled(@groups.size, 0)
  for at, id in ids {
    invariant every index, group in @groups {
      count_among(group.promotions, ids[..at]) <= taken[index] <= group.max_per_cart
    }

    spec before = taken
    own = @groups_of(id)
    for done, group in own {
      invariant every index, each in @groups {
        before[index] + Int(own[..done].has(index)) <= taken[index] <= each.max_per_cart
      }

      taken[group] += 1
      if taken[group] > @groups[group].max_per_cart { return false }
    }

    prove every group in @groups {
      count_among(group.promotions, ids[..at + 1])
        <= count_among(group.promotions, ids[..at]) + Int(group.promotions.has(id))
    } by {
      one_more_id(group.promotions, ids, at)
    }
  }

  true
}

// What this cart's items of a SKU may count toward, in the list's order.
pub fn PromotionList.roles(self, cart: Cart, sku: Name) -> List<Role> {
  claim every role in result { is_role(@promotions, cart.coupons, sku, role) }

  var roles = copy @storewide
  if @by_sku.get(sku) is some(listed) { roles.extend(listed) }
  for code in cart.coupons {
    invariant every role in roles { is_role(@promotions, cart.coupons, sku, role) }

    coupon = @by_code.get(code) else continue
    if coupon.skus?.has(sku) else true { roles.push_unique(Role { promotion: coupon.promotion }) }
  }

  roles.sort_by(role => role.promotion)
  roles
}

pub fn PromotionList.roles_by_line(self, cart: Cart) -> List<List<Role>> {
  cart.lines.map(line => @roles(cart, line.sku))
}
