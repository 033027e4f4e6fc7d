// Finds the promotions that a cart could earn, and the groups that are short of places for them.
// That's enough to divide the cart into sections, and a contest begins with it.
import ./cart { Cart, Cents, Quantity }
import ./contest { Entry }
import ./promotions { Promotion, PromotionList, Reward, Role, Terms, percent_of }

// A promotion that the cart could earn. It only has the limits that this cart might reach.
pub data Contender {
  promotion: Size,
  terms: Terms,
  needs: List<Need>,
  max_cents: Int?,
  most_cents: Int,  // roughly what it could be worth
  top_rate: F64,    // the largest part of its items' prices that it could be worth
  groups: List<Size> = [],
}

// A percentage without a cap has nowhere to move, so what it loses is settled item by item.
pub fn Contender.is_itemwise(self) -> Bool {
  @terms is :offer(_, :percent(_)) and @max_cents is none
}

// Such a percentage has no reason to leave out an item, unless a rival wants it.
pub fn Contender.takes_every_item(self) -> Bool { @is_itemwise() and @needs[0].max_items is none }

pub fn capped(amount: Int, limit: Int?) -> Int { min(amount, limit else amount) }

// The items that a contender needs. A bundle has a need for each of its parts, and `max_sets`
// limits the items of them all. An offer has one need, whose quantity is 1.
//
// A contest gives it an entry for each row that it covers, dearest first. With floors, the dearest
// items may not be those that most can come off, and a need that has to choose among them also has
// its entries `by_gain`.
pub data Need {
  quantity: Quantity,
  max_items: Int?,
  entries: List<Entry> = [],
  by_gain: List<Entry>? = none,
}

pub fn Need.best_first(self) -> [Entry] {
  if @by_gain is some(entries) { entries } else { @entries }
}

// A group of the list that has more contenders than places.
pub data Group { places: Int, members: List<Size> }

// A contender that a line's items may count toward, and for which of its needs.
pub data Stake { contender: Size, need: Size }

pub data Lineup {
  contenders: List<Contender>,
  groups: List<Group>,
  stakes: List<List<Stake>>,  // by line, in the list's order
}

// `roles` has what each line may count toward.
pub fn Lineup.new(list: PromotionList, cart: Cart, roles: [List<Role>]) -> Lineup {
  var contenders = stock_by_promotion(list, cart, roles)
    .filter_map((promotion, stock) => contender_for(promotion, list.promotions[promotion], stock))
  groups = join_groups(list, edit contenders)

  var positions = Map<Size, Size>()
  for index, contender in contenders { positions[contender.promotion] = index }

  stakes = roles.map(own => own.filter_map(role => {
    Stake { contender: try positions.get(role.promotion), need: role.part }
  }))

  Lineup { contenders, groups, stakes }
}

// The position in the list of a stake's contender.
pub fn Lineup.promotion(self, stake: Stake) -> Size { @contenders[stake.contender].promotion }

pub fn Lineup.role(self, stake: Stake) -> Role {
  Role { promotion: @promotion(stake), part: stake.need }
}

// What the cart has for one part of a promotion.
data Stock {
  items: Int = 0,
  cents: Int = 0,
  top_price: Cents = 0,
  top_room: Cents = 0,
  most_off: Int = 0,
}

fn stock_by_promotion(
  list: PromotionList,
  cart: Cart,
  roles: [List<Role>],
) -> Map<Size, Map<Size, Stock>> {
  var stocks = Map<Size, Map<Size, Stock>>()
  for index, line in cart.lines {
    for role in roles[index] {
      edit stock = stocks.get_or_insert(role.promotion, Map()).get_or_insert(role.part, Stock {})
      stock.items += line.quantity
      stock.cents += line.subtotal()
      stock.top_price = max(stock.top_price, line.unit_cents)
      stock.top_room = max(stock.top_room, line.unit_room())
      deal = list.promotions[role.promotion].deal.value
      stock.most_off += line.quantity * deal.most_off(line.unit_cents, line.unit_room())
    }
  }

  stocks
}

// Returns none if the promotion couldn't save anything, even with the whole cart to itself.
fn contender_for(promotion: Size, listed: Promotion, stocks: Map<Size, Stock>) -> Contender? {
  match listed.deal.value.terms() {
    :bundle(price_cents) => bundle_contender(promotion, listed, price_cents, stocks)
    :offer(min_cents, off) => offer_contender(promotion, listed, min_cents, off, stocks)
  }
}

fn offer_contender(
  promotion: Size,
  listed: Promotion,
  min_cents: Cents,
  off: Reward,
  stocks: Map<Size, Stock>,
) -> Contender? {
  stock = try stocks.get(0)
  if stock.cents < min_cents { return none }
  most = match off {
    :cents(cents) => cents
    :percent(percent) =>
      capped(stock.items, listed.max_items) * percent_of(percent, stock.top_price, stock.top_room)
  }

  Contender {
    promotion,
    terms: :offer(min_cents, off),
    needs: [Need { quantity: 1, max_items: if_below(listed.max_items, stock.items) }],
    max_cents: if_below(listed.max_cents, min(most, stock.most_off)),
    most_cents: capped(most, listed.max_cents),
    top_rate: match off {
      :cents(cents) => F64(cents) / F64(max(max(min_cents, cents), 1))
      :percent(percent) => F64(percent) / 100.0
    },
  }
}

fn bundle_contender(
  promotion: Size,
  listed: Promotion,
  price_cents: Cents,
  stocks: Map<Size, Stock>,
) -> Contender? {
  parts = listed.deal.value.parts()
  var dearest_set = 0, sets = Int.max_value()
  for index, part in parts {
    stock = try stocks.get(index)
    if stock.items < part.quantity { return none }
    dearest_set += part.quantity * stock.top_price
    sets = min(sets, stock.items / part.quantity)
  }

  if dearest_set <= price_cents { return none }
  max_sets = if_below(listed.max_sets, sets)
  most = (max_sets else sets) * (dearest_set - price_cents)
  Contender {
    promotion,
    terms: :bundle(price_cents),
    needs: parts.map(part => Need {
      quantity: part.quantity,
      max_items: max_sets.map(limit => limit * part.quantity),
    }),
    max_cents: if_below(listed.max_cents, most),
    most_cents: capped(most, listed.max_cents),
    top_rate: F64(dearest_set - price_cents) / F64(dearest_set),
  }
}

fn if_below(limit: Int?, most: Int) -> Int? {
  if (try limit) < most { limit } else { none }
}

// Returns the groups that are short of places, and tells each contender which of them it's in.
fn join_groups(list: PromotionList, edit contenders: [Contender]) -> List<Group> {
  var members_by_group = Map<Size, List<Size>>(), groups = List<Group>()
  for index, contender in contenders {
    for group in list.groups_of(list.promotions[contender.promotion].id) {
      members_by_group.get_or_insert(group, []).push(index)
    }
  }

  for group, members in members_by_group {
    places = list.groups[group].max_per_cart
    if members.size <= places { continue }
    for member in members { contenders[member].groups.push(groups.size) }
    groups.push(Group { places, members })
  }

  groups
}
