// The promotions that compete for one cart's items, arranged for searching.
import ./cart { Cart, Cents, Quantity }
import ./pricing { Pick }
import ./promotions { Promotion, PromotionList, Reward, Role, Terms, percent_of }

// A promotion that the cart could earn. It only has the limits that this cart might reach.
pub data Contender {
  promotion: Size,
  terms: Terms,
  needs: List<Need>,
  max_cents: Int?,
  most_cents: Int,  // roughly what it could be worth
  top_rate: F64,    // the largest part of its items' prices that it could be worth
  groups: List<Size> = [],
}

// A percentage without a cap has nowhere to move, so what it loses is settled item by item.
pub fn Contender.is_itemwise(self) -> Bool {
  @terms is :offer(_, :percent(_)) and @max_cents is none
}

pub fn capped(amount: Int, limit: Int?) -> Int { min(amount, limit else amount) }

// The items that a contender needs. A bundle has a need for each of its parts, and `max_sets`
// limits the items of them all. An offer has one need, whose quantity is 1.
//
// Its entries are in order of price, dearest first. With floors, the dearest items may not be those
// that most can come off, and a need that has to choose among them also has its entries `by_gain`.
pub data Need {
  quantity: Quantity,
  max_items: Int?,
  entries: List<Entry> = [],
  by_gain: List<Entry>? = none,
}

pub fn Need.best_first(self) -> [Entry] {
  if @by_gain is some(entries) { entries } else { @entries }
}

// A row that a need covers, and the need's slot in that row.
pub data Entry { row: Size, slot: Size }

// All the cart's items that no contender can tell apart, from one line or several. Its slots are
// the contenders that cover them, with the bundles first.
pub data Row {
  quantity: Quantity,
  unit_cents: Cents,
  unit_room: Cents,
  slots: List<Slot>,
  lines: List<Portion>,
}

// Some of a line's items.
pub data Portion { line: Size, quantity: Int }

// What a row's items have in common.
data Likeness { roles: List<Role>, unit_cents: Cents, unit_room: Cents }

pub fn Row.floor(self) -> Int { @unit_cents - @unit_room }

// Its rivals include those that share a group of one with it. But they're never in use when it is,
// so they don't contest its items.
pub data Slot {
  contender: Size,
  need: Size,
  rivals: Slots,
  is_contested: Bool,
  most_off: Size,  // what its contender may take off one item
}

// A set of one row's slots, with a bit for each.
pub type Slots = u64

pub fn only(slot: Size) -> Slots { u64(1) << slot }

pub fn has(slots: Slots, slot: Size) -> Bool { (slots & only(slot)) != 0 }

// Items of a row that count toward the same slots.
pub data Lot { row: Size, quantity: Quantity, slots: Slots }

// A combination. `worth` adds up its promotions' worths, less some of what's sure to be lost, so
// its real discount is never more.
pub data Proposal { lots: List<Lot>, worth: Int }

// How much of a proposal's worth didn't fit on its items. Any combination in which these contenders
// have the same items, with the same itemwise ones on them, loses at least as much.
pub data Loss { cents: Int = 0, contenders: Set<Size> = Set() }

// A group of the list that has more contenders than places.
pub data Group { places: Int, members: List<Size> }

pub data Contest { rows: List<Row>, contenders: List<Contender>, groups: List<Group> = [] }

// Has only the contenders and their groups. `roles` has what each line may count toward.
pub fn Contest.without_rows(list: PromotionList, cart: Cart, roles: [List<Role>]) -> Contest {
  contenders = stock_by_promotion(list, cart, roles)
    .filter_map((promotion, stock) => contender_for(promotion, list.promotions[promotion], stock))
  var contest = Contest { rows: [], contenders }
  contest.add_groups(list)
  contest
}

pub fn Contest.contenders_by_promotion(self) -> Map<Size, Size> {
  var positions = Map<Size, Size>()
  for index, contender in @contenders { positions[contender.promotion] = index }

  positions
}

pub fn Contest.new(list: PromotionList, cart: Cart, roles: [List<Role>]) -> Contest {
  var contest = Contest.without_rows(list, cart, roles)
  contender_of = contest.contenders_by_promotion()
  var alike = Map<Likeness, List<Portion>>()
  for index, line in cart.lines {
    likeness = Likeness {
      roles: roles[index].filter(role => contender_of.has(role.promotion)),
      unit_cents: line.unit_cents,
      unit_room: line.unit_room(),
    }

    alike.get_or_insert(likeness, []).push(Portion { line: index, quantity: line.quantity })
  }

  for likeness, lines in alike {
    kept =
      likeness.roles.sorted_by(role => list.promotions[role.promotion].deal.value is not :bundle(_))
    contenders =
      kept.map(role => contender_of.get(role.promotion) else panic("only contenders were kept"))
    alternatives = contest.alternatives_among(contenders)
    slots = List.filled_by(kept.size, slot => {
      rivals = rivals_among(list, kept, kept[slot])
      deal = list.promotions[kept[slot].promotion].deal.value
      Slot {
        contender: contenders[slot],
        need: kept[slot].part,
        rivals: rivals | alternatives[slot],
        is_contested: (rivals & ~alternatives[slot]) != 0,
        most_off: deal.most_off(likeness.unit_cents, likeness.unit_room),
      }
    })

    contest.rows.push(Row {
      quantity: lines.sum(portion => portion.quantity),
      unit_cents: likeness.unit_cents,
      unit_room: likeness.unit_room,
      slots,
      lines,
    })
  }

  contest.add_entries()
  contest
}

// What the cart has for one part of a promotion.
data Stock {
  items: Int = 0,
  cents: Int = 0,
  top_price: Cents = 0,
  top_room: Cents = 0,
  most_off: Int = 0,
}

fn stock_by_promotion(
  list: PromotionList,
  cart: Cart,
  roles: [List<Role>],
) -> Map<Size, Map<Size, Stock>> {
  var stocks = Map<Size, Map<Size, Stock>>()
  for index, line in cart.lines {
    for role in roles[index] {
      edit stock = stocks.get_or_insert(role.promotion, Map()).get_or_insert(role.part, Stock {})
      stock.items += line.quantity
      stock.cents += line.subtotal()
      stock.top_price = max(stock.top_price, line.unit_cents)
      stock.top_room = max(stock.top_room, line.unit_room())
      deal = list.promotions[role.promotion].deal.value
      stock.most_off += line.quantity * deal.most_off(line.unit_cents, line.unit_room())
    }
  }

  stocks
}

// Returns none if the promotion couldn't save anything, even with the whole cart to itself.
fn contender_for(promotion: Size, listed: Promotion, stocks: Map<Size, Stock>) -> Contender? {
  match listed.deal.value.terms() {
    :bundle(price_cents) => bundle_contender(promotion, listed, price_cents, stocks)
    :offer(min_cents, off) => offer_contender(promotion, listed, min_cents, off, stocks)
  }
}

fn offer_contender(
  promotion: Size,
  listed: Promotion,
  min_cents: Cents,
  off: Reward,
  stocks: Map<Size, Stock>,
) -> Contender? {
  stock = try stocks.get(0)
  if stock.cents < min_cents { return none }
  most = match off {
    :cents(cents) => cents
    :percent(percent) =>
      capped(stock.items, listed.max_items) * percent_of(percent, stock.top_price, stock.top_room)
  }

  Contender {
    promotion,
    terms: :offer(min_cents, off),
    needs: [Need { quantity: 1, max_items: if_below(listed.max_items, stock.items) }],
    max_cents: if_below(listed.max_cents, min(most, stock.most_off)),
    most_cents: capped(most, listed.max_cents),
    top_rate: match off {
      :cents(cents) => F64(cents) / F64(max(max(min_cents, cents), 1))
      :percent(percent) => F64(percent) / 100.0
    },
  }
}

fn bundle_contender(
  promotion: Size,
  listed: Promotion,
  price_cents: Cents,
  stocks: Map<Size, Stock>,
) -> Contender? {
  parts = listed.deal.value.parts()
  var dearest_set = 0, sets = Int.max_value()
  for index, part in parts {
    stock = try stocks.get(index)
    if stock.items < part.quantity { return none }
    dearest_set += part.quantity * stock.top_price
    sets = min(sets, stock.items / part.quantity)
  }

  if dearest_set <= price_cents { return none }
  max_sets = if_below(listed.max_sets, sets)
  most = (max_sets else sets) * (dearest_set - price_cents)
  Contender {
    promotion,
    terms: :bundle(price_cents),
    needs: parts.map(part => Need {
      quantity: part.quantity,
      max_items: max_sets.map(limit => limit * part.quantity),
    }),
    max_cents: if_below(listed.max_cents, most),
    most_cents: capped(most, listed.max_cents),
    top_rate: F64(dearest_set - price_cents) / F64(dearest_set),
  }
}

fn if_below(limit: Int?, most: Int) -> Int? {
  if (try limit) < most { limit } else { none }
}

fn rivals_among(list: PromotionList, roles: [Role], role: Role) -> Slots {
  var rivals: Slots = 0
  for slot, other in roles {
    if list.are_rivals(role.promotion, other.promotion) { rivals |= only(slot) }
  }

  rivals
}

fn Contest.add_groups(edit self, list: PromotionList) {
  var members_by_group = Map<Size, List<Size>>()
  for index, contender in @contenders {
    for group in list.groups_of(list.promotions[contender.promotion].id) {
      members_by_group.get_or_insert(group, []).push(index)
    }
  }

  for group, members in members_by_group {
    places = list.groups[group].max_per_cart
    if members.size <= places { continue }
    for member in members { @contenders[member].groups.push(@groups.size) }
    @groups.push(Group { places, members })
  }
}

// For each of a row's contenders, the slots of those that share a group of one with it.
fn Contest.alternatives_among(self, contenders: [Size]) -> List<Slots> {
  var members = List.filled(@groups.size, Slots(0))
  for slot, contender in contenders {
    for group in @contenders[contender].groups {
      if @groups[group].places == 1 { members[group] |= only(slot) }
    }
  }

  List.filled_by(contenders.size, slot => {
    var slots: Slots = 0
    for group in @contenders[contenders[slot]].groups { slots |= members[group] }
    slots & ~only(slot)
  })
}

fn Contest.add_entries(edit self) {
  for row in List.filled_by(@rows.size, row => Size(row)).sorted_by(row => -@rows[row].unit_cents) {
    for at, slot in @rows[row].slots {
      @contenders[slot.contender].needs[slot.need].entries.push(Entry { row, slot: at })
    }
  }

  for edit contender in @contenders {
    if contender.terms is :bundle(_) { continue }
    edit need = contender.needs[0]
    if need.max_items is none { continue }
    by_gain = need.entries.sorted_by(entry => -@rows[entry.row].slots[entry.slot].most_off)
    if by_gain != need.entries { need.by_gain = by_gain }
  }
}

// How much of the price of its items can't come off.
pub fn Contest.floors_under(self, contender: Contender) -> Int {
  contender.needs.sum(need => need.entries.sum(entry => {
    row = @rows[entry.row]
    row.quantity * row.floor()
  }))
}

// Whether it can have any of its items without taking them from another contender.
pub fn Contest.is_uncontested(self, contender: Contender) -> Bool {
  contender.needs.all(
    need => need.entries.all(entry => not @rows[entry.row].slots[entry.slot].is_contested)
  )
}

pub fn Contest.loss(self, proposal: Proposal, discount: Int, out_of_room: Set<Size>) -> Loss {
  cents = proposal.worth - discount
  if cents <= 0 { return Loss {} }

  var loss = Loss { cents }
  for index, contender in @contenders {
    if out_of_room.has(contender.promotion) and not contender.is_itemwise() {
      loss.contenders.add(index)
    }
  }

  loss
}

// A row's lots take their items from its lines in order.
pub fn Contest.picks(self, lots: [Lot]) -> List<Pick> {
  var picks = List<Pick>(), taken = List.filled(@rows.size, 0)
  for lot in lots {
    if lot.slots == 0 { continue }
    var promotions = List<Size>()
    for at, slot in @rows[lot.row].slots {
      if has(lot.slots, at) { promotions.push(@contenders[slot.contender].promotion) }
    }

    var line_start = 0
    for portion in @rows[lot.row].lines {
      line_end = line_start + portion.quantity
      quantity = min(line_end, taken[lot.row] + lot.quantity) - max(line_start, taken[lot.row])
      if quantity > 0 {
        picks.push(Pick { line: portion.line, quantity, promotions })
      }

      line_start = line_end
    }

    taken[lot.row] += lot.quantity
  }

  picks
}

// How many places each of a contest's groups has left, as a combination is built.
pub type Places { pub readonly left: List<Int> }

pub fn Places.new(contest: Contest) -> Places {
  Places { left: contest.groups.map(group => group.places) }
}

pub fn Places.has_one_for(self, contender: Contender) -> Bool {
  contender.groups.all(group => @left[group] > 0)
}

pub fn Places.occupy(edit self, contender: Contender) {
  for group in contender.groups { @left[group] -= 1 }
}

pub fn Places.vacate(edit self, contender: Contender) {
  for group in contender.groups { @left[group] += 1 }
}
