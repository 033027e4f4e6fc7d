// The promotions that compete for one cart's items, arranged for searching.
import ./cart { Cart, Cents, Quantity }
import ./lineup { Contender, Group, Lineup, Stake }
import ./pricing { Pick }
import ./promotions { PromotionList, Role }

// A row that a need covers, and the need's slot in that row.
pub data Entry { row: Size, slot: Size }

// All the cart's items that no contender can tell apart, from one line or several. Its slots are
// the contenders that cover them, with the bundles first.
pub data Row {
  quantity: Quantity,
  unit_cents: Cents,
  unit_room: Cents,
  slots: List<Slot>,
  lines: List<Portion>,
}

// Some of a line's items.
pub data Portion { line: Size, quantity: Int }

// What a row's items have in common.
data Likeness { stakes: List<Stake>, unit_cents: Cents, unit_room: Cents }

pub fn Row.floor(self) -> Int { @unit_cents - @unit_room }

// The most that one of its items can have of these amounts, which are by slot. It sorts the slots
// into sets of mutual rivals, and an item can have at most one slot in each.
pub fn Row.most_stacked(self, amounts: [Int]) -> Int {
  var rival_sets = List<Slots>(), most = 0
  for slot in List.filled_by(amounts.size, slot => Size(slot)).sorted_by(slot => -amounts[slot]) {
    if rival_sets.find_where(set => (set & ~@slots[slot].rivals) == 0) is some(index) {
      rival_sets[index] |= only(slot)
    } else {
      rival_sets.push(only(slot))
      most += max(amounts[slot], 0)
    }
  }

  most
}

// Its rivals include those that share a group of one with it. But they're never in use when it is,
// so they don't contest its items.
pub data Slot {
  contender: Size,
  need: Size,
  rivals: Slots,
  is_contested: Bool,
  most_off: Size,  // what its contender may take off one item
}

// A set of one row's slots, with a bit for each.
pub type Slots = u64

pub fn only(slot: Size) -> Slots { u64(1) << slot }

pub fn has(slots: Slots, slot: Size) -> Bool { (slots & only(slot)) != 0 }

// Items of a row that count toward the same slots.
pub data Lot { row: Size, quantity: Quantity, slots: Slots }

// A combination. `worth` adds up its promotions' worths, less some of what's sure to be lost, so
// its real discount is never more.
pub data Proposal { lots: List<Lot>, worth: Int }

// How much of a proposal's worth didn't fit on its items. Any combination in which these contenders
// have the same items, with the same itemwise ones on them, loses at least as much.
pub data Loss { cents: Int = 0, contenders: Set<Size> = Set() }

pub data Contest { rows: List<Row>, contenders: List<Contender>, groups: List<Group> }

// `roles` has what each line may count toward.
pub fn Contest.new(list: PromotionList, cart: Cart, roles: [List<Role>]) -> Contest {
  Lineup { contenders, groups, stakes } = take Lineup(list, cart, roles)
  var alike = Map<Likeness, List<Portion>>()
  for index, own in take stakes {
    line = cart.lines[index]
    likeness = Likeness { stakes: own, unit_cents: line.unit_cents, unit_room: line.unit_room() }
    alike.get_or_insert(likeness, []).push(Portion { line: index, quantity: line.quantity })
  }

  var contest = Contest { rows: [], contenders, groups }
  for likeness, lines in alike {
    slots = contest.slots_for(list, likeness)
    contest.rows.push(Row {
      quantity: lines.sum(portion => portion.quantity),
      unit_cents: likeness.unit_cents,
      unit_room: likeness.unit_room,
      slots,
      lines,
    })
  }

  contest.add_entries()
  contest
}

fn Contest.slots_for(self, list: PromotionList, likeness: Likeness) -> List<Slot> {
  stakes = likeness.stakes.sorted_by(stake => @contenders[stake.contender].terms is not :bundle(_))
  listed = stakes.map(stake => @contenders[stake.contender].promotion)
  alternatives = @alternatives_among(stakes)
  List.filled_by(stakes.size, slot => {
    rivals = rivals_among(list, listed, listed[slot])
    deal = list.promotions[listed[slot]].deal.value
    Slot {
      contender: stakes[slot].contender,
      need: stakes[slot].need,
      rivals: rivals | alternatives[slot],
      is_contested: (rivals & ~alternatives[slot]) != 0,
      most_off: deal.most_off(likeness.unit_cents, likeness.unit_room),
    }
  })
}

fn rivals_among(list: PromotionList, listed: [Size], promotion: Size) -> Slots {
  var rivals: Slots = 0
  for slot, other in listed {
    if list.are_rivals(promotion, other) { rivals |= only(slot) }
  }

  rivals
}

// For each of a row's contenders, the slots of those that share a group of one with it.
fn Contest.alternatives_among(self, stakes: [Stake]) -> List<Slots> {
  var members = List.filled(@groups.size, Slots(0))
  for slot, stake in stakes {
    for group in @contenders[stake.contender].groups {
      if @groups[group].places == 1 { members[group] |= only(slot) }
    }
  }

  List.filled_by(stakes.size, slot => {
    var slots: Slots = 0
    for group in @contenders[stakes[slot].contender].groups { slots |= members[group] }
    slots & ~only(slot)
  })
}

fn Contest.add_entries(edit self) {
  for row in List.filled_by(@rows.size, row => Size(row)).sorted_by(row => -@rows[row].unit_cents) {
    for at, slot in @rows[row].slots {
      @contenders[slot.contender].needs[slot.need].entries.push(Entry { row, slot: at })
    }
  }

  for edit contender in @contenders {
    if contender.terms is :bundle(_) { continue }
    edit need = contender.needs[0]
    if need.max_items is none { continue }
    by_gain = need.entries.sorted_by(entry => -@rows[entry.row].slots[entry.slot].most_off)
    if by_gain != need.entries { need.by_gain = by_gain }
  }
}

// How much of the price of its items can't come off.
pub fn Contest.floors_under(self, contender: Contender) -> Int {
  contender.needs.sum(need => need.entries.sum(entry => {
    row = @rows[entry.row]
    row.quantity * row.floor()
  }))
}

// Whether it can have any of its items without taking them from another contender.
pub fn Contest.is_uncontested(self, contender: Contender) -> Bool {
  contender.needs.all(
    need => need.entries.all(entry => not @rows[entry.row].slots[entry.slot].is_contested)
  )
}

pub fn Contest.loss(self, proposal: Proposal, discount: Int, out_of_room: Set<Size>) -> Loss {
  cents = proposal.worth - discount
  if cents <= 0 { return Loss {} }

  var loss = Loss { cents }
  for index, contender in @contenders {
    if out_of_room.has(contender.promotion) and not contender.is_itemwise() {
      loss.contenders.add(index)
    }
  }

  loss
}

// A row's lots take their items from its lines in order.
pub fn Contest.picks(self, lots: [Lot]) -> List<Pick> {
  var picks = List<Pick>(), taken = List.filled(@rows.size, 0)
  for lot in lots {
    if lot.slots == 0 { continue }
    var promotions = List<Size>()
    for at, slot in @rows[lot.row].slots {
      if has(lot.slots, at) { promotions.push(@contenders[slot.contender].promotion) }
    }

    var line_start = 0
    for portion in @rows[lot.row].lines {
      line_end = line_start + portion.quantity
      quantity = min(line_end, taken[lot.row] + lot.quantity) - max(line_start, taken[lot.row])
      if quantity > 0 {
        picks.push(Pick { line: portion.line, quantity, promotions })
      }

      line_start = line_end
    }

    taken[lot.row] += lot.quantity
  }

  picks
}

// How many places each of a contest's groups has left, as a combination is built.
pub type Places { pub readonly left: List<Int> }

pub fn Places.new(contest: Contest) -> Places {
  Places { left: contest.groups.map(group => group.places) }
}

pub fn Places.has_one_for(self, contender: Contender) -> Bool {
  contender.groups.all(group => @left[group] > 0)
}

pub fn Places.occupy(edit self, contender: Contender) {
  for group in contender.groups { @left[group] -= 1 }
}

pub fn Places.vacate(edit self, contender: Contender) {
  for group in contender.groups { @left[group] += 1 }
}
