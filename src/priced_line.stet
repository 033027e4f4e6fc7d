// One line of a cart with its discounts. Other modules can change it only through these methods, so
// however they spread a discount, they can't take an item below its floor, or a share past its
// limit.
import ./cart { Line, Quantity }

// The part of a promotion's discount that falls on a group.
pub data Share { promotion: Size, limit: Size, cents: Size }

// A promotion that some items count toward, and the most that it may take off them.
pub data Allowance { promotion: Size, limit: Size }

// Items of a line that count toward the same promotions.
pub data Group { quantity: Quantity, shares: List<Share> }

pub type PricedLine { pub readonly line: Line, pub readonly groups: List<Group> = [] }
  // No item is in two groups.
  claim @groups.sum(group => group.quantity) <= @line.quantity
  // No group has more taken off than its own items have above their floor.
  claim every group in @groups {
    group.shares.sum(share => share.cents) <= group.quantity * @line.unit_room()
  }

  claim every group in @groups {
    every share in group.shares { share.cents <= share.limit }
  }

pub fn PricedLine.new(line: Line) -> PricedLine { PricedLine { line } }

pub fn Group.discount(self) -> Int { @shares.sum(share => share.cents) }

// Spreading discounts changes only the shares' cents.
pub spec fn PricedLine.is_arranged_like(self, other: PricedLine) -> Bool {
  @line == other.line and @groups.size == other.groups.size and every at, group in @groups {
    group.quantity == other.groups[at].quantity
      and group.shares.size == other.groups[at].shares.size
      and every index, share in group.shares {
        share.promotion == other.groups[at].shares[index].promotion
          and share.limit == other.groups[at].shares[index].limit
      }
  }
}

pub spec fn Group.counts_toward(self, promotion: Int) -> Bool {
  any share in @shares { share.promotion == promotion }
}

pub spec fn PricedLine.count_toward(self, promotion: Int) -> Int {
  @groups.sum(group => if group.counts_toward(promotion) { group.quantity } else { 0 })
}

pub spec fn Group.given_by(self, promotion: Int) -> Int {
  @shares.sum(share => if share.promotion == promotion { share.cents } else { 0 })
}

pub spec fn PricedLine.given_by(self, promotion: Int) -> Int {
  @groups.sum(group => group.given_by(promotion))
}

pub spec fn PricedLine.all_shares(self) -> Int {
  @groups.sum(group => group.shares.sum(share => share.cents))
}

pub fn PricedLine.discount(self) -> Int {
  claim result == @all_shares()
  claim 0 <= result <= @line.quantity * @line.unit_cents

  proof discounts_fit(@groups, @line.unit_room())
  @groups.sum(group => group.discount())
}

proof fn discounts_fit(groups: [Group], unit_room: Size) {
  require every group in groups {
    group.shares.sum(share => share.cents) <= group.quantity * unit_room
  }

  claim groups.sum(group => group.shares.sum(share => share.cents))
    <= groups.sum(group => group.quantity) * unit_room

  if not groups.is_empty() { discounts_fit(groups[..groups.size - 1], unit_room) }
}

// Sets items aside for these promotions. Returns false if the line doesn't have that many left.
pub fn PricedLine.add_group(edit self, quantity: Quantity, allowances: [Allowance]) -> Bool {
  claim every promotion: Size {
    is_added = result and any each in allowances { each.promotion == promotion }
    @count_toward(promotion)
      == (old self).count_toward(promotion) + if is_added { quantity } else { 0 }
  }

  claim every promotion: Size { @given_by(promotion) == (old self).given_by(promotion) }

  if @groups.sum(group => group.quantity) + quantity > @line.quantity { return false }
  @groups.push(Group {
    quantity,
    shares: allowances.map(each => Share {
      promotion: each.promotion,
      limit: each.limit,
      cents: 0,
    }),
  })

  true
}

// How much more can come off a group.
pub fn PricedLine.room(self, group: Size) -> Size {
  @groups[group].quantity * @line.unit_room() - @groups[group].discount()
}

// How far a share is below its own limit.
pub fn PricedLine.headroom(self, group: Size, share: Size) -> Size {
  @groups[group].shares[share].limit - @groups[group].shares[share].cents
}

// How much more a share can have, without taking from another.
pub fn PricedLine.room_for(self, group: Size, share: Size) -> Size {
  min(@room(group), @headroom(group, share))
}

// Adds as much of `cents` to a share as there's room for, and returns what it added.
pub fn PricedLine.give(edit self, group: Size, share: Size, cents: Size) -> Size {
  claim @is_arranged_like(old self) and result <= cents
  claim every promotion: Size {
    is_own = promotion == @groups[group].shares[share].promotion
    @given_by(promotion) == (old self).given_by(promotion) + if is_own { result } else { 0 }
  }

  given: Size = min(cents, @room_for(group, share))
  @groups[group].shares[share].cents += given
  given
}

pub fn PricedLine.take_back(edit self, group: Size, share: Size, cents: Size) {
  require cents <= @groups[group].shares[share].cents
  claim @is_arranged_like(old self)
  claim every promotion: Size {
    is_own = promotion == @groups[group].shares[share].promotion
    @given_by(promotion) == (old self).given_by(promotion) - if is_own { cents } else { 0 }
  }

  @groups[group].shares[share].cents -= cents
}
