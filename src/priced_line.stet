// One line of a cart with its discounts. Other modules can change it only through these methods, so
// however they spread a discount, they can't take an item below its floor, or a share past its
// allowance.
import ./cart { Line, Quantity }
import ./proofs/sums

// The part of a promotion's discount that falls on a batch.
pub data Share { promotion: Size, allowance: Size, cents: Size }

// A promotion that some items count toward, and the most that it may take off them.
pub data Allowance { promotion: Size, cents: Size }

// Items of a line that count toward the same promotions.
pub data Batch { quantity: Quantity, shares: List<Share> }

pub type PricedLine { pub readonly line: Line, pub readonly batches: List<Batch> = [] }
  // No item is in two batches.
  claim @batches.sum(batch => batch.quantity) <= @line.quantity
  // No batch has more taken off than its own items have above their floor.
  claim every batch in @batches {
    batch.shares.sum(share => share.cents) <= batch.quantity * @line.unit_room()
  }

  claim every batch in @batches {
    every share in batch.shares { share.cents <= share.allowance }
  }

pub fn PricedLine.new(line: Line) -> PricedLine { PricedLine { line } }

pub fn Batch.discount(self) -> Int { @shares.sum(share => share.cents) }

// Spreading discounts changes only the shares' cents.
pub spec fn PricedLine.is_arranged_like(self, other: PricedLine) -> Bool {
  @line == other.line and @batches.size == other.batches.size and every at, batch in @batches {
    batch.quantity == other.batches[at].quantity
      and batch.shares.size == other.batches[at].shares.size
      and every index, share in batch.shares {
        share.promotion == other.batches[at].shares[index].promotion
          and share.allowance == other.batches[at].shares[index].allowance
      }
  }
}

pub spec fn Batch.counts_toward(self, promotion: Int) -> Bool {
  any share in @shares { share.promotion == promotion }
}

pub spec fn PricedLine.count_toward(self, promotion: Int) -> Int {
  @batches.sum(batch => if batch.counts_toward(promotion) { batch.quantity } else { 0 })
}

pub spec fn Batch.given_by(self, promotion: Int) -> Int {
  @shares.sum(share => if share.promotion == promotion { share.cents } else { 0 })
}

pub spec fn PricedLine.given_by(self, promotion: Int) -> Int {
  @batches.sum(batch => batch.given_by(promotion))
}

pub spec fn PricedLine.all_shares(self) -> Int {
  @batches.sum(batch => batch.shares.sum(share => share.cents))
}

pub fn PricedLine.discount(self) -> Int {
  claim result == @all_shares()
  claim 0 <= result <= @line.quantity * @line.unit_cents

  proof sums.fit_together(
    @batches,
    batch => batch.shares.sum(share => share.cents),
    batch => batch.quantity,
    @line.unit_room(),
  )
  @batches.sum(batch => batch.discount())
}

// Sets items aside for these promotions. Returns false if the line doesn't have that many left.
pub fn PricedLine.add_batch(edit self, quantity: Quantity, allowances: [Allowance]) -> Bool {
  claim every promotion: Size {
    is_added = result and any each in allowances { each.promotion == promotion }
    @count_toward(promotion)
      == (old self).count_toward(promotion) + if is_added { quantity } else { 0 }
  }

  claim every promotion: Size { @given_by(promotion) == (old self).given_by(promotion) }

  if @batches.sum(batch => batch.quantity) + quantity > @line.quantity { return false }
  @batches.push(Batch {
    quantity,
    shares: allowances.map(each => Share {
      promotion: each.promotion,
      allowance: each.cents,
      cents: 0,
    }),
  })

  true
}

// How much more can come off a batch.
pub fn PricedLine.room(self, batch: Size) -> Size {
  @batches[batch].quantity * @line.unit_room() - @batches[batch].discount()
}

// How far a share is below its allowance.
pub fn PricedLine.headroom(self, batch: Size, share: Size) -> Size {
  @batches[batch].shares[share].allowance - @batches[batch].shares[share].cents
}

// How much more a share can have, without taking from another.
pub fn PricedLine.room_for(self, batch: Size, share: Size) -> Size {
  min(@room(batch), @headroom(batch, share))
}

// Adds as much of `cents` to a share as there's room for, and returns what it added.
pub fn PricedLine.give(edit self, batch: Size, share: Size, cents: Size) -> Size {
  claim @is_arranged_like(old self) and result <= cents
  claim every promotion: Size {
    is_own = promotion == @batches[batch].shares[share].promotion
    @given_by(promotion) == (old self).given_by(promotion) + if is_own { result } else { 0 }
  }

  given: Size = min(cents, @room_for(batch, share))
  @batches[batch].shares[share].cents += given
  given
}

pub fn PricedLine.take_back(edit self, batch: Size, share: Size, cents: Size) {
  require cents <= @batches[batch].shares[share].cents
  claim @is_arranged_like(old self)
  claim every promotion: Size {
    is_own = promotion == @batches[batch].shares[share].promotion
    @given_by(promotion) == (old self).given_by(promotion) - if is_own { cents } else { 0 }
  }

  @batches[batch].shares[share].cents -= cents
}
