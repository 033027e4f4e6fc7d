// Lists the sets of slots that are worth trying for one item, in a fixed order.
//
// No set has two rivals. An offer that's in use never saves less for having one more item, so a set
// that could take another such offer is passed over where that's easy to see. That leaves out the
// optional slots: bundles, and offers that can only take so many items.
import ./contest { Row, Slots, has, only }

// `wanted` has the slots that can take the item, and `optional` has those that may do better
// without it.
pub data SlotSets { row: read Row, wanted: Slots, optional: Slots }

pub fn SlotSets.first(self) -> Slots { @filled(0, 0) }

// A row's items are alike, so each only tries the sets from the one that the item before it took.
pub fn SlotSets.first_from(self, previous: Slots) -> Slots {
  full = previous & ~@wanted
  if full == 0 { return previous }
  first_full: Size = full.trailing_zeros()
  @filled(previous & (only(first_full) - 1), first_full + 1)
}

// The slots that are in no set from this one on.
pub fn passed_by(previous: Slots) -> Slots { ~previous & (previous -% 1) }

pub fn SlotSets.after(self, previous: Slots) -> Slots? {
  var kept = previous
  while kept != 0 {
    last: Size = kept.bit_width() - 1
    kept &= ~only(last)
    if has(@optional, last) or @has_later_rival(last, kept) { return @filled(kept, last + 1) }
  }

  none
}

fn SlotSets.has_later_rival(self, slot: Size, kept: Slots) -> Bool {
  for later in slot + 1..@row.slots.size {
    if has(@row.slots[slot].rivals, later) and @can_add(later, kept) { return true }
  }

  false
}

fn SlotSets.can_add(self, slot: Size, slots: Slots) -> Bool {
  has(@wanted, slot) and (@row.slots[slot].rivals & slots) == 0
}

// Adds each wanted slot from `start` on that has no rival in the set.
fn SlotSets.filled(self, kept: Slots, start: Size) -> Slots {
  var slots = kept
  for slot in start..@row.slots.size {
    if @can_add(slot, slots) { slots |= only(slot) }
  }

  slots
}
