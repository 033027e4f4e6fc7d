// Works out what floors leave no room for, as the exhaustive search goes through a cart's items.
//
// What's lost is the most by which any set of contenders is worth more than it may take off its
// items. That's the max-flow min-cut theorem. A contender is open until it has all its items, so
// it's enough to keep that excess for each set of the open ones, with closed ones that add to it.
pub const max_open = 6

// A set of open contenders, with a bit for each. A closed one's bit may go to another.
pub type Bits = u8

// An amount for each bit, from the lowest.
pub type Allowances = [Int; max_open]

pub type Overflow { pub readonly open: Bits = 0, excess: [Int; 1 << max_open] = [0; 1 << max_open] }

pub fn Overflow.new() -> Overflow { Overflow {} }

// What it adds to the work of a step.
pub fn Overflow.work(self) -> Int { (1 << @open.count_ones()) - 1 }

// Calls `visit` with each subset of `bits`.
fn for_subsets(bits: Bits, visit: fn(Bits)) {
  var subset = bits
  while subset != 0 {
    visit(subset)
    subset = (subset - 1) & bits
  }

  visit(0)
}

// Opens a contender that's worth `cents` before it has any items.
pub fn Overflow.begin(edit self, bit: Bits, cents: Int) {
  for_subsets(@open, set => @excess[set | bit] = @excess[set] + cents)
  @open |= bit
}

// Undoes `begin`.
pub fn Overflow.cancel(edit self, bit: Bits) { @open &= ~bit }

// Adds to the excess of each set that has any of these contenders.
pub fn Overflow.add(edit self, bits: Bits, cents: Int) {
  for_subsets(@open, set => if (set & bits) != 0 { @excess[set] += cents })
}

// Gives items to these contenders, or with a `count` below zero, takes them away. Each item has
// `room`, and each contender may take at most its allowance off it.
pub fn Overflow.add_items(edit self, bits: Bits, allowances: Allowances, room: Int, count: Int) {
  for_subsets(@open, set => {
    var allowed = 0, members = set & bits
    while members != 0 {
      allowed += allowances[members.trailing_zeros()]
      members &= members - 1
    }

    @excess[set] -= count * min(allowed, room)
  })
}

// How much more those of these contenders that are open are worth than they have room for so far.
pub fn Overflow.excess_of(self, bits: Bits) -> Int { @excess[@open & bits] }

// Closes contenders that have all their items, and returns how much more is now sure to be lost.
pub fn Overflow.close(edit self, bits: Bits) -> Int {
  closing = @open & bits
  @open &= ~bits
  for_subsets(@open, set => {
    for_subsets(closing, closed => @excess[set] = max(@excess[set], @excess[set | closed]))
  })

  lost = @excess[0]
  for_subsets(@open, set => @excess[set] -= lost)
  lost
}

// Adds all that later losses depend on to a position.
pub fn Overflow.describe(self, edit position: List<Int>) {
  position.push(@open)
  for_subsets(@open, set => position.push(@excess[set]))
}
