// The kinds of contender, which differ in how the search finds a ceiling for their gains.
//
// A ceiling is safe if no combination can gain more. A step's ceiling has a term for each item
// that's still to come, and one for each contender that's still to be decided. Every gain of a
// contender is in one term or another, as its kind says, so their sum is safe.
import ../contest { Contest }
import ../lineup { Contender }
import ./watch { Watch }

pub type Kind =
  // It gains a fixed amount from each item, which is in the item's own term. That term has the best
  // slots that aren't rivals, so it's safe whichever the item takes. Cents off come once, and are
  // the contender's term instead.
  | plain
  // It's one of a ladder's bundles. Their term is the best of every mix of sets, each made of the
  // best items, so no real mix gains more.
  | rung(ladder: Size)
  // Its gains are pooled in a term of its own, which is what the best items that it may take would
  // gain it, up to its cap. That's safe because rivals can only leave it worse items. Counting it
  // in every item's term would be safe too, but far too high, since it can't gain from them all.
  | pooled
  // It's pooled, and can have the best items that are left whatever the others do, with no loss on
  // them that the search has to work out. So its term is what it will really gain, and has no
  // bearing on the others' gains. `Outlook` in pooled_gains.stet has the two exceptions.
  | lone

pub fn Kind.is_pooled(self) -> Bool { self is :pooled | :lone }

// The kind of each contender. `ladders` has the members of each ladder.
pub fn of(contest: Contest, ladders: [List<Size>], watched: Watch) -> List<Kind> {
  var kinds = List.filled_by(contest.contenders.size, index => off_ladder(contest, index, watched))
  for ladder, members in ladders {
    for member in members { kinds[member] = :rung(ladder) }
  }

  kinds
}

// One that can't gain from all its items is pooled. So is a group's member that no rival contests,
// since a ceiling then counts only as many of the group's terms as it has places.
fn off_ladder(contest: Contest, index: Size, watched: Watch) -> Kind {
  contender = contest.contenders[index]
  stops_short = has_limit(contender) or may_not_fit(contest, contender)
  if not stops_short and contender.groups.is_empty() { return :plain }
  if not contest.is_uncontested(contender) {
    return if stops_short { :pooled } else { :plain }
  }

  has_losses = watched.bits[index] != 0 or is_crowded_in(contender, watched)
  if has_losses { :pooled } else { :lone }
}

fn has_limit(contender: Contender) -> Bool {
  contender.max_cents is not none or contender.needs[0].max_items is not none
}

// Whether floors could keep an offer's cents off from fitting on items that meet its minimum.
fn may_not_fit(contest: Contest, contender: Contender) -> Bool {
  :offer(min_cents, :cents(cents)) = contender.terms else return false
  contest.floors_under(contender) > max(min_cents - cents, 0)
}

// Whether it's a percentage that can't keep away from a crowded row, since it takes all its items.
fn is_crowded_in(contender: Contender, watched: Watch) -> Bool {
  contender.takes_every_item()
    and contender.needs[0].entries.any(entry => watched.is_crowded[entry.row])
}
