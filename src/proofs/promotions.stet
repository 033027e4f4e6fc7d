// Shows that counting through each promotion's own groups finds any group that's over its limit.
part of promotions

spec fn groups_in(groups_by_id: Map<Name, List<Size>>, id: Name) -> [Size] {
  if groups_by_id.get(id) is some(groups) { groups } else { [] }
}

spec fn is_index_of(groups: [PromotionGroup], groups_by_id: Map<Name, List<Size>>) -> Bool {
  every index, group in groups {
    every id in group.promotions { groups_in(groups_by_id, id).has(index) }
  }
}

spec fn has_no_repeats(ids: [Name]) -> Bool {
  every a, first in ids {
    every b, second in ids { a == b or first != second }
  }
}

pub spec fn count_among(members: [Name], ids: [Name]) -> Int { members.count(id => ids.has(id)) }

proof fn one_more_id(members: [Name], ids: [Name], at: Int) {
  require has_no_repeats(members), 0 <= at < ids.size
  claim count_among(members, ids[..at + 1])
    <= count_among(members, ids[..at]) + Int(members.has(ids[at]))

  if not members.is_empty() { one_more_id(members[..members.size - 1], ids, at) }
}
