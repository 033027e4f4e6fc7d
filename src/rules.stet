// The rules of NOTES.md, in terms of the promotions as the operator wrote them. Only claims use
// these. They call none of the code that they judge, so keep them apart from it.
import ./promotions { Promotion }

pub spec fn exclude_each_other(a: Promotion, b: Promotion) -> Bool {
  are_bundles = a.deal.value is :bundle(_) and b.deal.value is :bundle(_)
  a.id != b.id and (a.excludes.has(b.id) or b.excludes.has(a.id) or are_bundles)
}
