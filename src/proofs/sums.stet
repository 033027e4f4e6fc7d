// A lemma that both the code's proofs and the rules' use.

// If no batch has more than `each` cents an item, then nor do all of them together.
pub proof fn fit_together<T: Exact>(
  batches: [T],
  cents: fn(T) -> Int,
  quantity: fn(T) -> Int,
  each: Int,
) {
  require every batch in batches { cents(batch) <= quantity(batch) * each }
  claim batches.sum(cents) <= batches.sum(quantity) * each

  if not batches.is_empty() {
    fit_together(batches[..batches.size - 1], cents, quantity, each)
  }
}
