// A priced cart as the checkout sees it. The types' claims hold for every receipt that's sent.
part proofs/receipt

import json { Json }
import ./cart { Cart, Name, Quantity }
import ./priced_line { Batch, PricedLine }
import ./pricing {
  Pricing, are_lines_of, is_free_of_rivals, keeps_to_percentages, saves, tallies_by_line,
}
import ./promotions { Promotion, PromotionList }
import ./rules
import ./spreading { given_by }

pub data Saving is Json { id: Name, discount_cents: Int }

// Some of a line's items, and every promotion that they count toward.
pub data Items is Json { quantity: Quantity, promotions: List<Saving> }

pub type ReceiptLine {
  pub readonly sku: Name,
  pub readonly quantity: Quantity,
  pub readonly subtotal_cents: Int,
  pub readonly discount_cents: Int,
  pub readonly total_cents: Int,
  pub readonly items: List<Items>,
}
  claim @total_cents == @subtotal_cents - @discount_cents
  claim 0 <= @total_cents <= @subtotal_cents
  claim @discount_cents
    == @items.sum(items => items.promotions.sum(saving => saving.discount_cents))
  // No item is listed twice.
  claim @items.sum(items => items.quantity) <= @quantity

pub type Receipt {
  pub readonly list: Name,
  pub readonly subtotal_cents: Int,
  pub readonly discount_cents: Int,
  pub readonly total_cents: Int,
  pub readonly promotions: List<Saving>,
  pub readonly lines: List<ReceiptLine>,
}
  claim @subtotal_cents == @lines.sum(line => line.subtotal_cents)
  claim @discount_cents == @lines.sum(line => line.discount_cents)
  claim @discount_cents == @promotions.sum(saving => saving.discount_cents)
  claim @total_cents == @subtotal_cents - @discount_cents

pub ReceiptLine is Json
pub Receipt is Json

pub fn of(list: PromotionList, pricing: Pricing) -> Receipt {
  claim result.list == list.version and result.discount_cents == pricing.all_shares()
  claim every cart: Cart {
    if pricing.is_valid(list, cart) { rules.is_valid(list, cart, result) }
  }

  savings = savings_by_promotion(pricing)
  proof none_is_missed(savings, pricing.lines)
  lines = pricing.lines.map(line => receipt_line(list, savings, line))
  subtotal_cents = lines.sum(line => line.subtotal_cents)
  discount_cents = lines.sum(line => line.discount_cents)
  prove every position, promotion in list.promotions {
    lines.sum(line => rules.saved_on(line, promotion)) == given_by(pricing.lines, position)
  }

  prove every cart: Cart {
    every position, promotion in list.promotions {
      if are_lines_of(cart, pricing.lines) and savings.has(position) {
        rules.tallies_on(cart, lines, promotion) == tallies_by_line(pricing.lines, position)
      }
    }
  } by {
    same_tallies(cart, lines, pricing.lines, promotion, position)
  }

  prove every at, line in lines {
    if keeps_to_percentages(list.promotions, pricing.lines[at]) {
      rules.keeps_to_percentages(list.promotions, line)
    }
  }

  prove every cart: Cart {
    every position, promotion in list.promotions {
      if are_lines_of(cart, pricing.lines) and given_by(pricing.lines, position) == 0 {
        every tally in rules.tallies_on(cart, lines, promotion) { tally.quantity == 0 }
      }
    }
  } by {
    prove not savings.has(position)
  }

  promotions = in_list_order(list, savings)
  prove every group in list.groups {
    if pricing.keeps_to(list.promotions, group) {
      group.promotions.count(id => any saving in promotions { saving.id == id })
        <= group.max_per_cart
    }
  } by {
    no_more_members(group.promotions, list.promotions, pricing.lines, promotions)
  }

  Receipt {
    list: list.version,
    subtotal_cents,
    discount_cents,
    total_cents: subtotal_cents - discount_cents,
    promotions,
    lines,
  }
}

fn in_list_order(list: PromotionList, savings: Map<Size, Int>) -> List<Saving> {
  claim result.sum(each => each.discount_cents) == total_of(savings)
  claim if every _, cents in savings { cents > 0 } { rules.are_listed(list.promotions, result) }
  claim every position, promotion in list.promotions {
    rules.saved_in(result, promotion) == saved_by(savings, position)
  }

  claim every each in result {
    any position, promotion in list.promotions { promotion.id == each.id and savings.has(position) }
  }

  entries = savings.entry_list().sorted_by(entry => entry.key)
  proof permutation_sum(entries, savings.entry_list(), entry => entry.value)
  prove every position in 0..list.promotions.size {
    entries.sum(entry => if entry.key == position { entry.value } else { 0 })
      == saved_by(savings, position)
  }

  entries.map(entry => saving(list, entry.key, entry.value))
}

// A promotion that saves nothing is left off the receipt, so that a coupon isn't spent in vain.
fn savings_by_promotion(pricing: Pricing) -> Map<Size, Int> {
  claim total_of(result) == pricing.all_shares()
  claim every _, cents in result { cents > 0 }
  claim every each: Size { saved_by(result, each) == given_by(pricing.lines, each) }

  var savings = Map<Size, Int>()
  for line in pricing.lines {
    spec before = savings
    for index, batch in line.batches {
      invariant total_of(savings)
        == total_of(before)
          + line.batches[..index].sum(done => done.shares.sum(share => share.cents))
      invariant every each: Size {
        saved_by(savings, each)
          == saved_by(before, each) + line.batches[..index].sum(done => done.given_by(each))
      }

      add_savings(edit savings, batch)
    }
  }

  savings
}

fn add_savings(edit savings: Map<Size, Int>, batch: Batch) {
  proved require every _, cents in savings { cents > 0 }
  claim every _, cents in savings { cents > 0 }
  claim total_of(savings) == total_of(old savings) + batch.shares.sum(share => share.cents)
  claim every each: Size {
    saved_by(savings, each) == saved_by(old savings, each) + batch.given_by(each)
  }

  for at, share in batch.shares {
    invariant total_of(savings)
      == total_of(old savings) + batch.shares[..at].sum(done => done.cents)
    invariant every each: Size {
      saved_by(savings, each)
        == saved_by(old savings, each)
          + batch.shares[..at].sum(done => if done.promotion == each { done.cents } else { 0 })
    }

    if share.cents > 0 { savings.get_or_insert(share.promotion, 0) += share.cents }
  }
}

fn receipt_line(list: PromotionList, savings: Map<Size, Int>, priced: PricedLine) -> ReceiptLine {
  proved require has_all_that_save(savings, priced)
  claim result.sku == priced.line.sku and result.quantity == priced.line.quantity
  claim result.subtotal_cents == priced.line.quantity * priced.line.unit_cents
  claim result.discount_cents == priced.all_shares()
  claim rules.has_no_item_below_floor(priced.line, result)
  claim if keeps_to_percentages(list.promotions, priced) {
    rules.keeps_to_percentages(list.promotions, result)
  }

  claim if every batch in priced.batches { is_free_of_rivals(list.promotions, batch) } {
    every items in result.items { rules.is_free_of_rivals(list.promotions, items) }
  }

  claim every items in result.items { rules.are_listed(list.promotions, items.promotions) }
  claim every position, promotion in list.promotions {
    tally = rules.tally_of(result, rules.floor_of(priced.line), promotion)
    rules.saved_on(result, promotion) == priced.given_by(position)
      and tally.unit_cents == priced.line.unit_cents
      and tally.quantity == if savings.has(position) { priced.count_toward(position) } else { 0 }
  }

  subtotal_cents = priced.line.subtotal()
  discount_cents = priced.discount()
  all_items = priced.batches.map(batch => items_of(list, savings, batch))
  items = all_items.filter(each => not each.promotions.is_empty())
  prove every position, promotion in list.promotions {
    all_items.sum(each => rules.saved_in(each.promotions, promotion)) == priced.given_by(position)
  }

  prove every position, promotion in list.promotions {
    all_items.sum(each => rules.counted_in(each, promotion))
      == if savings.has(position) { priced.count_toward(position) } else { 0 }
  } by {
    cases savings.has(position)
  }

  prove every promotion in list.promotions { show_the_same(items, all_items, promotion) } by {
    empty_items_show_nothing(all_items, promotion)
  }

  ReceiptLine {
    sku: priced.line.sku,
    quantity: priced.line.quantity,
    subtotal_cents,
    discount_cents,
    total_cents: subtotal_cents - discount_cents,
    items,
  }
}

fn items_of(list: PromotionList, savings: Map<Size, Int>, batch: Batch) -> Items {
  proved require every share in batch.shares { share.cents == 0 or savings.has(share.promotion) }
  claim result.quantity == batch.quantity
  claim result.promotions.sum(each => each.discount_cents) == batch.shares.sum(share => share.cents)
  claim every position, promotion in list.promotions {
    rules.count_toward(result, promotion)
      == (batch.counts_toward(position) and savings.has(position))
  }

  claim rules.are_listed(list.promotions, result.promotions)
  claim every position, promotion in list.promotions {
    rules.saved_in(result.promotions, promotion) == batch.given_by(position)
  }

  shares = batch.shares.filter(share => savings.has(share.promotion))
  Items {
    quantity: batch.quantity,
    promotions: shares.map(share => saving(list, share.promotion, share.cents)),
  }
}

fn saving(list: PromotionList, promotion: Size, discount_cents: Int) -> Saving {
  Saving { id: list.promotions[promotion].id, discount_cents }
}
