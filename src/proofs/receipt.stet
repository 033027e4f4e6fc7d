// Shows that leaving out the promotions that save nothing loses no cent and no item of the others.
part of receipt

spec fn total_of(savings: Map<Size, Int>) -> Int { savings.entry_list().sum(entry => entry.value) }

spec fn saved_by(savings: Map<Size, Int>, promotion: Size) -> Int { savings.get(promotion) else 0 }

spec fn has_all_that_save(savings: Map<Size, Int>, line: PricedLine) -> Bool {
  every batch in line.batches {
    every share in batch.shares { share.cents == 0 or savings.has(share.promotion) }
  }
}

proof fn none_is_missed(savings: Map<Size, Int>, lines: [PricedLine]) {
  require every each: Size { saved_by(savings, each) == given_by(lines, each) }
  claim every line in lines { has_all_that_save(savings, line) }

  prove every line in lines {
    every batch in line.batches {
      every share in batch.shares { share.cents <= saved_by(savings, share.promotion) }
    }
  } by {
    prove share.cents
      <= batch.given_by(share.promotion)
      <= line.given_by(share.promotion)
      <= given_by(lines, share.promotion)
  }
}

spec fn show_the_same(items: [Items], others: [Items], promotion: Promotion) -> Bool {
  items.sum(each => rules.saved_in(each.promotions, promotion))
      == others.sum(each => rules.saved_in(each.promotions, promotion))
    and items.sum(each => rules.counted_in(each, promotion))
      == others.sum(each => rules.counted_in(each, promotion))
}

proof fn empty_items_show_nothing(items: [Items], promotion: Promotion) {
  claim show_the_same(items.filter(each => not each.promotions.is_empty()), items, promotion)
}

proof fn same_tallies(
  cart: Cart,
  lines: [ReceiptLine],
  priced: [PricedLine],
  promotion: Promotion,
  position: Int,
) {
  require lines.size == priced.size,
    are_lines_of(cart, priced),
    every at, line in lines {
      tally = rules.tally_of(line, rules.floor_of(priced[at].line), promotion)
      tally.sku == priced[at].line.sku
        and tally.unit_cents == priced[at].line.unit_cents
        and tally.quantity == priced[at].count_toward(position)
    }

  claim rules.tallies_on(cart, lines, promotion) == tallies_by_line(priced, position)
}

proof fn no_more_members(
  members: [Name],
  promotions: [Promotion],
  lines: [PricedLine],
  shown: [Saving],
) {
  require every saving in shown { saves(promotions, lines, saving.id) }
  claim members.count(id => any saving in shown { saving.id == id })
    <= members.count(id => saves(promotions, lines, id))
}
