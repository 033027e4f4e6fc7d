import ./cart { Line }

expect split(100, [1, 1, 1]) == [33, 33, 34]
expect split(7, [0, 5, 0, 2]) == [0, 5, 0, 2]
expect split(100_000_000_000_000, [100_000_000_000_000, 0]) == [100_000_000_000_000, 0]

test "a share is within a cent of its exact proportion" (cents: u16, first: u8, rest: List<u8>) {
  weights: List<Size> = [Size(first) + 1] + rest.map(weight => Size(weight))
  for index, share in split(cents, weights) {
    expect (share * weights.sum() - cents * weights[index]).abs() < weights.sum()
  }
}

// Spreads discounts, each (cents, the lines that it covers), over lines of one item. Returns each
// line's shares.
fn shares_after(prices: [Int], offers: [(Size, List<Size>)]) -> List<List<Size>> {
  var lines = List<PricedLine>(), discounts = Map<Size, Discount>()
  for line, unit_cents in prices {
    promotions = List.filled_by(offers.size, i => Size(i)).filter(i => offers[i].1.has(line))
    lines.push(PricedLine.new(Line { sku: "x", quantity: 1, unit_cents }))
    expect lines[line].add_group(1, promotions)
    for share, promotion in promotions {
      edit discount = discounts.get_or_insert(promotion, Discount {
        cents: offers[promotion].0,
        places: [],
        weights: [],
      })

      discount.places.push(Place { line, group: 0, share })
      discount.weights.push(unit_cents)
    }
  }

  spread(edit lines, discounts)
  lines.map(line => line.groups[0].shares.map(share => share.cents))
}

test "a discount follows the prices" {
  expect shares_after([100, 300], [(40, [0, 1])]) == [[10], [30]]
}

test "what fits nowhere is lost, and doesn't spill onto other items" {
  expect shares_after([300, 900], [(200, [0]), (200, [0])]) == [[200, 100], []]
}

test "a wide discount makes way for a narrow one" {
  expect shares_after([300, 1200], [(500, [0, 1]), (300, [0])]) == [[0, 300], [500]]
}

test "discounts make way along a chain" {
  offers: List<(Size, List<Size>)> = [(100, [1, 2]), (100, [0, 1]), (100, [0])]
  expect shares_after([100, 100, 100], offers) == [[0, 100], [0, 100], [100]]
}
