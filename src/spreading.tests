import ./cart { Line }
import ./priced_line { Allowance }

expect split(100, [1, 1, 1]) == [33, 33, 34]
expect split(7, [0, 5, 0, 2]) == [0, 5, 0, 2]
expect split(100_000_000_000_000, [100_000_000_000_000, 0]) == [100_000_000_000_000, 0]

test "a share is within a cent of its exact proportion" (cents: u16, first: u8, rest: List<u8>) {
  weights: List<Size> = [Size(first) + 1] + rest.map(weight => Size(weight))
  for index, share in split(cents, weights) {
    expect (share * weights.sum() - cents * weights[index]).abs() < weights.sum()
  }
}

// Spreads discounts, each (cents, the lines that it covers), over lines of one item. Returns each
// line's shares.
fn shares_after(prices: [Int], offers: [(Size, List<Size>)]) -> List<List<Size>> {
  var lines = List<PricedLine>(), discounts = Map<Size, Discount>()
  for line, unit_cents in prices {
    promotions = List.filled_by(offers.size, i => Size(i)).filter(i => offers[i].1.has(line))
    lines.push(PricedLine.new(Line { sku: "x", quantity: 1, unit_cents }))
    expect lines[line].add_batch(1, promotions.map(promotion => Allowance {
      promotion,
      cents: unit_cents,
    }))

    for share, promotion in promotions {
      edit discount = discounts.get_or_insert(promotion, Discount {
        cents: offers[promotion].0,
        addresses: [],
        weights: [],
      })

      discount.addresses.push(Address { line, batch: 0, share })
      discount.weights.push(unit_cents)
    }
  }

  spread(edit lines, discounts)
  lines.map(line => line.batches[0].shares.map(share => share.cents))
}

test "a discount follows the prices" {
  expect shares_after([100, 300], [(40, [0, 1])]) == [[10], [30]]
}

test "what fits nowhere is lost, and doesn't spill onto other items" {
  expect shares_after([300, 900], [(200, [0]), (200, [0])]) == [[200, 100], []]
}

test "a wide discount makes way for a narrow one" {
  expect shares_after([300, 1200], [(500, [0, 1]), (300, [0])]) == [[0, 300], [500]]
}

test "discounts make way along a chain" {
  offers: List<(Size, List<Size>)> = [(100, [1, 2]), (100, [0, 1]), (100, [0])]
  expect shares_after([100, 100, 100], offers) == [[0, 100], [0, 100], [100]]
}

test "all that can fit is placed" (prices: [u8; 5], offers: [(u8, u8); 5]) {
  // An offer covers the lines whose bits it has, and no line is free.
  values = prices.map(price => Int(price) + 1)
  all_lines: List<Size> = [0, 1, 2, 3, 4]
  covering = offers.map(
    ((cents, bits)) => (Size(cents), all_lines.filter(line => ((bits >> line) & 1) == 1))
  )

  // By the max-flow min-cut theorem, the total is the least that some set of full lines allows.
  bounds = List.filled_by(32, full => {
    in_full_lines = all_lines.sum(line => ((full >> line) & 1) * values[line])
    in_full_lines
      + covering.sum(((cents, lines)) => if lines.all(line => ((full >> line) & 1) == 1) {
        0
      } else {
        cents
      })
  })

  expect shares_after(values, covering).sum(shares => shares.sum()) == bounds.min()
}

test "deeply nested discounts that fill the cart are placed quickly" {
  offers =
    List.filled_by(48, index => (Size(1100), List.filled_by(500 - 10 * index, line => Size(line))))
  expect shares_after(List.filled(500, 100), offers).sum(shares => shares.sum()) == 50_000
}
