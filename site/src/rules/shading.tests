import ./grid { Axes }
import ./money { Currency, from_cents }
import ./samples { AnySketch, demand, supply, textbook_market }

// Describes each shape by its units and the heights of its two sides.
fn described(share: Share, market: Market, trade: Trade) -> List<Text> {
  shapes_of(share, market, trade).map(shape => {
    sides = [shape.left_side(), shape.right_side()].map(side => Currency.dollar.write(side))
    "{shape.from}-{shape.to} {sides.join(" ")}"
  })
}

test "a tax on straight curves makes three triangles and a rectangle" {
  market = textbook_market()
  taxed = market.clear(from_cents(600))
  expect Share.all.flat_map(share => described(share, market, taxed))
    == ["0-30 $6 $0", "0-30 $3 $0", "0-30 $6 $6", "30-50 $6 $0"]
}

test "a subsidy's loss is past the crossing, and a free market has none" {
  market = textbook_market()
  expect described(:lost, market, market.clear(-from_cents(300))) == ["50-60 $0 $3"]
  expect described(each(Share.lost, Share.government), market, market.free_trade()) == []
}

test "each corner starts a new shape" {
  market = Market(demand([(0, 18), (4, 10), (20, 2)]), supply([(0, 7), (20, 7)]), Axes {})
  expect described(:buyers, market, market.free_trade()) == ["0-20 $11 $3", "20-50 $3 $0"]
  expect described(:sellers, market, market.free_trade()) == []
}

test "a unit in which the curves cross is a bar of its own" {
  // Demand meets $7.30 at 10.7 units, and the eleventh is worth $7.50.
  market = Market(demand([(0, 18), (18, 0)]), supply([(0, 7), (20, 7)]), Axes { quantity: :to_20 })
  expect described(:buyers, market, market.clear(from_cents(30)))
    == ["0-10 $10.70 $0.70", "10-11 $0.20 $0.20"]
}

test "buyers' and sellers' shapes run from their curve to their price" (generated: AnySketch) {
  solution = generated.sketch().solve()
  (market, trade) = (solution.market, solution.outcome.trade)
  for shape in solution.shapes(:buyers) {
    expect shape.bottom == Edge { left: trade.buyers_pay, right: trade.buyers_pay }
    expect follows(shape, shape.top, market.demand) and shape.to <= trade.quantity
  }

  for shape in solution.shapes(:sellers) {
    expect shape.top == Edge { left: trade.sellers_get, right: trade.sellers_get }
    expect follows(shape, shape.bottom, market.supply) and shape.to <= trade.quantity
  }
}

// An edge has both ends on its curve, unless it's one unit's level bar.
fn follows(shape: Shape, edge: Edge, curve: schedule.Schedule) -> Bool {
  middle = curve.at(shape.from).middle
  if shape.width() == 1 and edge == (Edge { left: middle, right: middle }) { return true }
  curve.passes_through(shape.from, edge.left) and curve.passes_through(shape.to, edge.right)
}
