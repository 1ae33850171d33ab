import ./grid { Gridline }
import ./money { from_cents }
import ./samples { AnySketch, demand, supply, textbook_market, trade }

test "straight curves give the textbook's answers" {
  expect textbook_market().free_trade() == trade(50, 800, 800)
  expect textbook_market().clear(from_cents(600)) == trade(30, 1200, 600)
  expect textbook_market().clear(-from_cents(300)) == trade(60, 600, 900)
}

test "a crossing between two units goes to the nearest unit and cent" {
  // These cross at 46.67 units and $8.667, and at 43.33 units and $9.333.
  expect textbook_market().clear(from_cents(100)) == trade(47, 867, 767)
  expect textbook_market().clear(from_cents(200)) == trade(43, 933, 733)
}

test "a unit that only breaks even is traded" {
  expect textbook_market().clear(from_cents(15)) == trade(50, 810, 795)
  expect textbook_market().clear(from_cents(16)).quantity == 49
}

test "a tax falls wholly on sellers if supply is upright, and on buyers if it's flat" {
  sloped = demand([(0, 18), (18, 0)])
  upright = Market(sloped, supply([(10, 0), (10, 20)]), Axes {})
  expect upright.free_trade() == trade(50, 800, 800)
  expect upright.clear(from_cents(300)) == trade(50, 800, 500)
  flat = Market(sloped, supply([(0, 8), (20, 8)]), Axes {})
  expect flat.clear(from_cents(300)) == trade(35, 1100, 800)
}

test "where the curves are upright together, the price is midway" {
  stepped = demand([(0, 15), (10, 15), (10, 6), (20, 6)])
  expect Market(stepped, supply([(10, 0), (10, 20)]), Axes {}).free_trade() == trade(50, 1050, 1050)
}

test "curves that never meet trade nothing, or everything" {
  flat = supply([(0, 4), (20, 4)])
  expect Market(demand([(0, 3), (20, 3)]), flat, Axes {}).free_trade().quantity == 0
  expect Market(demand([(0, 10), (20, 10)]), flat, Axes {}).free_trade() == trade(100, 700, 700)
}

test "any two straight lines trade where algebra says that they cross" (
  a: Gridline,
  b: Gridline,
  c: Gridline,
  d: Gridline,
  axes: Axes,
  tax_cents: i8,
) {
  (demand_start, demand_end) = (max(a, b), min(a, b))
  (supply_start, supply_end) = (min(c, d), max(c, d))
  square = F64(axes.price.per_square)
  fall = F64(demand_start - demand_end) * square
  rise = F64(supply_end - supply_start) * square
  share = (F64(demand_start - supply_start) * square - F64(tax_cents)) / (fall + rise)
  if not (0.0 < share < 1.0) { return }

  market = Market(
    demand([(0, demand_start), (20, demand_end)]),
    supply([(0, supply_start), (20, supply_end)]),
    axes,
  )
  found = market.clear(Int(tax_cents) * ticks_per_cent)
  cents = F64(found.buyers_pay) / F64(ticks_per_cent)
  expect (F64(found.quantity) - share * F64(market.size())).abs() <= 0.5001
  expect (cents - (F64(demand_start) * square - share * fall)).abs() <= 0.5001
}

// How far across the paper a curve is at a height, both in squares. This and `crossing_row` work
// from the corners alone, and know nothing of units.
fn column_at(curve: Curve, row: F64) -> F64 {
  for i, to in curve.corners {
    if (F64(to.row) < row) != (curve.side == :demand) { continue }
    if i == 0 { return F64(to.column) }
    from = curve.corners[i - 1]
    share = (row - F64(from.row)) / F64(to.row - from.row)
    return F64(from.column) + share * F64(to.column - from.column)
  }

  F64(curve.last_corner().column)
}

// The middle of the heights at which buyers want just what sellers offer.
fn crossing_row(buyers: Curve, sellers: Curve, wedge: F64) -> F64 {
  ends = [1e-9, -1e-9].map(least_shortage => {
    var low = max(0.0, wedge), high = min(20.0, 20.0 + wedge)
    for _ in 0..40 {
      row = (low + high) / 2.0
      shortage = column_at(buyers, row) - column_at(sellers, row - wedge)
      if shortage > least_shortage { low = row } else { high = row }
    }

    low
  })

  (ends[0] + ends[1]) / 2.0
}

test "any two curves trade at the price where they cross, to the nearest cent" (
  generated: AnySketch,
) {
  sketch = AnySketch { ..generated, kind: :tax }.sketch()
  (market, square) = (sketch.market(), F64(sketch.axes.price.per_square))
  for wedge in [0, Int(sketch.policy.amount), -sketch.policy.amount] {
    found = if wedge == 0 { market.free_trade() } else { market.clear(wedge * ticks_per_cent) }
    crossing = crossing_row(sketch.demand, sketch.supply, F64(wedge) / square) * square
    expect (F64(found.buyers_pay) / F64(ticks_per_cent) - crossing).abs() <= 0.501
  }
}
