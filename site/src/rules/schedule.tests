import ./money { from_cents }
import ./samples { AnyCurve, demand, supply }

test "a unit is worth the curve's height at its middle" {
  schedule = Schedule(demand([(0, 18), (8, 10), (20, 4)]), Axes { quantity: :to_20 })
  expect [0, 7, 8, 19].map(i => schedule.strips[i].middle)
    == [1750, 1050, 975, 425].map(it => from_cents(it))
  expect schedule.quantity_at(from_cents(1000)) == 8
  expect schedule.quantity_at(from_cents(975)) == 9
}

test "an upright curve offers the same at any price" {
  schedule = Schedule(supply([(9, 0), (9, 20)]), Axes {})
  price = from_cents(each(0, 700, 1999))
  expect schedule.quantity_at(price) == 45
  expect schedule.passes_through(45, price) and not schedule.passes_through(46, price)
}

test "a schedule goes through every corner of its curve" (
  side: Side,
  generated: AnyCurve,
  axes: Axes,
) {
  curve = generated.curve(side)
  schedule = Schedule(curve, axes)
  for corner in curve.corners {
    expect schedule.passes_through(axes.units_at(corner.column), axes.price_at(corner.row))
  }
}
