// The points that the answer table reads from the curves. Past its ends, a curve is taken to run
// along the paper's edge, but a student can read only what's drawn.
import ./curve { Curve, Side }
import ./grid { Axes, Corner, Units }
import ./market { Trade }
import ./money { Price }
import ./schedule { Schedule, lie_along }
import ./sketch { Sketch }
import ./solution { Solution }

// Whether the table needs a point that's past the end of a curve. One that's only rounded doesn't
// count.
pub fn run_off(solution: Solution) -> Bool {
  (sketch, trade) = (solution.sketch, solution.outcome.trade)
  if not both_reach(solution, solution.free.trade) { return true }
  if solution.is_slack() { return false }
  Trade { quantity, buyers_pay, sellers_get } = trade
  wished = solution.wished_quantity() else quantity
  not match sketch.policy.kind {
    :free | :tax | :subsidy => both_reach(solution, trade)
    :ceiling => reaches(solution, :demand, wished, buyers_pay)
      and (quantity == 0 or reaches(solution, :supply, quantity, sellers_get))
    :floor => reaches(solution, :supply, wished, sellers_get)
      and (quantity == 0 or reaches(solution, :demand, quantity, buyers_pay))
    :quota if quantity == 0 => true
    :quota => reaches(solution, :demand, quantity, buyers_pay)
      and (not sketch.policy.is_auctioned or reaches(solution, :supply, quantity, sellers_get))
  }
}

// Whether the curves reach a crossing, or the two ends of a wedge. If that's partway through a
// unit, they have to go right across the unit.
pub fn both_reach(solution: Solution, trade: Trade) -> Bool {
  Trade { quantity, buyers_pay, sellers_get } = trade
  crossed = solution.market.crossed_unit(quantity, buyers_pay - sellers_get)
  sides = if crossed is some(unit) { [unit, unit + 1] } else { [Int(quantity), Int(quantity)] }
  quantity == 0
    or sides.all(
      at => reaches(solution, :demand, at, buyers_pay)
        and reaches(solution, :supply, at, sellers_get)
    )
}

// Of the points that a schedule passes through, those between two corners are on the drawn curve.
fn reaches(solution: Solution, side: Side, quantity: Int, price: Price) -> Bool {
  spec schedule = if side == :demand { solution.market.demand } else { solution.market.supply }
  claim if result { 0 <= quantity <= solution.market.size() }
  claim if result and schedule.passes_through(quantity, price) {
    is_on(solution.sketch.curve(side), solution.sketch.axes, quantity, price)
  }

  sketch = solution.sketch
  corners = sketch.curve(side).corners
  for i in 1..corners.size {
    if is_between(corners[i - 1], corners[i], sketch.axes, quantity, price) {
      proof stays_on_line(schedule, corners[i - 1], corners[i], sketch.axes, quantity, price)
      return true
    }
  }

  false
}

fn is_between(from: Corner, to: Corner, axes: Axes, quantity: Int, price: Int) -> Bool {
  axes.units_at(from.column) <= quantity <= axes.units_at(to.column)
    and axes.price_at(min(from.row, to.row)) <= price <= axes.price_at(max(from.row, to.row))
}

proof fn stays_on_line(
  schedule: Schedule,
  from: Corner,
  to: Corner,
  axes: Axes,
  quantity: Units,
  price: Price,
) {
  require schedule.side.allows(from, to) and lie_along(schedule.strips, from, to, axes)
  require is_between(from, to, axes, quantity, price)
  claim if schedule.passes_through(quantity, price) { is_on_line(from, to, axes, quantity, price) }

  (left, right) = (axes.units_at(from.column), axes.units_at(to.column))
  (start, end) = (axes.price_at(from.row), axes.price_at(to.row))
  (before, after) = (schedule.at(quantity - 1).end, schedule.at(quantity).start)
  prove if quantity > left {
    (before - start) * (right - left) == (end - start) * (quantity - left)
  }

  prove if quantity < right {
    (after - start) * (right - left) == (end - start) * (quantity - left)
  }

  prove if left < quantity < right { before == after }
  prove if left == quantity and quantity < right { after == start }
  prove if left < quantity and quantity == right { before == end }
}

// Each quantity and price that the table reads from a curve is a point of that curve as drawn.
// This checks the functions above, and so mustn't call them.
pub spec fn are_on_curves(solution: Solution) -> Bool {
  (sketch, trade) = (solution.sketch, solution.outcome.trade)
  (demand, supply, axes) = (sketch.demand, sketch.supply, sketch.axes)
  wished = solution.wished_quantity() else trade.quantity
  is_on_both(sketch, solution.free.trade)
    and (solution.is_slack() or match sketch.policy.kind {
      :free | :tax | :subsidy => is_on_both(sketch, trade)
      :ceiling => is_on(demand, axes, wished, sketch.policy.price())
        and is_on(supply, axes, trade.quantity, sketch.policy.price())
      :floor => is_on(demand, axes, trade.quantity, sketch.policy.price())
        and is_on(supply, axes, wished, sketch.policy.price())
      :quota => is_on(demand, axes, trade.quantity, trade.buyers_pay)
        and (not sketch.policy.is_auctioned
          or is_on(supply, axes, trade.quantity, trade.sellers_get))
    })
}

spec fn is_on_both(sketch: Sketch, trade: Trade) -> Bool {
  is_on(sketch.demand, sketch.axes, trade.quantity, trade.buyers_pay)
    and is_on(sketch.supply, sketch.axes, trade.quantity, trade.sellers_get)
}

// A quantity of 0 needs no point.
spec fn is_on(curve: Curve, axes: Axes, quantity: Int, price: Int) -> Bool {
  quantity == 0 or any i in 1..curve.corners.size {
    is_on_line(curve.corners[i - 1], curve.corners[i], axes, quantity, price)
  }
}

spec fn is_on_line(from: Corner, to: Corner, axes: Axes, quantity: Int, price: Int) -> Bool {
  (left, right) = (axes.units_at(from.column), axes.units_at(to.column))
  (start, end) = (axes.price_at(from.row), axes.price_at(to.row))
  left <= quantity <= right
    and min(start, end) <= price <= max(start, end)
    and (price - start) * (right - left) == (end - start) * (quantity - left)
}
